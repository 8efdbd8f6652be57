#!/bin/sh
# Runs README.md's host that loads at start, just as it's written there, on files of each kind.
set -eu

work="$PWD/dist/sample_host"
rm -rf "$work"
stet build --lib c dock.stet -o "$work"
sed -n '/^This host loads at start/,/^```$/p' README.md | sed '1,/^```c$/d;$d' > "$work/host.c"
cd "$work"
cc -O2 -Wall -Wextra -Werror host.c libdock.a -pthread -o host

fail() {
  echo "The host $1. It was given:" >&2
  od -c given >&2
  exit 1
}

# Runs the host in the folder `run`, with the file `given` as its save.
run_on_given() {
  rm -rf run
  mkdir run
  cp given run/layout.txt
  (cd run && ../host) 2> said || fail "didn't exit with 0"
}

expect_same_save() {
  run_on_given
  cmp -s given run/layout.txt || fail "changed the save"
  [ "$(ls -A run)" = layout.txt ] && ! [ -s said ] || fail "took the save to be damaged"
}

is_kept() {
  for file in run/*; do
    if [ "$file" != run/layout.txt ] && cmp -s "$1" "$file"; then return 0; fi
  done
  return 1
}

expect_damage() {
  run_on_given
  is_kept given || fail "didn't keep a damaged save"
  grep -q damaged said || fail "didn't say that the save is damaged"
  cmp -s default run/layout.txt || fail "didn't save as usual"
}

# Prints a save that begins with this text, in which printf's escapes work. gzip gives the checksum.
seal() {
  set -- "$1" $(printf "$1" | gzip | tail -c 8 | od -An -N4 -tx1)
  printf "$1:$5$4$3$2.\n"
}

echo 'dock:1:1/2/h3,1:1,2:1,2::e5bf8ee0.' > default
save='dock:1:1/2/100,101/v1,1/h1,3:1,2,100:1,2,101,100::cbb2c6d0.'

echo "$save" > given
expect_same_save
echo "$save " > given
expect_damage

# An intact save of the host's own panes comes back as it was, whichever of them are open.
for first in '' ,1; do for second in '' ,2; do for third in '' ,100; do for fourth in '' ,199; do
  open="$first$second$third$fourth"
  for maximized in '' 199; do
    seal "dock:1:1/199/2,100/v1,1/h1,3:${open#,}:199,2,100,1:$maximized" > given
    expect_same_save
  done
done; done; done; done

# A later version's file is left alone, whatever its body holds.
for body in anything 'two\nlines' 'zero\0byte'; do
  seal "dock:3:$body" > given
  expect_same_save
done

# With a second line after it, even a later version's save is damaged.
printf 'dock:3:anything:abb416cb.\nmy notes\n' > given
expect_damage

# Any other file is kept: one that's cut short, has a byte changed, or has more before or after it.
for at in $(seq 0 $((${#save} - 1))); do
  echo "$save" | head -c "$at" > given
  expect_damage
  echo "$save" | sed "s/./#/$((at + 1))" > given
  expect_damage
done
for format in '\357\273\277%s\n' '\n%s\n' '%s\nmy notes\n' '%s\n\0' '%s\0\n' '%s\n%100000s'; do
  printf "$format" "$save" > given
  expect_damage
done

# Keeping a damaged save doesn't cost one that was kept before.
cp given earlier
echo "$save " > given
cp given run/layout.txt
(cd run && ../host) 2> said
is_kept given && is_kept earlier || fail "didn't keep both damaged saves"

# With no file, it just saves.
rm run/*
(cd run && ../host) 2> said
cmp -s default run/layout.txt && [ "$(ls -A run)" = layout.txt ] && ! [ -s said ] \
  || fail "didn't just save when there was no file"

# A damaged save that can't be moved isn't overwritten.
cat > stuck.c <<'END'
#include <string.h>
int __real_rename(const char *from, const char *to);
int __wrap_rename(const char *from, const char *to) {
  return strcmp(from, "layout.txt") == 0 ? -1 : __real_rename(from, to);
}
END
cc -O2 -Wl,--wrap=rename host.c stuck.c libdock.a -pthread -o host
run_on_given
cmp -s given run/layout.txt && grep -q damaged said || fail "lost a save that it couldn't move"
