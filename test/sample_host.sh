#!/bin/sh
# Runs README.md's host that loads at start, just as it's written there, on files of each kind.
set -eu

work="$PWD/dist/sample_host"
rm -rf "$work"
stet build --lib c dock.stet -o "$work"
sed -n '/^This host loads at start/,/^```$/p' README.md | sed '1,/^```c$/d;$d' > "$work/host.c"
cd "$work"
cc -O2 -Wall -Wextra -Werror host.c libdock.a -pthread -o host

fail() {
  echo "The host $1. It was given:" >&2
  od -c given >&2
  exit 1
}

# Runs the host in the folder `run`, with the file `given` as its save.
run_on_given() {
  rm -rf run
  mkdir run
  cp given run/layout.txt
  (cd run && ../host) 2> said || fail "didn't exit with 0"
}

expect_same_save() {
  run_on_given
  cmp -s given run/layout.txt || fail "changed the save"
  [ "$(ls -A run)" = layout.txt ] && ! [ -s said ] || fail "took the save to be damaged"
}

is_kept() {
  for file in run/*; do
    if [ "$file" != run/layout.txt ] && cmp -s "$1" "$file"; then return 0; fi
  done
  return 1
}

expect_damage() {
  run_on_given
  is_kept given || fail "didn't keep a damaged save"
  grep -q damaged said || fail "didn't say that the save is damaged"
  cmp -s default run/layout.txt || fail "didn't save as usual"
}

echo 'dock:1:1/2/h3,1:1,2:1,2::e5bf8ee0.' > default
save='dock:1:1/2/100,101/v1,1/h1,3:1,2,100:1,2,101,100::cbb2c6d0.'

echo "$save" > given
expect_same_save
echo "$save " > given
expect_damage
