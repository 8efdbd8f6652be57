#!/bin/sh
# Builds the library for C, and runs the C programs that call it. It runs in the project's folder.
set -eu

stet build --lib c dock.stet -o dist/test

compile() {
  cc -O2 -Wall -Wextra -Werror -iquote dist/test "hosts/c/$1.c" dist/test/libdock.a -pthread \
    -o "dist/test/$1"
}

# README.md's table of stacks is the one place that has the limits. This lists each row's panes, and
# then its stack in KiB.
tr -d , < README.md | awk '/^\| [0-9]+ [KM]iB \| [0-9]+ \|$/ {
  print $5, ($3 == "MiB" ? $2 * 1024 : $2)
}' > dist/test/limits
if ! [ -s dist/test/limits ]; then
  echo "README.md has no table of how many panes fit in a stack" >&2
  exit 1
fi

compile depths
while read -r panes stack; do dist/test/depths "$panes" "$stack"; done < dist/test/limits

# These tests build their layouts a drop at a time, which takes too long for the largest stack.
compile tests
sed '$d' dist/test/limits | while read -r panes stack; do dist/test/tests "$panes" "$stack"; done

compile saves
dist/test/saves 200000

compile stops
dist/test/stops
if ! sed -n '/^### Carrying on with/,/^## /p' README.md | grep -q coroutine; then
  echo "README.md offers dock_TRY without saying that it doesn't guard a coroutine's stack" >&2
  exit 1
fi

compile demo
dist/test/demo > dist/test/demo.txt
diff hosts/c/demo.txt dist/test/demo.txt

# README.md's first example prints just what it shows. This gives the block that follows a line.
block_after() { sed -n "/^$1/,/^\`\`\`\$/p" README.md | sed '1,/^```/d;$d'; }
block_after 'Save this program as example.c' > dist/test/example.c
cc -O2 -Wall -Wextra -Werror dist/test/example.c dist/test/libdock.a -pthread -o dist/test/example
dist/test/example > dist/test/example.txt
block_after 'It prints where each pane goes' | diff - dist/test/example.txt
