#!/bin/sh
# Builds the library for C, and runs the C programs that call it. It runs in the project's folder.
set -eu

stet build --lib c dock.stet -o dist/test

compile() {
  cc -O2 -Wall -Wextra -Werror -iquote dist/test "hosts/c/$1.c" dist/test/libdock.a -pthread \
    -o "dist/test/$1"
}

compile tests
# These are depths that README.md says will fit.
dist/test/tests 51 128
dist/test/tests 2501 1024

# Each row of README.md's table of stacks is tested as it's written there.
compile depths
sed -n 's/^| \([0-9]*\) \([KM]iB\) | \([0-9,]*\) |$/\1 \2 \3/p' README.md | tr -d , > dist/test/limits
if ! [ -s dist/test/limits ]; then
  echo "README.md has no table of how many panes fit in a stack" >&2
  exit 1
fi
while read -r size unit panes; do
  if [ "$unit" = MiB ]; then size=$((size * 1024)); fi
  dist/test/depths "$panes" "$size"
done < dist/test/limits

compile saves
dist/test/saves 200000

compile stops
dist/test/stops

compile coroutines
dist/test/coroutines
if ! sed -n '/^### Carrying on with/,/^## /p' README.md | grep -q coroutine; then
  echo "README.md offers dock_TRY without saying that it doesn't guard a coroutine's stack" >&2
  exit 1
fi

compile demo
dist/test/demo > dist/test/demo.txt
diff hosts/c/demo.txt dist/test/demo.txt
