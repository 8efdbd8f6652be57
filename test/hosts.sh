#!/bin/sh
# Builds the library for C, and runs the C programs that call it. It runs in the project's folder.
set -eu

stet build --lib c dock.stet -o dist/test

compile() {
  cc -O2 -Wall -Wextra -Werror -iquote dist/test "hosts/c/$1.c" dist/test/libdock.a -pthread \
    -o "dist/test/$1"
}

compile tests
dist/test/tests 2000

compile demo
dist/test/demo > dist/test/demo.txt
diff hosts/c/demo.txt dist/test/demo.txt
