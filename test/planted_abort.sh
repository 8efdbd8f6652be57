#!/bin/sh
# Tests that the proofs catch an abort in a load, by planting one in a copy of the source.
set -eu

copy=$(mktemp -d)
trap 'rm -rf "$copy"' EXIT
cp -R package.stet dock.stet proved.stet claims layout proofs save "$copy"
cd "$copy"

prove_the_load() {
  stet prove dock.stet Layout.load && stet prove proved.stet rebuilding_never_panics
}

# Puts a statement before the line of a file that has some text.
expect_caught() {
  file=$1 line=$2 statement=$3
  mv "$file" original
  awk -v line="$line" -v statement="$statement" '
    index($0, line) { match($0, /^ */); print substr($0, 1, RLENGTH) statement }
    { print }' original > "$file"
  if prove_the_load > said 2>&1 || ! grep -q 'may panic' said; then
    cat said >&2
    echo "The proofs didn't catch this in $file: $statement" >&2
    exit 1
  fi
  mv original "$file"
}

prove_the_load

# Building the tree has the one count that's excused, but nothing else there is.
expect_caught save/rebuild.stet 'var trees = ' 'if steps.size == 7777 { panic("planted") }'
expect_caught save/rebuild.stet 'second = trees.remove' 'if next_divider == 7777 { panic("planted") }'
expect_caught save/rebuild.stet 'var trees = ' '_ = next_divider + 7777'
expect_caught save/rebuild.stet 'var trees = ' 'if steps.size == 7777 { out_of_divider_ids() }'

# Nor is anything in the rest of a load.
expect_caught dock.stet '  reset_panes(' 'if save.size == 7777 { panic("planted") }'
