#!/bin/sh
# Runs README.md's `sh` blocks, which have to print just its `text` blocks. The built program,
# $PROGRAM, stands in for `stet build`.
set -eu
project=$(dirname "$0")/..

blocks() {
  awk -v fence="\`\`\`$1" '/^```/ { inside = $0 == fence; next } inside' "$project/README.md"
}

cp -R "$project/example" .
mkdir tmp
ln -s "$PROGRAM" tmp/main

blocks sh | grep -v '^stet build$' > commands
sh -e commands > printed 2>&1 || { cat printed; exit 1; }
blocks text | diff - printed
