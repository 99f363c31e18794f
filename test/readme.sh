#!/bin/sh
# Runs README.md's first example on the built program, $PROGRAM, and expects the output that it shows.
set -eu

readme=$(dirname "$0")/../README.md

# Prints the first fenced block in this language.
block() { awk -v fence='```'"$1" 'inside && /^```/ { exit } inside; $0 == fence { inside = 1 }' "$readme"; }

mkdir tmp
ln -s "$PROGRAM" tmp/main
block sh | grep -v '^stet build$' | sh > out
grep -q CONFIRMED out
block text | diff - out
