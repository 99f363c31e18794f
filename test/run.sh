#!/bin/sh
# Runs the built program, $PROGRAM, on the example and on a file that's missing.
set -eu

examples=$(dirname "$0")/../examples
"$PROGRAM" --at 2027-01-08T12:00:00Z < "$examples/flood.jsonl" > out
diff "$examples/flood.txt" out

code=0
"$PROGRAM" missing 2> err || code=$?
test "$code" = 2
grep -q 'no such file or folder' err
