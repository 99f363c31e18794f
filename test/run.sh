#!/bin/sh
# Runs the built program, $PROGRAM, on the example, on a file that's missing and on a full disk.
set -eu

examples=$(dirname "$0")/../examples
"$PROGRAM" --at 2027-01-08T12:00:00Z < "$examples/flood.jsonl" > out
diff "$examples/flood.txt" out

code=0
"$PROGRAM" missing 2> err || code=$?
test "$code" = 2
grep -q 'no such file or folder' err

# Output that can't be written mustn't pass for a whole assessment.
if [ -w /dev/full ]; then
  code=0
  "$PROGRAM" --at 2027-01-08T12:00:00Z < "$examples/flood.jsonl" > /dev/full 2> err || code=$?
  test "$code" = 3
  grep -q 'the output is incomplete' err
fi
