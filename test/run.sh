#!/bin/sh
# Tests the output and exit codes of the built program, $PROGRAM. It runs in an empty folder.
set -eu
examples=$(dirname "$0")/../examples

"$PROGRAM" play "$examples/final.txt" > out
diff "$examples/final.out" out

code=0
printf 'judges \377\n' | "$PROGRAM" play - 2> err || code=$?
test "$code" = 2
grep -q "isn't UTF-8" err
