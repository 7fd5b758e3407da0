#!/bin/sh
# Runs the built program, $PROGRAM, in an empty folder.
set -eu

"$PROGRAM" --help | grep -q usage
"$PROGRAM" --seed 1 > first
"$PROGRAM" --seed 1 > second
cmp first second

code=0
"$PROGRAM" nobody 2> err || code=$?
test "$code" = 2
grep -q invited err
