#!/bin/sh
# Checks that the built program, $PROGRAM, starts and reports errors. It runs in an empty folder.
set -e

"$PROGRAM" --help | grep -q usage

code=0
"$PROGRAM" missing.png 4x4 --out out 2> err || code=$?
[ "$code" = 2 ]
grep -q 'no such file or folder' err
