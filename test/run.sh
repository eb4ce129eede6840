#!/bin/sh
# Checks that the built program starts, reads the real /proc, and stops.
set -eu

"$PROGRAM" --help | grep -q usage

code=0
"$PROGRAM" pid:0 2> err || code=$?
test "$code" = 2
grep -q 'needs a process id' err

"$PROGRAM" --count 1 "pid:$$" > out
grep -q "^Machine's load" out
