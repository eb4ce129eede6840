#!/bin/sh
# Checks that the built program starts, reads the real /proc, and stops.
set -eu

"$PROGRAM" --help | grep -q usage

code=0
"$PROGRAM" pid:0 2> err || code=$?
test "$code" = 2
grep -q 'needs a process id' err

# The verdict is for all of the machine's CPUs, though the program is confined to one.
allowed=$(sed -n 's/^Cpus_allowed_list:[^0-9]*\([0-9]*\).*/\1/p' /proc/self/status)
taskset -c "$allowed" "$PROGRAM" --count 1 "pid:$$" > out
grep -q "^Verdict for $(getconf _NPROCESSORS_ONLN) CPU" out
grep -q "^Machine's load" out
