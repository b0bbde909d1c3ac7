#!/bin/sh
# Checks that a real job gets about what the server earns, once the balance is at the cap. Run it on
# a quiet machine, with the built program's full path in PROGRAM. It takes a minute and a half.
set -eu
XDG_STATE_HOME=$(mktemp -d)
export XDG_STATE_HOME

sh -c 'ulimit -t 100; while :; do :; done' &
job=$!
trap 'kill -KILL $job; rm -r "$XDG_STATE_HOME"' EXIT

"$PROGRAM" set --rate 12 --cap 288 --balance 288
"$PROGRAM" mark --pid $job
timeout --preserve-status 90 "$PROGRAM" run
seconds=$(awk '{ print int(($14 + $15) / 100) }' /proc/$job/stat)
sleep 1  # The watchdog has a last look at the folder.

# 90 seconds earn 18 of a processor. The job may also have the next minute's overflow, which is 12.
echo "the job got $seconds seconds"
test "$seconds" -ge 15
test "$seconds" -le 30
