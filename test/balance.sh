#!/bin/sh
# Checks that the built program, $PROGRAM, charges for real work that it reads from the real /proc.
set -eu
export XDG_STATE_HOME="$PWD"

"$PROGRAM" set --rate 0 --cap 288 --balance 100

# The kernel ends this loop after 3 seconds of processor time, which is 0.05 credits.
sh -c 'ulimit -t 3; while :; do :; done' 2> /dev/null || true

"$PROGRAM" status > status
cat status
awk '$1 == "Balance" { found = $2 < 99.96 } END { exit !found }' status
