#!/usr/bin/env python3
"""Checks that a run pauses a marked child that it was left by `exec`, but never its watchdog."""
import atexit
import os
import signal

from helpers import children_of, credits, is_stopped, pid_in, script, start, wait_for

backup = script("backup.sh", "#!/bin/sh\nsleep 120 &\necho $! > child\nwait\n")

credits("set", "--rate", 0, "--cap", 1000, "--balance", 0)
credits("mark", backup)
run = start("sh", "-c", f'./{backup} & echo $! > job; exec "$PROGRAM" run --interval 100ms')
family = [pid_in("job"), pid_in("child")]
atexit.register(os.killpg, run.pid, signal.SIGKILL)  # The backup outlives the run, in its group.
wait_for("the backup and its child are paused", lambda: all(map(is_stopped, family)))
assert f"{backup}: 2 processes, 2 paused" in credits("status")

# The round that pauses this later job has read the mark on the watchdog too.
[watchdog] = set(children_of(run.pid)) - set(family)
credits("mark", "--pid", watchdog)
later = start("sleep", "120")
credits("mark", "--pid", later.pid)
wait_for("the later job is paused", lambda: is_stopped(later.pid))
assert not is_stopped(watchdog)

run.kill()
wait_for("the jobs are resumed", lambda: not any(map(is_stopped, family + [later.pid])))
