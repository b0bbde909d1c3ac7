#!/usr/bin/env python3
"""Checks that a run tells of a real job that the kernel kills during a pause, and of no other."""
import os
import time

from helpers import credits, is_stopped, pid_of, script, start, start_logged_run, wait_for

backup = script("backup.sh", "#!/bin/sh\nsleep 2; cp data copy\n")
with open("data", "w") as data:
    data.write("precious")

credits("set", "--rate", 0, "--cap", 1000, "--balance", 10, "--reserve", 10)
credits("mark", backup)
run, printed = start_logged_run()


def run_nightly(timeout):
    """Returns the backup's pid, once the script that started it has ended during its pause."""
    nightly = script("nightly", f"#!/bin/sh\n{timeout} ./{backup} &\nuntil [ -e end ]; do sleep 1; done\n")
    caller = start(f"./{nightly}")
    job = pid_of(backup)
    wait_for("the backup is paused", lambda: is_stopped(job))
    time.sleep(0.5)
    open("end", "w").close()
    assert caller.wait(30) == 0
    os.remove("end")
    return job


job = run_nightly("timeout --foreground 60")
time.sleep(2)
assert is_stopped(job) and not os.path.exists("copy")
credits("set", "--balance", 1000)
wait_for("the copy is made", lambda: os.path.exists("copy"))
wait_for("the backup has finished", lambda: "no process now" in credits("status"))
time.sleep(0.5)
assert printed() == [], printed()

credits("set", "--balance", 10)
run_nightly("timeout 60")
wait_for("the run tells of it", printed)
time.sleep(0.5)
assert run.poll() is None
run.terminate()
assert run.wait(30) == 0

# The script and its sleep may be found gone in different rounds.
line = f"credits: a job marked {backup} ended while paused"
assert printed() in ([line], [line, line]), printed()
