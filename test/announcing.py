#!/usr/bin/env python3
"""Pauses a real job for the largest rush that can be announced, which has begun already."""
import time

from helpers import credits, is_stopped, start, start_run, wait_for

# These figures are so large that whatever else the machine does makes no difference.
credits("set", "--rate", 0, "--cap", 1_000_000, "--balance", 200_000, "--reserve", 10)
job = start("sleep", "120")
credits("mark", "--pid", job.pid)
run = start_run()

hour = time.strftime("%Y-%m-%dT%H:00", time.gmtime())
assert credits("expect", 10_000, "--from", hour, "--hours", 48) == ""
wait_for("the job is paused", lambda: is_stopped(job.pid))
line = f"Expected 10000.00 an hour for 48 hours from {hour.replace('T', ' ')} UTC"
assert f"\n{line}\nSpare    0.00 " in credits("status"), credits("status")

assert credits("expect", "--clear") == ""
wait_for("the job is resumed", lambda: not is_stopped(job.pid))
assert "Expected" not in credits("status")
run.terminate()
assert run.wait(30) == 0
