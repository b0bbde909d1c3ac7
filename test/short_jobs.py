#!/usr/bin/env python3
"""Checks that short jobs that start between two rounds don't run when nothing is spare."""
import sys

from helpers import PROGRAM, alias, credits, is_stopped, script, start, wait_for

long_name = alias("sleep", "long")
short_name = script("short.py", "import time\nwhile time.process_time() < 0.5: pass\n")

long_job = start(f"./{long_name}", "120")
credits("set", "--rate", 0, "--cap", 100, "--balance", 10)
credits("mark", long_name)
credits("mark", short_name)
run = start(PROGRAM, "run", "--interval", "1m")
wait_for("the first round is over", lambda: is_stopped(long_job.pid))

short_jobs = []
for _ in range(8):
    job = start(sys.executable, short_name)
    wait_for("it's paused or has ended", lambda: job.poll() is not None or is_stopped(job.pid))
    assert job.poll() is None, "a short job ran to its end"
    short_jobs.append(job)

run.terminate()
assert run.wait(30) == 0
assert all(job.wait(60) == 0 for job in short_jobs)
