#!/usr/bin/env python3
"""Checks which real scripts go by their names when their interpreters are given options."""
import subprocess
import sys

from helpers import credits, is_stopped, script, start, start_run, wait_for, was_ever_stopped

sleeper = "import time\ntime.sleep(120)\n"
job_py, web_py = script("job.py", sleeper), script("web.py", sleeper)
job_sh = script("job.sh", "sleep 120\ntrue\n")

foreground = [
    start(sys.executable, "-u", web_py, job_py),
    start(sys.executable, "-W", job_py, web_py, stderr=subprocess.DEVNULL),
    start("bash", "-ec", "sleep 60; true", job_sh),
    start("bash", "-s", job_sh, stdin=subprocess.PIPE),
]
jobs = [
    start(sys.executable, "-u", job_py),
    start(sys.executable, "-uB", "-O", f"./{job_py}"),
    start("bash", "-eu", job_sh),
]

credits("set", "--rate", 0, "--cap", 1000, "--balance", 0)
credits("mark", job_py)
credits("mark", job_sh)
run = start_run()
wait_for("every job is paused", lambda: all(is_stopped(job.pid) for job in jobs))
run.terminate()
assert run.wait(30) == 0
assert not any(map(was_ever_stopped, foreground))
