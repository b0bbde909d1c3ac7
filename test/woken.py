#!/usr/bin/env python3
"""Checks that a run tells, just once, of a real job that tmux keeps waking."""
import os
import re
import signal
import time

from helpers import (
    crawler, credits, is_stopped, pid_of, start, start_in_tmux, start_logged_run, ticks, wait_for,
)

crawl = crawler()
credits("set", "--rate", 0, "--cap", 1000, "--balance", 10, "--reserve", 10)
credits("mark", crawl)
run, printed = start_logged_run()

detached = start(f"./{crawl}")
wait_for("the job is paused", lambda: is_stopped(detached.pid))
time.sleep(1)
assert printed() == [], printed()
credits("set", "--balance", 1000)
wait_for("the job is resumed", lambda: not is_stopped(detached.pid))
detached.kill()
detached.wait()
credits("set", "--balance", 10)

start_in_tmux(f"./{crawl}")
woken = pid_of(crawl)
wait_for("the run tells of it", printed)
wait_for("it has used 0.02 credits", lambda: ticks(woken) >= 150)
time.sleep(1)
os.kill(woken, signal.SIGKILL)
time.sleep(0.5)
run.terminate()
assert run.wait(30) == 0
assert printed() == [f"credits: a job marked {crawl} (process {woken}) won't stay paused"], printed()
assert float(re.search("used ([0-9.]+)", credits("status")).group(1)) >= 0.02, credits("status")
