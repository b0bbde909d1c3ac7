#!/usr/bin/env python3
"""Pauses and resumes a crowd of real processes, while others come and go under its readings."""
import os
import sys

from helpers import alias, children_of, credits, is_stopped, start, start_run, wait_for

size = int(sys.argv[1]) if len(sys.argv) > 1 else 1000

job_name = alias("sh", "job")
script = f"for i in $(seq {size}); do sleep 120 & done; : > ready; wait"
parent = start(f"./{job_name}", "-c", script)
wait_for("the crowd has started", lambda: os.path.exists("ready"))
crowd = list(children_of(parent.pid))
assert len(crowd) == size
start("timeout", "120", "sh", "-c", "while :; do env true; done")

credits("set", "--rate", 0, "--cap", 1000, "--balance", 0)
credits("mark", job_name)
run = start_run()
wait_for("every job is paused", lambda: all(map(is_stopped, crowd)))
assert f"{size + 1:,} processes, {size + 1:,} paused" in credits("status")

credits("set", "--balance", 1000)
wait_for("every job is resumed", lambda: not any(map(is_stopped, crowd)))
credits("set", "--balance", 0)
wait_for("every job is paused again", lambda: all(map(is_stopped, crowd)))

run.terminate()
assert run.wait(30) == 0
assert not any(map(is_stopped, crowd))
