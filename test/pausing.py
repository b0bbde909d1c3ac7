#!/usr/bin/env python3
"""Pauses and resumes real processes."""
import os
import signal
import subprocess
import sys

from helpers import (
    PROGRAM, alias, children_of, credits, is_stopped, pid_in, start, start_run, wait_for,
    was_ever_stopped,
)

job_name = alias("sh", "job")
job = start(f"./{job_name}", "-c", "sleep 120 & echo $! > child; wait")
family = [job.pid, pid_in("child")]
web = start("./" + alias("sleep", "web"), "120")


def expect_paused():
    wait_for("the job and its child are paused", lambda: all(map(is_stopped, family)))


def expect_resumed():
    wait_for("the job and its child are resumed", lambda: not any(map(is_stopped, family)))


credits("set", "--rate", 0, "--cap", 1000, "--balance", 50)
credits("mark", job_name)
run = start_run()
expect_paused()
assert f"{job_name}: 2 processes, 2 paused" in credits("status")

# `resume` doesn't wake the jobs of a run that's still going.
refusal = subprocess.run([PROGRAM, "resume"], capture_output=True, text=True)
assert (refusal.returncode, refusal.stderr) == (1, "credits: `credits run` is running\n"), refusal
assert all(map(is_stopped, family)) and run.poll() is None

# A run takes up new figures and marks, and Ctrl-Z doesn't stop it.
run.send_signal(signal.SIGTSTP)
credits("set", "--balance", 1000)
expect_resumed()
credits("set", "--balance", 50)
expect_paused()
credits("unmark", job_name)
expect_resumed()
credits("mark", "--pid", job.pid)
expect_paused()

# This wrapper stops itself when its child stops, as su does.
LIKE_SU = """
import os, signal, sys
child = os.spawnl(os.P_NOWAIT, sys.argv[1], sys.argv[1], "120")
while os.WIFSTOPPED(os.waitpid(child, os.WUNTRACED)[1]):
    os.kill(os.getpid(), signal.SIGSTOP)
"""
wrapped_name = alias("sleep", "wrapped")
wrapper = start(sys.executable, "-c", LIKE_SU, f"./{wrapped_name}")
credits("mark", wrapped_name)
wait_for("the wrapper has stopped itself", lambda: is_stopped(wrapper.pid))
credits("unmark", wrapped_name)
wait_for("the wrapper is woken", lambda: not is_stopped(wrapper.pid))

# It's woken even if its job is killed during the pause.
credits("mark", wrapped_name)
wait_for("the wrapper has stopped itself again", lambda: is_stopped(wrapper.pid))
[wrapped] = children_of(wrapper.pid)
os.kill(wrapped, signal.SIGKILL)
wait_for("the wrapper has seen its job end", lambda: wrapper.poll() is not None)

for ending in [signal.SIGTERM, signal.SIGINT, signal.SIGHUP, signal.SIGQUIT]:
    run.send_signal(ending)
    assert run.wait(30) == 0
    assert not any(map(is_stopped, family))
    run = start_run()
    expect_paused()

# The watchdog resumes the jobs of a run that's killed, even along with its process group.
os.killpg(run.pid, signal.SIGKILL)
expect_resumed()

# If the watchdog is killed too, the list on disk still has them.
run = start_run()
expect_paused()
[watchdog] = children_of(run.pid)
os.kill(watchdog, signal.SIGKILL)
run.kill()
run.wait()
assert all(map(is_stopped, family))
credits("resume")
assert not any(map(is_stopped, family))
run = start_run()
expect_paused()

# A run that fails resumes the jobs too.
with open("credits/setup.json", "w") as setup:
    setup.write("damaged")
assert run.wait(30) == 1
assert not any(map(is_stopped, family))

assert not was_ever_stopped(web)
