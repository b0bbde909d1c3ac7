#!/usr/bin/env python3
"""Runs a real job on its allowance, under a parent that stays paused."""
import re

from helpers import alias, credits, is_stopped, pid_in, script, start, start_run, ticks, wait_for

gzip = alias("sh", "gzip")
BUSY = "ulimit -t 60; while :; do :; done"
backup = script("backup.sh", f"./{gzip} -c '{BUSY}' & echo $! > gzip; wait\n")
nightly = script("nightly.sh", f"sh {backup} & echo $! > backup; wait\n")

waiting = [start("sh", nightly).pid, start(f"./{gzip}", "-c", BUSY).pid]
allowed = [pid_in("backup"), pid_in("gzip")]


def expect_paused(what, paused):
    wait_for(what, lambda: [pid for pid in waiting + allowed if is_stopped(pid)] == paused)


def used(name):
    return float(re.search(f"{name}: .* used ([0-9.]+)", credits("status")).group(1))


# These figures are so large that whatever else the machine does makes no difference.
credits("set", "--rate", 0, "--cap", 1_000_000, "--balance", 500_000, "--reserve", 10)
credits("mark", "report.py", "--daily", 500_000)
credits("mark", nightly)
credits("mark", gzip)
credits("mark", backup, "--daily", 0.03)
run = start_run()
expect_paused("only the backup and its gzip run", waiting)
expect_paused("the backup has used its allowance", waiting + allowed)
run.terminate()
assert run.wait(30) == 0
assert 0.03 <= used(backup) <= ticks(allowed[1]) / 6000, credits("status")
assert used(gzip) < 0.02 and used(nightly) == 0, credits("status")

run = start_run()
expect_paused("the next run knows that it has", waiting + allowed)
credits("mark", backup, "--daily", 10)
expect_paused("a larger allowance lets it go on", waiting)
run.kill()
expect_paused("the watchdog has resumed the rest", [])

credits("unmark", "report.py")
credits("unmark", backup)
sleeper = start("sleep", "120")
credits("mark", "--pid", sleeper.pid, "--daily", 5)
assert "Others" in credits("status")
sleeper.kill()
sleeper.wait()
assert "Others" not in credits("status")
