#!/usr/bin/env python3
"""Checks that a marked shell script waits without a real shell or tmux taking it to have ended."""
import os
import pathlib
import pty
import time

from helpers import (
    children_of, crawler, credits, is_stopped, pid_of, script, start, start_in_tmux,
    start_logged_run, ticks, wait_for, was_ever_stopped,
)

backup = script("backup.sh", "#!/bin/sh\nsleep 2; cp data copy\n")
commands = f"./{backup}; rm data\n"
crawl = crawler()
wrap = script("wrap.sh", f"#!/bin/sh\n./{crawl}; true\n")

# The cap is so large that whatever else the machine does makes no difference.
credits("set", "--rate", 0, "--cap", 1000, "--balance", 10, "--reserve", 10)
for name in [backup, crawl, wrap]:
    credits("mark", name)

for folder in ["typed", "scripted", "detached"]:
    os.mkdir(folder)
    os.symlink(f"../{backup}", f"{folder}/{backup}")
    pathlib.Path(folder, "data").write_text("precious")

# This one gets a head start, or it could be paused before it has a child.
detached = start("bash", "-c", f"setsid {commands}", cwd="detached")
wait_for("it has a child", lambda: any(children_of(pid_of(backup))))
run, printed = start_logged_run()

keyboard, terminal = pty.openpty()
typed = start(
    "bash", "--norc", "+o", "history", "-i", cwd="typed",
    stdin=terminal, stdout=terminal, stderr=terminal,
    preexec_fn=lambda: os.close(os.open(os.ttyname(0), os.O_RDWR)),  # This makes it bash's terminal.
)
os.write(keyboard, commands.encode())
scripted = start("../" + script("m.sh", f"#!/bin/bash\nset -m\n{commands}"), cwd="scripted")
start_in_tmux(f"./{wrap}")

crawling = pid_of(crawl)
wait_for("the crawler is paused", lambda: is_stopped(crawling))
time.sleep(1)
before = ticks(crawling)
time.sleep(3)
for folder in ["typed", "scripted", "detached"]:
    assert sorted(os.listdir(folder)) == [backup, "data"], f"the {folder} backup's caller went on"
assert ticks(crawling) == before, "the crawler didn't stay paused"

for caller in [typed, scripted, detached]:
    [job] = children_of(caller.pid)
    [sleep] = children_of(job)
    assert is_stopped(sleep) and is_stopped(job) == (caller is detached)
    assert not was_ever_stopped(caller)

credits("set", "--balance", 1000)
wait_for("the crawler runs again", lambda: ticks(crawling) > before)
for folder in ["typed", "scripted", "detached"]:
    wait_for("the data is removed", lambda: not os.path.exists(f"{folder}/data"))
    assert pathlib.Path(folder, "copy").read_text() == "precious"

run.terminate()
assert run.wait(30) == 0 and printed() == [], printed()
