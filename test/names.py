#!/usr/bin/env python3
"""Checks that real programs whose names begin alike aren't taken for one another."""
import os
import shutil

from helpers import credits, is_stopped, start, start_run, wait_for, was_ever_stopped

marked = f"own-{os.getpid():07}-abc"
assert len(marked) == 15  # This is all that the kernel keeps of a name.
for name in [marked, f"{marked}-web"]:
    os.symlink(shutil.which("sleep"), name)

web = start(f"./{marked}-web", "120")
web_with_title = start("title: worker", "120", executable=f"./{marked}-web")
web_with_path = start(f"/opt/{marked}-web --data /srv/{marked}", "120", executable=f"./{marked}-web")
job = start(f"./{marked}", "120")

credits("set", "--rate", 0, "--cap", 1000, "--balance", 0)
credits("mark", marked)
run = start_run()
wait_for("the job is paused", lambda: is_stopped(job.pid))
run.terminate()
assert run.wait(30) == 0
assert not any(map(was_ever_stopped, [web, web_with_title, web_with_path]))
