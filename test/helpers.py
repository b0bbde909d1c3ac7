"""Helpers for the scripts that try the built program, $PROGRAM, on real processes."""
import atexit
import contextlib
import os
import shutil
import signal
import subprocess
import time

PROGRAM = os.environ["PROGRAM"]
os.environ["XDG_STATE_HOME"] = os.getcwd()


def credits(*arguments):
    return subprocess.check_output([PROGRAM, *map(str, arguments)], text=True)


def start(*command, **options):
    """Starts a process in a group of its own, which is killed when the script ends."""
    process = subprocess.Popen(command, start_new_session=True, **options)

    def kill_group():
        if process.poll() is None:
            os.killpg(process.pid, signal.SIGKILL)
            process.wait()

    atexit.register(kill_group)
    return process


def start_run():
    return start(PROGRAM, "run", "--interval", "100ms")


def alias(program, suffix):
    """Gives a program a name that nothing else has. All these names share their first 15 bytes."""
    name = f"credits-test-{os.getpid():07}-{suffix}"
    os.symlink(shutil.which(program), name)
    return name


def stat_fields(pid):
    with open(f"/proc/{pid}/stat", errors="replace") as stat:
        return stat.read().rpartition(")")[2].split()


def is_stopped(pid):
    return stat_fields(pid)[0] == "T"


def was_ever_stopped(child):
    """The kernel tells a parent if its child has been stopped or continued."""
    return os.waitpid(child.pid, os.WNOHANG | os.WUNTRACED | os.WCONTINUED) != (0, 0)


def children_of(parent):
    for name in filter(str.isdigit, os.listdir("/proc")):
        with contextlib.suppress(FileNotFoundError, ProcessLookupError):
            if int(stat_fields(name)[1]) == parent:
                yield int(name)


def wait_for(what, condition):
    deadline = time.monotonic() + 30
    while not condition():
        assert time.monotonic() < deadline, f"still not true: {what}"
        time.sleep(0.02)


def pid_in(file):
    wait_for(f"{file} is written", lambda: os.path.exists(file) and os.path.getsize(file) > 0)
    with open(file) as written:
        return int(written.read())
