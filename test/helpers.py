"""Helpers for the scripts that try the built program, $PROGRAM, on real processes."""
import atexit
import contextlib
import os
import pathlib
import shutil
import signal
import subprocess
import sys
import time

PROGRAM = os.environ["PROGRAM"]
os.environ["XDG_STATE_HOME"] = os.getcwd()


def credits(*arguments):
    return subprocess.check_output([PROGRAM, *map(str, arguments)], text=True)


def start(*command, **options):
    """Starts a process in a group of its own, which is killed when the script ends."""
    process = subprocess.Popen(command, start_new_session=True, **options)

    def kill_group():
        if process.poll() is None:
            os.killpg(process.pid, signal.SIGKILL)
            process.wait()

    atexit.register(kill_group)
    return process


def start_run(**options):
    return start(PROGRAM, "run", "--interval", "100ms", **options)


def start_logged_run():
    """Returns a run, and a function that gives the lines that it has printed so far."""
    with open("log", "w") as log:
        run = start_run(stdout=log, stderr=log)
    return run, lambda: pathlib.Path("log").read_text().splitlines()


def script(name, text):
    """Writes a script under a name that nothing else has, and returns that."""
    name = f"{os.getpid()}-{name}"
    pathlib.Path(name).write_text(text)
    os.chmod(name, 0o755)
    return name


def crawler():
    """Writes a script that keeps a processor busy for a minute."""
    return script("crawl.py", f"#!{sys.executable}\nimport time\nwhile time.process_time() < 60: pass\n")


def start_in_tmux(command):
    """Uses a tmux server of its own, which is killed when the script ends."""
    tmux = ["tmux", "-f", "/dev/null", "-S", "tmux.socket"]
    atexit.register(subprocess.run, tmux + ["kill-server"], stderr=subprocess.DEVNULL)
    subprocess.run(tmux + ["new", "-d", command], check=True, env={**os.environ, "SHELL": "/bin/bash"})


def alias(program, suffix):
    """Gives a program a name that nothing else has. All these names share their first 15 bytes."""
    name = f"credits-test-{os.getpid():07}-{suffix}"
    os.symlink(shutil.which(program), name)
    return name


def stat_fields(pid):
    with open(f"/proc/{pid}/stat", errors="replace") as stat:
        return stat.read().rpartition(")")[2].split()


def is_stopped(pid):
    return stat_fields(pid)[0] == "T"


def ticks(pid):
    return sum(map(int, stat_fields(pid)[11:13]))


def was_ever_stopped(child):
    """The kernel tells a parent if its child has been stopped or continued."""
    return os.waitpid(child.pid, os.WNOHANG | os.WUNTRACED | os.WCONTINUED) != (0, 0)


def children_of(parent):
    for name in filter(str.isdigit, os.listdir("/proc")):
        with contextlib.suppress(FileNotFoundError, ProcessLookupError):
            if int(stat_fields(name)[1]) == parent:
                yield int(name)


def wait_for(what, condition):
    deadline = time.monotonic() + 30
    while not condition():
        assert time.monotonic() < deadline, f"still not true: {what}"
        time.sleep(0.02)


def pid_in(file):
    wait_for(f"{file} is written", lambda: os.path.exists(file) and os.path.getsize(file) > 0)
    with open(file) as written:
        return int(written.read())


def pid_of(script_name):
    """Waits for a script to start. It may be paused before it could write its pid down."""
    def running():
        for name in filter(str.isdigit, os.listdir("/proc")):
            with contextlib.suppress(FileNotFoundError, ProcessLookupError):
                arguments = pathlib.Path(f"/proc/{name}/cmdline").read_bytes().split(b"\0")
                if arguments[1:2] == [f"./{script_name}".encode()]:
                    yield int(name)

    wait_for(f"{script_name} has started", lambda: any(running()))
    return min(running(), key=lambda pid: (int(stat_fields(pid)[19]), pid))
