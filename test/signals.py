#!/usr/bin/env python3
"""Signals a real `apply` once it has changed the first of three workers."""
import os
import pathlib
import resource
import shutil
import signal
import subprocess
from helpers import MIB, Worker, corefit, skip

if resource.getrlimit(resource.RLIMIT_CORE)[1] != resource.RLIM_INFINITY:
    skip("this machine has a hard limit on the size of a dump")

workers = [Worker() for _ in range(3)]
arguments = ["apply", "--budget", "1G", "--rank=", *(str(worker.pid) for worker in workers)]
old, planned = (0x33, 0), (0x01, 1024 * MIB)

# This tee holds up the second worker's change until the script has opened and closed the pipe.
os.mkfifo("pause")
os.mkdir("tools")
tee = pathlib.Path("tools/tee")
tee.write_text(f"""#!/bin/sh
case $2 in /proc/{workers[1].pid}/*) read -r line < pause;; esac
exec {shutil.which("tee")} "$@"
""")
tee.chmod(0o755)
environment = {"PATH": f"{tee.parent.absolute()}:{os.environ['PATH']}"}


def settings():
    return [worker.settings()[:2] for worker in workers]


def interrupt(send, number):
    """Returns the exit code and the output."""
    for worker in workers:
        worker.configure(*old)
    run = subprocess.Popen(
        [os.environ["PROGRAM"], *arguments],
        stdout=subprocess.PIPE, text=True, env=environment, start_new_session=True)
    with open("pause", "w"):
        assert settings() == [planned, old, old]
        send(run.pid, number)
    output, _ = run.communicate()
    return run.returncode, output


table = corefit("plan", *arguments[1:]).stdout

for number in (signal.SIGINT, signal.SIGQUIT, signal.SIGTERM, signal.SIGHUP):
    signal.signal(number, signal.SIG_DFL)  # In the background, it may be ignored from the start.

    # A terminal sends its signals to the whole process group.
    for send in (os.kill, os.killpg):
        assert interrupt(send, number) == (0, table), number
        assert settings() == [planned] * 3

# SIGKILL can't be ignored, but applying again repairs what it leaves.
assert interrupt(os.kill, signal.SIGKILL) == (-signal.SIGKILL, "")
assert settings()[2] == old
assert corefit(*arguments).stdout == table and settings() == [planned] * 3
