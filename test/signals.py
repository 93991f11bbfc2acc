#!/usr/bin/env python3
"""Signals a real `apply` once it has changed the first of three workers."""
import os
import pathlib
import shutil
import signal
import subprocess
from helpers import MIB, Worker, corefit, settings, skip_if_dumps_are_capped, start_corefit

skip_if_dumps_are_capped()

workers = [Worker() for _ in range(3)]
arguments = ["apply", "--budget", "1G", "--rank=", *(worker.pid for worker in workers)]
old, planned = (0x33, 0), (0x01, 1024 * MIB)

# This tee holds up the second worker's change until the script has opened and closed the pipe.
os.mkfifo("pause")
os.mkdir("tools")
tee = pathlib.Path("tools/tee")
tee.write_text(f"""#!/bin/sh
case $2 in /proc/{workers[1].pid}/*) read -r line < pause;; esac
exec {shutil.which("tee")} "$@"
""")
tee.chmod(0o755)
environment = {"PATH": f"{tee.parent.absolute()}:{os.environ['PATH']}"}


def all_settings():
    return [settings(worker.pid) for worker in workers]


def interrupt(send, number):
    """Returns the exit code and the output."""
    for worker in workers:
        worker.configure(*old)
    run = start_corefit(
        *arguments, stdout=subprocess.PIPE, text=True, env=environment, start_new_session=True)
    with open("pause", "w"):
        assert all_settings() == [planned, old, old]
        send(run.pid, number)
    output, _ = run.communicate()
    return run.returncode, output


table = corefit("plan", *arguments[1:]).stdout

for number in (signal.SIGINT, signal.SIGQUIT, signal.SIGTERM, signal.SIGHUP):
    signal.signal(number, signal.SIG_DFL)  # In the background, it may be ignored from the start.

    # A terminal sends its signals to the whole process group.
    for send in (os.kill, os.killpg):
        assert interrupt(send, number) == (0, table), number
        assert all_settings() == [planned] * 3

# SIGKILL can't be ignored, but applying again repairs what it leaves.
assert interrupt(os.kill, signal.SIGKILL) == (-signal.SIGKILL, "")
assert all_settings()[2] == old
assert corefit(*arguments).stdout == table and all_settings() == [planned] * 3
