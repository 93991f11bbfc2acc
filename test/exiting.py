#!/usr/bin/env python3
"""Kills real workers at drawn moments, since /proc shows an exit in several ways.

Whenever one goes, `apply` has to set the rest, and `estimate` has to succeed or say that it's gone.
"""
import random
import resource
import subprocess
import time
from helpers import MIB, Threaded, skip_if_dumps_are_capped, start_corefit

skip_if_dumps_are_capped()


def start_run(*arguments):
    return start_corefit(*arguments, stdout=subprocess.DEVNULL, stderr=subprocess.PIPE, text=True)


def start_worker():
    """Its threads go one by one, and its main thread may have gone already."""
    return Threaded(exited=random.choice((0, 1)), running=random.choice((1, 10))).process


def is_set(worker):
    return resource.prlimit(worker.pid, resource.RLIMIT_CORE)[0] == 64 * MIB


def kill_within(seconds, worker):
    time.sleep(random.uniform(0, seconds))
    worker.kill()
    worker.communicate()


for _ in range(20):
    first, *others, last = workers = [start_worker() for _ in range(100)]
    run = start_run("apply", "--budget", "64M", *(worker.pid for worker in workers))

    # Once the first is set, all of them have been measured.
    while run.poll() is None and not is_set(first):
        time.sleep(0.001)
    for worker in others:
        kill_within(0.001, worker)
    _, errors = run.communicate()
    assert run.returncode == 0 and is_set(first) and is_set(last), errors
    kill_within(0, first)
    kill_within(0, last)

for _ in range(500):
    worker = start_worker()
    run = start_run("estimate", worker.pid)
    kill_within(0.004, worker)
    _, errors = run.communicate()
    gone = f"corefit: process {worker.pid} isn't running, or has no memory of its own\n"
    assert (run.returncode, errors) in [(0, ""), (2, gone)], errors
