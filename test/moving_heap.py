#!/usr/bin/env python3
"""A heap counts once, even if it grows as it's measured."""
from helpers import Process, build, corefit

process = Process(build("restless"), "heap")
for _ in range(500):
    corefit("plan", "--budget", "768M", process.pid)
