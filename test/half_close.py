#!/usr/bin/env python3
"""A client that has only stopped sending gets its results, and one that has gone costs nothing."""
import os
import socket
import sys
import time

sys.path.insert(0, os.path.join(os.path.dirname(os.path.abspath(__file__)), "support"))
from client import HAS_CPU_TIME, Client, cpu_ticks, server, study
from lenses import TRIPLET

with server() as process:
    piped = Client()
    piped.send("create", surfaces=TRIPLET)
    piped.send("study", **study(trials=2000))
    piped.socket.shutdown(socket.SHUT_WR)
    replies = [reply for reply in iter(piped.receive, None) if reply["type"] != "working"]
    assert replies[-1]["type"] == "finished" and replies[-1]["tried"] == 2000, replies[-1]

    # This study would take hours, and has nothing to report until it ends.
    waiting = Client()
    waiting.create(TRIPLET)
    waiting.ask("study", **study(trials=10**7, report_every=10**7, rays=5000))
    assert waiting.receive()["type"] == "ranking"
    waiting.socket.shutdown(socket.SHUT_WR)
    assert waiting.receive() == {"type": "working"}
    waiting.close()

    if HAS_CPU_TIME:
        deadline = time.monotonic() + 30
        while True:
            before = cpu_ticks(process)
            time.sleep(1)
            if cpu_ticks(process) - before <= 1:
                break
            assert time.monotonic() < deadline, "a study outlived its client"
