#!/usr/bin/env python3
"""A shutdown tells each client, even one that has stopped sending, and doesn't wait for studies."""
import os
import socket
import sys
import time

sys.path.insert(0, os.path.join(os.path.dirname(os.path.abspath(__file__)), "support"))
from client import Client, server, study
from lenses import TRIPLET

with server() as process:
    clients = [Client(), Client()]
    for client in clients:
        client.create(TRIPLET)
        client.ask("study", **study(trials=10**7, report_every=10**7))
        assert client.receive()["type"] == "ranking"
    clients[1].socket.shutdown(socket.SHUT_WR)
    assert clients[1].receive() == {"type": "working"}

    # A shutdown waits for neither study. Its time limit would end them after over 3 s.
    start = time.monotonic()
    process.terminate()
    for client in clients:
        assert list(iter(client.receive, None))[-1]["code"] == "shutting_down"
        client.close()
    assert time.monotonic() - start < 2, "the shutdown waited for a study"
    process.wait(10)
