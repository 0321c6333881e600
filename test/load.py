#!/usr/bin/env python3
"""The largest calls, and many clients at once on real threads."""
import json
import os
import sys
import threading
import time
from concurrent.futures import ThreadPoolExecutor

sys.path.insert(0, os.path.join(os.path.dirname(os.path.abspath(__file__)), "support"))
from client import TRIPLET, Client, server, study

LARGEST_DESIGN = [
    {"curvature": -0.0005 if i % 2 else 0.0005, "gap": 1, "opening": 60 if i else 10, "index": 1 if i % 2 else 1.5}
    for i in range(64)
]
# To aim at this one, every ray has to be followed to the last surface.
STOPPED_LAST = [{**surface, "opening": 60} for surface in LARGEST_DESIGN[:-1]] + [{**LARGEST_DESIGN[-1], "opening": 0.001}]
LARGEST_BEAM = {"rays": 10_000, "angles": list(range(8))}


def adds_up(rays, launched):
    return rays["launched"] == launched == rays["arrived"] + rays["blocked"] + rays["reflected"]


def studied(other_studies, aim):
    """Returns one study's replies. Its design is released while it runs beside the others."""
    client = Client()
    client.ask("create", surfaces=TRIPLET)
    for seed in range(other_studies):
        client.send("study", **study(seed=seed, trials=10**7, aim=False, rays=150 + 200 * seed))
    ours = client.send("study", **study(trials=1000, aim=aim, rays=256))
    client.send("release", design=1)
    client.send("create", surfaces=LARGEST_DESIGN)

    replies = []
    while not replies or replies[-1]["type"] != "finished":
        reply = client.receive()
        assert reply["type"] != "error", reply
        if reply.pop("id") == ours and reply["type"] != "started":
            replies.append(reply)
    client.close()
    return replies


def check_repeatable(aim):
    alone = studied(0, aim)
    assert 0 < alone[-1]["passed"] < 1000 and adds_up(alone[-1]["rays"], 256_000), alone[-1]
    with ThreadPoolExecutor(24) as pool:
        assert all(replies == alone for replies in pool.map(studied, [0, 1, 2] * 8, [aim] * 24))


def check_readme_study():
    """A seed gives the count that README.md shows, in every run of every build."""
    client = Client()
    front = {"curvature": 0.02, "gap": 3, "opening": 10, "index": 1.5}
    client.ask("create", surfaces=[front, {"curvature": 0, "gap": 98, "opening": 11, "index": 1}])
    tolerances = [{"curvature": 0.001, "tilt": 0.5}]
    client.send("study", **study(seed=7, trials=1000, max_blur=0.003, tolerances=tolerances))
    finished = next(reply for reply in iter(client.receive, None) if reply["type"] == "finished")
    assert finished["passed"] == 917, finished
    client.close()


def check_flood():
    """A study moves on during an unbroken run of quick calls, and they are all answered."""
    client = Client()
    client.ask("create", surfaces=TRIPLET)
    client.ask("study", **study(trials=200))
    calls = b'{"id":0,"call":"focus","design":1}\n' * 200_000
    threading.Thread(target=client.socket.sendall, args=(calls,), daemon=True).start()
    kinds = []
    answered = 0
    while answered < 200_000 or "finished" not in kinds:
        kind = client.receive()["type"]
        answered += kind == "focus"
        if kind != "focus":
            kinds.append(kind)
            assert kind != "ranking" or answered < 200_000, "the calls starved the study"
    client.close()


def check_prompt_replies():
    """A reply doesn't wait for the slow calls that were sent along with its own."""
    client = Client()
    client.ask("create", surfaces=LARGEST_DESIGN)
    blur = json.dumps({"id": 0, "call": "blur", "design": 1, **LARGEST_BEAM}).encode() + b"\n"
    start = time.monotonic()
    client.socket.sendall(blur * 12)
    times = [time.monotonic() - start for _ in range(12) if client.receive()["type"] == "blur"]
    assert times[0] < times[11] * 0.7, times
    client.close()


def check_largest(design, aim):
    client = Client()
    for handle in range(1, 257):
        assert client.ask("create", surfaces=design)["design"] == handle
    for _ in range(16):
        assert client.ask("study", **study(trials=10**7, aim=aim, **LARGEST_BEAM))["type"] == "started"
    assert adds_up(client.ask("blur", design=1, aim=aim, **LARGEST_BEAM)["rays"], 80_000)

    # Each of those studies would take weeks.
    start = time.monotonic()
    for _ in range(100):
        assert client.ask("focus", design=1)["type"] == "focus"
    assert time.monotonic() - start < 5, "quick calls waited for the studies"
    return client


with server():
    check_repeatable(aim=False)
    check_repeatable(aim=True)
    check_readme_study()
    check_flood()
    check_prompt_replies()
    busy = [check_largest(LARGEST_DESIGN, aim=False), check_largest(STOPPED_LAST, aim=True)]

assert all(client.receive()["code"] == "shutting_down" for client in busy)
