#!/usr/bin/env python3
"""The largest calls, and many clients at once on real threads."""
import json
import os
import sys
import threading
import time
from concurrent.futures import ThreadPoolExecutor

sys.path.insert(0, os.path.join(os.path.dirname(os.path.abspath(__file__)), "support"))
from client import Client, server, study, without_ids
from lenses import TRIPLET, lens


def weak_glasses(openings):
    return lens(*[(-0.0005, 1, opening, 1) if i % 2 else (0.0005, 1, opening, 1.5) for i, opening in enumerate(openings)])


LARGEST_DESIGN = weak_glasses([10] + [60] * 63)
# To aim at this one, every ray has to be followed to the last surface.
STOPPED_LAST = weak_glasses([60] * 63 + [0.001])
LARGEST_BEAM = {"rays": 10_000, "angles": list(range(8))}


def adds_up(rays, launched):
    return rays["launched"] == launched == rays["arrived"] + rays["blocked"] + rays["reflected"]


def study_beside(other_studies, aim):
    """Runs a study whose design is released while it runs beside the others."""
    with Client() as client:
        design = client.create(TRIPLET)
        for seed in range(other_studies):
            client.send("study", **study(seed=seed, trials=10**7, aim=False, rays=150 + 200 * seed))
        ours = client.send("study", **study(aim=aim, rays=256))
        client.send("release", design=design)
        client.send("create", surfaces=LARGEST_DESIGN)
        return client.follow_study(ours)


def check_same_seed_under_load(aim):
    alone = study_beside(0, aim)
    assert 0 < alone.passed < 1000 and adds_up(alone.rays, 256_000), alone
    with ThreadPoolExecutor(24) as pool:
        for found in pool.map(study_beside, [0, 1, 2] * 8, [aim] * 24):
            assert without_ids(found.replies) == without_ids(alone.replies), found


def check_flood():
    """A study moves on during an unbroken run of quick calls, and they are all answered."""
    client = Client()
    client.create(TRIPLET)
    client.ask("study", **study(trials=200))
    calls = b'{"id":0,"call":"focus","design":1}\n' * 200_000
    threading.Thread(target=client.socket.sendall, args=(calls,), daemon=True).start()
    kinds = []
    answered = 0
    while answered < 200_000 or "finished" not in kinds:
        kind = client.receive()["type"]
        answered += kind == "focus"
        if kind != "focus":
            kinds.append(kind)
            assert kind != "ranking" or answered < 200_000, "the calls starved the study"
    client.close()


def check_prompt_replies():
    """A reply doesn't wait for the slow calls that were sent along with its own."""
    client = Client()
    client.create(LARGEST_DESIGN)
    blur = json.dumps({"id": 0, "call": "blur", "design": 1, **LARGEST_BEAM}).encode() + b"\n"
    start = time.monotonic()
    client.socket.sendall(blur * 12)
    times = [time.monotonic() - start for _ in range(12) if client.receive()["type"] == "blur"]
    assert times[0] < times[11] * 0.7, times
    client.close()


def check_largest(design, aim):
    client = Client()
    for handle in range(1, 257):
        assert client.create(design) == handle
    for _ in range(16):
        assert client.ask("study", **study(trials=10**7, aim=aim, **LARGEST_BEAM))["type"] == "started"
    assert adds_up(client.ask("blur", design=1, aim=aim, **LARGEST_BEAM)["rays"], 80_000)

    # Each of those studies would take weeks.
    start = time.monotonic()
    for _ in range(100):
        assert client.ask("focus", design=1)["type"] == "focus"
    assert time.monotonic() - start < 5, "quick calls waited for the studies"
    return client


with server():
    check_same_seed_under_load(aim=False)
    check_same_seed_under_load(aim=True)
    check_flood()
    check_prompt_replies()
    busy = [check_largest(LARGEST_DESIGN, aim=False), check_largest(STOPPED_LAST, aim=True)]

assert all(client.receive()["code"] == "shutting_down" for client in busy)
