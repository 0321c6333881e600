#!/usr/bin/env python3
"""Whole aimed studies give the owner's counts in little time, and unaimed blurs haven't changed."""
import os
import sys
import time

sys.path.insert(0, os.path.join(os.path.dirname(os.path.abspath(__file__)), "support"))
from client import DOUBLE_GAUSS, SHOP, Client, server, study

FISHEYE = [
    (1 / 30, 2, 52, 1.8),
    (1 / 12, 9, 23.8, 1),
    (1 / 25, 1.5, 22, 1.8),
    (1 / 6, 9, 11.8, 1),
    (0, 1, 3, 1),
    (1 / 30, 3, 9, 1.7),
    (-1 / 8, 0.2, 9, 1),
    (1 / 14, 3, 11, 1.7),
    (-1 / 30, 12, 11, 1),
]
NARROWING = [(0.02, 3, 20, 1.5), (0, 78, 20, 1), (0, 20, 1, 1)]


def studied(rows, **settings):
    """Returns the surfaces that ruin the lens, and the last report."""
    client = Client()
    client.create(rows)
    started = client.ask("study", **study(trials=1000, **settings))
    assert started["type"] == "started", started
    ruinous = [entry["surface"] for entry in client.receive()["surfaces"] if entry["ruins_lens"]]
    finished = next(reply for reply in iter(client.receive, None) if reply["type"] == "finished")
    client.close()
    return ruinous, finished


def cpu_time(process):
    """The scripts run side by side, so the clock is only used where there is nothing better."""
    if not os.path.exists("/proc/self/stat"):
        return time.monotonic()
    with open(f"/proc/{process.pid}/stat") as stat:
        return sum(map(int, stat.read().rsplit(")", 1)[1].split()[11:13]))


def check_double_gauss(process):
    settings = dict(angles=[0, 10, 14], max_blur=0.0046, tolerances=SHOP)
    start = cpu_time(process)
    ruinous, finished = studied(DOUBLE_GAUSS, aim=True, rays=256, **settings)
    aimed = cpu_time(process) - start
    assert not ruinous and 965 <= finished["passed"] <= 995 and finished["too_dark"] == 0, finished
    assert finished["rays"]["launched"] == 768_000, finished

    start = cpu_time(process)
    studied(DOUBLE_GAUSS, aim=False, rays=10_000, **settings)
    wide = cpu_time(process) - start
    assert aimed < wide / 3, (aimed, wide)


def check_fisheye():
    _, finished = studied(FISHEYE, aim=True, rays=256, angles=[0, 40, 80], max_blur=1, tolerances=SHOP)
    assert finished["passed"] == 1000, finished


def check_narrowing():
    settings = dict(max_blur=1, tolerances=[{"curvature": 0.001}, {}, {}])
    _, finished = studied(NARROWING, aim=False, rays=10_000, **settings)
    assert (finished["passed"], finished["too_dark"]) == (632, 368), finished

    ruinous, finished = studied(NARROWING, aim=True, rays=256, **settings)
    assert ruinous == [0] and 345 <= finished["too_dark"] <= 390 and finished["too_blurred"] == 0, finished

    _, finished = studied(NARROWING, aim=True, rays=256, max_blur=1, tolerances=[{}], min_light_percent=100)
    assert finished["passed"] == 1000, finished


def check_unaimed_blur():
    """These numbers are from the last build that had no aiming."""
    client = Client()
    client.create(FISHEYE)
    reply = client.ask("blur", design=1, aim=False, rays=10_000, angles=[0, 40, 80])
    assert reply["arrived_by_angle"] == [4, 6, 8], reply
    assert reply["at_sensor"]["blur"] == 1.0016535143303509, reply
    assert reply["at_best_focus"]["blur"] == 0.06921722766223458, reply
    client.close()


with server() as process:
    check_double_gauss(process)
    check_fisheye()
    check_narrowing()
    check_unaimed_blur()
