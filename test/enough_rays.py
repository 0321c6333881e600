#!/usr/bin/env python3
"""Whole studies of sound designs: each is refused with too few rays, and right with enough."""
import os
import sys

sys.path.insert(0, os.path.join(os.path.dirname(os.path.abspath(__file__)), "support"))
from client import Client, server, study

DOUBLE_GAUSS = [
    (1 / 54.15325, 8.74666, 58.5, 1.60738),
    (1 / 152.52192, 0.5, 56.3, 1),
    (1 / 35.95062, 14, 48.6, 1.62041),
    (0, 3.77697, 42.6, 1.60342),
    (1 / 22.26992, 14.25306, 29.9, 1),
    (0, 12.42813, 5.4, 1),
    (-1 / 25.68503, 3.77697, 26.4, 1.60342),
    (0, 10.83393, 33, 1.62041),
    (-1 / 36.98022, 0.5, 37.9, 1),
    (1 / 196.41733, 6.85817, 42.7, 1.62041),
    (-1 / 67.14755, 57.31454, 43.3, 1),
]


def check(rows, too_few, enough, passed, **settings):
    client = Client()
    client.ask("create", surfaces=[dict(zip(["curvature", "gap", "opening", "index"], row)) for row in rows])
    refusal = client.ask("study", **study(trials=1000, rays=too_few, **settings))
    assert refusal.get("code") == "too_few_rays", refusal

    started = client.ask("study", **study(trials=1000, rays=enough, **settings))
    assert started.get("study") == 1, started
    ranking = client.receive()
    assert not any(entry["ruins_lens"] for entry in ranking["surfaces"]), ranking
    finished = next(reply for reply in iter(client.receive, None) if reply["type"] == "finished")
    assert (finished["passed"], finished["too_blurred"], finished["too_dark"]) == (passed, 1000 - passed, 0), finished
    client.close()


with server():
    check(
        DOUBLE_GAUSS,
        too_few=256, enough=10_000, passed=981,
        angles=[0, 10, 14], max_blur=0.0046,
        tolerances=[{"curvature": 0.00002, "gap": 0.05, "index": 0.0005, "decenter": 0.02, "tilt": 0.03}],
    )
    check(
        [(0.02, 3, 20, 1.5), (0, 10, 20, 1), (0, 88, 2.5, 1)],
        too_few=1955, enough=1960, passed=1000,
        angles=[0, 10], max_blur=1, tolerances=[{"decenter": 0.1, "tilt": 0.1}],
    )
    check(
        [(0.02, 3, 10, 1.5), (0, 98, 11, 1)],
        too_few=39, enough=40, passed=914,
        seed=7, max_blur=0.003, tolerances=[{"curvature": 0.001, "tilt": 0.5}],
    )
