#!/usr/bin/env python3
"""Whole studies of sound designs: each is refused with too few rays, and right with enough."""
import os
import sys

sys.path.insert(0, os.path.join(os.path.dirname(os.path.abspath(__file__)), "support"))
from client import DOUBLE_GAUSS, SHOP, Client, server, study


def check(rows, too_few, enough, passed, **settings):
    client = Client()
    client.create(rows)
    refusal = client.ask("study", **study(trials=1000, aim=False, rays=too_few, **settings))
    assert refusal.get("code") == "too_few_rays", refusal

    started = client.ask("study", **study(trials=1000, aim=False, rays=enough, **settings))
    assert started.get("study") == 1, started
    ranking = client.receive()
    assert not any(entry["ruins_lens"] for entry in ranking["surfaces"]), ranking
    finished = next(reply for reply in iter(client.receive, None) if reply["type"] == "finished")
    assert (finished["passed"], finished["too_blurred"], finished["too_dark"]) == (passed, 1000 - passed, 0), finished
    client.close()


with server():
    check(
        DOUBLE_GAUSS,
        too_few=256, enough=10_000, passed=981,
        angles=[0, 10, 14], max_blur=0.0046,
        tolerances=SHOP,
    )
    check(
        [(0.02, 3, 20, 1.5), (0, 10, 20, 1), (0, 88, 2.5, 1)],
        too_few=1955, enough=1960, passed=1000,
        angles=[0, 10], max_blur=1, tolerances=[{"decenter": 0.1, "tilt": 0.1}],
    )
    check(
        [(0.02, 3, 10, 1.5), (0, 98, 11, 1)],
        too_few=39, enough=40, passed=914,
        seed=7, max_blur=0.003, tolerances=[{"curvature": 0.001, "tilt": 0.5}],
    )
