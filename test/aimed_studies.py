#!/usr/bin/env python3
"""Whole aimed studies give the counts of a far finer wide beam, in much less time."""
import os
import sys
import time

sys.path.insert(0, os.path.join(os.path.dirname(os.path.abspath(__file__)), "support"))
from client import HAS_CPU_TIME, Client, cpu_ticks, server
from lenses import FISHEYE, NARROWING, SHOP, double_gauss


def time_used(process):
    """The scripts run side by side, so the clock is only used where there is nothing better."""
    return cpu_ticks(process) if HAS_CPU_TIME else time.monotonic()


def check_double_gauss(client, process):
    design = client.create(double_gauss(5.4))
    settings = dict(angles=[0, 10, 14], max_blur=0.0046, tolerances=SHOP)
    start = time_used(process)
    found = client.run_study(design, aim=True, rays=256, **settings)
    aimed = time_used(process) - start
    assert not found.ruinous_surfaces and 965 <= found.passed <= 995 and found.too_dark == 0, found
    assert found.rays["launched"] == 768_000, found

    start = time_used(process)
    client.run_study(design, aim=False, rays=10_000, **settings)
    wide = time_used(process) - start
    assert aimed < wide / 3, (aimed, wide)


def check_fisheye(client):
    design = client.create(FISHEYE)
    found = client.run_study(design, aim=True, rays=256, angles=[0, 40, 80], max_blur=1, tolerances=SHOP)
    assert found.passed == 1000, found


def check_narrowing(client):
    design = client.create(NARROWING)
    settings = dict(max_blur=1, tolerances=[{"curvature": 0.001}, {}, {}])
    found = client.run_study(design, aim=False, rays=10_000, **settings)
    assert (found.passed, found.too_dark) == (632, 368), found

    found = client.run_study(design, aim=True, rays=256, **settings)
    assert found.ruinous_surfaces == [0] and 345 <= found.too_dark <= 390 and found.too_blurred == 0, found

    found = client.run_study(design, aim=True, rays=256, max_blur=1, tolerances=[{}], min_light_percent=100)
    assert found.passed == 1000, found


with server() as process, Client() as client:
    check_double_gauss(client, process)
    check_fisheye(client)
    check_narrowing(client)
