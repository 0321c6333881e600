#!/usr/bin/env python3
"""Whole studies of sound designs: each is refused with too few rays, and right with enough."""
import os
import sys

sys.path.insert(0, os.path.join(os.path.dirname(os.path.abspath(__file__)), "support"))
from client import Client, server, study
from lenses import SHOP, SINGLET, double_gauss, lens


def check(surfaces, too_few, enough, passed, **settings):
    with Client() as client:
        design = client.create(surfaces)
        refusal = client.ask("study", **study(design=design, aim=False, rays=too_few, **settings))
        assert refusal.get("code") == "too_few_rays", refusal

        found = client.run_study(design, aim=False, rays=enough, **settings)
        assert found.number == 1 and not found.ruinous_surfaces, found
        assert (found.passed, found.too_blurred, found.too_dark) == (passed, 1000 - passed, 0), found


with server():
    check(
        double_gauss(5.4),
        too_few=256, enough=10_000, passed=981,
        angles=[0, 10, 14], max_blur=0.0046,
        tolerances=SHOP,
    )
    check(
        lens((0.02, 3, 20, 1.5), (0, 10, 20, 1), (0, 88, 2.5, 1)),
        too_few=1955, enough=1960, passed=1000,
        angles=[0, 10], max_blur=1, tolerances=[{"decenter": 0.1, "tilt": 0.1}],
    )
    check(
        SINGLET,
        too_few=39, enough=40, passed=914,
        seed=7, max_blur=0.003, tolerances=[{"curvature": 0.001, "tilt": 0.5}],
    )
