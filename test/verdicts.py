#!/usr/bin/env python3
"""Whole studies pass the lenses that should pass, fail the rest, and blame the right surfaces."""
import os
import sys

sys.path.insert(0, os.path.join(os.path.dirname(os.path.abspath(__file__)), "support"))
from client import Client, server, study
from lenses import NARROWING, SHOP, SINGLET, double_gauss, lens

FEW_UNAIMED = {"aim": False, "rays": 256}
MANY_UNAIMED = {"aim": False, "rays": 10_000}


def is_near(found, wanted, percent):
    return abs(found - wanted) <= wanted * percent / 100


def double_gauss_at(client, f_number):
    design = client.create(double_gauss(20))
    return client.ask("set_f_number", design=design, f_number=f_number)["design"]


def check_blurred_lenses_fail(client):
    design = double_gauss_at(client, 2.8)
    blur = client.ask("blur", design=design, angles=[14])
    assert is_near(blur["at_best_focus"]["blur"], 0.00929, 0.5) and blur["rays"]["launched"] == 2000, blur

    found = client.run_study(design, angles=[14], max_blur=0.009, tolerances=SHOP)
    assert 156 <= found.passed <= 176, found
    found = client.run_study(design, angles=[14], max_blur=0.009, tolerances=[{}])
    assert found.passed == 0, found


def check_sharp_lenses_pass(client):
    design = double_gauss_at(client, 2.5)
    blur = client.ask("blur", design=design, angles=[14])
    assert is_near(blur["at_best_focus"]["blur"], 0.01527, 0.5), blur
    found = client.run_study(design, angles=[14], max_blur=0.016, tolerances=SHOP)
    assert 534 <= found.passed <= 554, found

    design = client.ask("set_f_number", design=design, f_number=11)["design"]
    settings = dict(angles=[0, 10, 14], max_blur=0.0046, tolerances=SHOP)
    found = client.run_study(design, **settings)
    assert 975 <= found.passed <= 985 and found.too_dark == 0, found
    refusal = client.ask("study", **study(design=design, **settings, **FEW_UNAIMED))
    assert refusal.get("code") == "too_few_rays", refusal


def check_filter(client, opening, **beam):
    design = client.create(lens((0, 2, opening, 1.5), (0, 3, opening, 1)) + SINGLET)
    settings = dict(angles=[0, 10], max_blur=0.082, **beam)
    ranking = client.run_study(design, tolerances=[{}, {"gap": 0.5}, {"tilt": 0.03}, {"tilt": 0.03}], **settings).ranking
    assert [entry["surface"] for entry in ranking[:2]] == [3, 2], ranking
    back, front, *of_filter = [entry["blur_growth"] for entry in ranking]
    assert is_near(back, 0.00028, 15) and is_near(front, 0.00006, 15) and max(of_filter) < 0.000001, ranking

    found = client.run_study(design, tolerances=[{}, {"gap": 0.5}, {}, {}], **settings)
    assert found.passed == 1000, found


def ball(client, opening):
    return client.create(lens((0.1, 10, opening, 1.33), (0, 10, 6, 1.33), (-0.1, 10, opening, 1)))


def check_bright_balls_pass(client):
    for opening in [19.8, 19.6]:
        settings = dict(angles=[0, 55], max_blur=1, tolerances=[{"curvature": 0.002}])
        found = client.run_study(ball(client, opening), **settings, **MANY_UNAIMED)
        assert found.passed == 1000, found
        assert not found.ruinous_surfaces, found


def check_dark_balls_fail(client):
    settings = dict(angles=[55], max_blur=10, tolerances=[{"curvature": 0.002, "index": 0.1}, {}, {}])
    for beam in [MANY_UNAIMED, {}]:
        found = client.run_study(ball(client, 20), **settings, **beam)
        assert 145 <= found.too_dark <= 190, found


def check_all_the_light(client):
    tolerances = [{"decenter": 0.02} if surface == 5 else {} for surface in range(11)]
    settings = dict(aim=True, rays=2400, max_blur=1, min_light_percent=100, tolerances=tolerances)
    found = client.run_study(client.create(double_gauss(5.4)), **settings)
    assert found.passed == 1000, found

    design = client.create(NARROWING)
    for percent, curvature in [(100, 0.000025), (99, 0.00005)]:
        tolerances = [{"curvature": curvature}, {}, {}]
        found = client.run_study(design, max_blur=1, min_light_percent=percent, tolerances=tolerances)
        assert 210 <= found.too_dark <= 240 and found.too_blurred == 0, found


with server(), Client() as client:
    check_blurred_lenses_fail(client)
    check_sharp_lenses_pass(client)
    for opening in [24, 14]:
        check_filter(client, opening)
        check_filter(client, opening, **FEW_UNAIMED)
    check_bright_balls_pass(client)
    check_dark_balls_fail(client)
    check_all_the_light(client)
