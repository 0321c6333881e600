#!/usr/bin/env python3
"""Whole studies pass the lenses that should pass, and fail the rest. The numbers are the owner's."""
import os
import sys

sys.path.insert(0, os.path.join(os.path.dirname(os.path.abspath(__file__)), "support"))
from client import DOUBLE_GAUSS, SHOP, Client, server, study

FEW_UNAIMED = {"aim": False, "rays": 256}
MANY_UNAIMED = {"aim": False, "rays": 10_000}


def studied(client, design, **settings):
    """Returns the ranking and the last report."""
    started = client.ask("study", **study(design=design, trials=1000, **settings))
    assert started["type"] == "started", started
    ranking = client.receive()["surfaces"]
    return ranking, next(reply for reply in iter(client.receive, None) if reply["type"] == "finished")


def is_near(found, wanted, percent):
    return abs(found - wanted) <= wanted * percent / 100


def double_gauss_at(client, f_number):
    design = client.create(DOUBLE_GAUSS[:5] + [(0, 12.42813, 20, 1)] + DOUBLE_GAUSS[6:])["design"]
    return client.ask("set_f_number", design=design, f_number=f_number)["design"]


def check_blurred_lenses_fail(client):
    design = double_gauss_at(client, 2.8)
    blur = client.ask("blur", design=design, angles=[14])
    assert is_near(blur["at_best_focus"]["blur"], 0.00929, 0.5) and blur["rays"]["launched"] == 2000, blur

    _, finished = studied(client, design, angles=[14], max_blur=0.009, tolerances=SHOP)
    assert 156 <= finished["passed"] <= 176, finished
    _, finished = studied(client, design, angles=[14], max_blur=0.009, tolerances=[{}])
    assert finished["passed"] == 0, finished

    blur = client.ask("blur", design=design, angles=[14], **FEW_UNAIMED)
    assert blur["arrived_by_angle"] == [89] and round(blur["at_best_focus"]["blur"], 6) == 0.008039, blur


def check_sharp_lenses_pass(client):
    design = double_gauss_at(client, 2.5)
    blur = client.ask("blur", design=design, angles=[14])
    assert is_near(blur["at_best_focus"]["blur"], 0.01527, 0.5), blur
    _, finished = studied(client, design, angles=[14], max_blur=0.016, tolerances=SHOP)
    assert 534 <= finished["passed"] <= 554, finished

    design = client.ask("set_f_number", design=design, f_number=11)["design"]
    settings = dict(angles=[0, 10, 14], max_blur=0.0046, tolerances=SHOP)
    _, finished = studied(client, design, **settings)
    assert 975 <= finished["passed"] <= 985 and finished["too_dark"] == 0, finished
    refusal = client.ask("study", **study(design=design, trials=1000, **settings, **FEW_UNAIMED))
    assert refusal.get("code") == "too_few_rays", refusal


def check_filter(client, opening, **beam):
    design = client.create([(0, 2, opening, 1.5), (0, 3, opening, 1), (0.02, 3, 10, 1.5), (0, 98, 11, 1)])["design"]
    settings = dict(angles=[0, 10], max_blur=0.082, **beam)
    ranking, _ = studied(client, design, tolerances=[{}, {"gap": 0.5}, {"tilt": 0.03}, {"tilt": 0.03}], **settings)
    assert [entry["surface"] for entry in ranking[:2]] == [3, 2], ranking
    back, front, *of_filter = [entry["blur_growth"] for entry in ranking]
    assert is_near(back, 0.00028, 15) and is_near(front, 0.00006, 15) and max(of_filter) < 0.000001, ranking

    _, finished = studied(client, design, tolerances=[{}, {"gap": 0.5}, {}, {}], **settings)
    assert finished["passed"] == 1000, finished


def ball(client, opening):
    return client.create([(0.1, 10, opening, 1.33), (0, 10, 6, 1.33), (-0.1, 10, opening, 1)])["design"]


def check_bright_balls_pass(client):
    for opening in [19.8, 19.6]:
        settings = dict(angles=[0, 55], max_blur=1, tolerances=[{"curvature": 0.002}])
        ranking, finished = studied(client, ball(client, opening), **settings, **MANY_UNAIMED)
        assert finished["passed"] == 1000, finished
        assert not any(entry["ruins_lens"] for entry in ranking), ranking


def check_dark_balls_fail(client):
    settings = dict(angles=[55], max_blur=10, tolerances=[{"curvature": 0.002, "index": 0.1}, {}, {}])
    for beam in [MANY_UNAIMED, {}]:
        _, finished = studied(client, ball(client, 20), **settings, **beam)
        assert 145 <= finished["too_dark"] <= 190, finished


def check_all_the_light(client):
    tolerances = [{"decenter": 0.02} if surface == 5 else {} for surface in range(11)]
    settings = dict(aim=True, rays=2400, max_blur=1, min_light_percent=100, tolerances=tolerances)
    _, finished = studied(client, client.create(DOUBLE_GAUSS)["design"], **settings)
    assert finished["passed"] == 1000, finished

    design = client.create([(0.02, 3, 20, 1.5), (0, 78, 20, 1), (0, 20, 1, 1)])["design"]
    for percent, curvature in [(100, 0.000025), (99, 0.00005)]:
        tolerances = [{"curvature": curvature}, {}, {}]
        _, finished = studied(client, design, max_blur=1, min_light_percent=percent, tolerances=tolerances)
        assert 210 <= finished["too_dark"] <= 240 and finished["too_blurred"] == 0, finished


with server():
    client = Client()
    check_blurred_lenses_fail(client)
    check_sharp_lenses_pass(client)
    for opening in [24, 14]:
        check_filter(client, opening)
        check_filter(client, opening, **FEW_UNAIMED)
    check_bright_balls_pass(client)
    check_dark_balls_fail(client)
    check_all_the_light(client)
    client.close()
