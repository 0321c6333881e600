#!/usr/bin/env python3
"""A lens whose f-number was set answers as one that was typed in, and the largest is set quickly."""
import os
import sys
import time

sys.path.insert(0, os.path.join(os.path.dirname(os.path.abspath(__file__)), "support"))
from client import Client, server, without_ids
from lenses import SHOP, double_gauss, lens


def answers(client, design):
    """Returns every reply to a focus, a blur and a study."""
    beam = dict(design=design, angles=[0, 10, 14], aim=True, rays=256)
    replies = [client.ask("focus", design=design), client.ask("blur", **beam)]
    return without_ids(replies + client.run_study(max_blur=0.0046, tolerances=SHOP, **beam).replies)


def check_as_if_typed(client):
    reply = client.ask("set_f_number", design=client.create(double_gauss(20)), f_number=11)
    assert reply["stop"] == 5 and round(reply["opening"], 5) == 5.426, reply

    replies = answers(client, reply["design"])
    focus, blur, *_, finished = replies
    assert abs(focus["f_number"] - 11) <= 11e-9, focus
    assert [round(light, 1) for light in blur["light_by_angle"]] == [64.3, 62.7, 61.0], blur
    assert (finished["passed"], finished["too_blurred"]) == (979, 21), finished
    assert replies == answers(client, client.create(double_gauss(reply["opening"])))


def check_largest(client):
    """This design bends rays as hard as any can. Both ends of its range have to be found."""
    rows = [(2, 10_000, 1, 1) if i % 2 else (-2, 10_000, 1, 5) for i in range(63)]
    design = client.create(lens(*rows, (0, 0, 0.001, 1)))
    start = time.monotonic()
    for turn in range(1000):
        refusal = client.ask("set_f_number", design=design, f_number=1e308 if turn % 2 else 1e-308)
        assert refusal["code"] == "out_of_reach", refusal
        nearest = float(refusal["message"].split()[-1])
        reply = client.ask("set_f_number", design=design, f_number=nearest)
        assert client.ask("release", design=design)["type"] == "released"
        design = reply["design"]
        focus = client.ask("focus", design=design)
        assert focus["stop"] == reply["stop"] == 63 and abs(focus["f_number"] / nearest - 1) <= 1e-9, focus
    assert time.monotonic() - start < 30, "setting an f-number isn't a quick call"


with server(), Client() as client:
    check_as_if_typed(client)
    check_largest(client)
