#!/usr/bin/env python3
"""Unaimed blurs are pinned, so that any change in where the wide beam puts its rays is noticed."""
import os
import sys

sys.path.insert(0, os.path.join(os.path.dirname(os.path.abspath(__file__)), "support"))
from client import Client, server
from lenses import FISHEYE, double_gauss


def check_fisheye(client):
    reply = client.ask("blur", design=client.create(FISHEYE), aim=False, rays=10_000, angles=[0, 40, 80])
    assert reply["arrived_by_angle"] == [4, 6, 8], reply
    assert reply["at_sensor"]["blur"] == 1.0016535143303509, reply
    assert reply["at_best_focus"]["blur"] == 0.06921722766223458, reply


def check_double_gauss(client):
    design = client.ask("set_f_number", design=client.create(double_gauss(20)), f_number=2.8)["design"]
    reply = client.ask("blur", design=design, aim=False, rays=256, angles=[14])
    assert reply["arrived_by_angle"] == [89] and round(reply["at_best_focus"]["blur"], 6) == 0.008039, reply


with server(), Client() as client:
    check_fisheye(client)
    check_double_gauss(client)
