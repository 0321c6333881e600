#!/usr/bin/env python3
"""README.md's study gives the counts that it shows, in every run of every build."""
import os
import sys

sys.path.insert(0, os.path.join(os.path.dirname(os.path.abspath(__file__)), "support"))
from client import Client, server
from lenses import SINGLET

SETTINGS = {"seed": 7, "max_blur": 0.003, "tolerances": [{"curvature": 0.001, "tilt": 0.5}]}

with server(), Client() as client:
    found = client.run_study(client.create(SINGLET), **SETTINGS)
    assert found.passed == 917, found
