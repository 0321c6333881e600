#!/usr/bin/env python3
"""README.md's study gives the counts that it shows, in every run of every build."""
import os
import sys

sys.path.insert(0, os.path.join(os.path.dirname(os.path.abspath(__file__)), "support"))
from client import Client, server, without_ids
from lenses import SINGLET

SETTINGS = {"seed": 7, "max_blur": 0.003, "tolerances": [{"curvature": 0.001, "tilt": 0.5}]}

with server(), Client() as client:
    design = client.create(SINGLET)
    whole = client.run_study(design, trials=1000, report_every=500, **SETTINGS)
    assert whole.passed == 917, whole

    # A shorter study is the start of a longer one. This one ends before its first report is due.
    half = client.run_study(design, trials=500, report_every=1000, **SETTINGS)
    assert [reply["type"] for reply in half.replies] == ["started", "ranking", "finished"], half.replies
    assert half.passed == 453 and half.ranking == whole.ranking, half
    halfway, finished = without_ids([whole.replies[2], half.replies[2]])
    assert halfway == {**finished, "type": "progress"}, (halfway, finished)

    # A finished study is gone, and its number isn't used again.
    assert client.ask("cancel", study=half.number).get("code") == "no_such_study"
    assert client.run_study(design, trials=1, **SETTINGS).number > half.number
