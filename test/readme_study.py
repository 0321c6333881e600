#!/usr/bin/env python3
"""README.md's example runs as shown, and a shorter study is the start of the one there."""
import os
import re
import subprocess
import sys
from pathlib import Path

sys.path.insert(0, os.path.join(os.path.dirname(os.path.abspath(__file__)), "support"))
from client import PORT, Client, server, without_ids
from lenses import SINGLET

SETTINGS = {"seed": 7, "max_blur": 0.003, "tolerances": [{"curvature": 0.001, "tilt": 0.5}]}


def readme_block(language):
    readme = (Path(__file__).resolve().parent.parent / "README.md").read_text(encoding="utf-8")
    return readme.split(f"```{language}\n")[1].split("```")[0]


def check_example():
    program = readme_block("python").replace("9000", str(PORT))
    printed = subprocess.check_output([sys.executable, "-c", program], text=True, timeout=120)
    shown = ".*".join(re.escape(part) for part in readme_block("text").split("…"))
    assert re.fullmatch(shown, printed), printed


def check_shorter_study(client):
    design = client.create(SINGLET)
    whole = client.run_study(design, trials=1000, report_every=500, **SETTINGS)
    assert whole.passed == 917, whole

    # This one ends before its first report is due.
    half = client.run_study(design, trials=500, report_every=1000, **SETTINGS)
    assert [reply["type"] for reply in half.replies] == ["started", "ranking", "finished"], half.replies
    assert half.passed == 453 and half.ranking == whole.ranking, half
    halfway, finished = without_ids([whole.replies[2], half.replies[2]])
    assert halfway == {**finished, "type": "progress"}, (halfway, finished)

    # A finished study is gone, and its number isn't used again.
    assert client.ask("cancel", study=half.number).get("code") == "no_such_study"
    assert client.run_study(design, trials=1, **SETTINGS).number > half.number


with server(), Client() as client:
    check_example()
    check_shorter_study(client)
