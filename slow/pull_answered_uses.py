#!/usr/bin/env python3
"""test/answered_uses.py, with each use answered while the picture has its large embargoes.

This takes some minutes, so the gate doesn't run it. After `stet build`, from the project's top:

    PROGRAM=$PWD/tmp/main PORT=7400 slow/pull_answered_uses.py
"""
import os
import pathlib
import sys
import tempfile

sys.path.insert(0, str(pathlib.Path(__file__).resolve().parent.parent / "test"))
from answered_uses import embargo_then_answer, run

with tempfile.TemporaryDirectory() as folder:
    os.chdir(folder)
    run(embargo_then_answer)
