#!/usr/bin/env python3
"""With 10,000 uses of 50 territories, 64 MB is enough to judge an exclusive, and 32 MB drops no one.

Recording them takes over a minute, so the gate doesn't run it. After `stet build`, from the
project's top:

    PROGRAM=tmp/main PORT=7400 slow/crowded_picture.py
"""
import pathlib
import sys
import tempfile

sys.path.insert(0, str(pathlib.Path(__file__).parent.parent / "test"))
from crowded import run

with tempfile.TemporaryDirectory() as data:
    run(data, customers=10, enough_mb=64, too_little_mb=32)
