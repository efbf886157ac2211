#!/usr/bin/env python3
"""With 100,000 uses, on a few pictures or many, a page of notices takes under two seconds.

Recording them all on one picture would take hours, since each pick reads the picture's other uses.
This takes some minutes, so the gate doesn't run it. After `stet build`, from the project's top:

    PROGRAM=tmp/main PORT=7400 slow/many_notices.py
"""
import pathlib
import sys
import tempfile

sys.path.insert(0, str(pathlib.Path(__file__).parent.parent / "test"))
from harness import running_server
from notices import list_many_uses

for pictures in [100, 100_000]:
    with tempfile.TemporaryDirectory() as data, running_server(data):
        slowest = list_many_uses(100_000, pictures)
    assert slowest < 2, slowest
