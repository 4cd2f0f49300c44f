#!/usr/bin/env python3
"""Gives the built program a 16-day run, and then a few hours on a global quarter-degree grid."""
import os
import subprocess
import sys
from pathlib import Path

sys.dont_write_bytecode = True
sys.path.insert(0, str(Path(__file__).resolve().parent.parent / "demo"))
import model

COMMAND = [os.environ["PROGRAM"], *"publish --inbox in --store store -f wind --keep 1".split()]

for lead in range(1, 385):
    model.deliver("in", "2025010700", lead)
subprocess.run(COMMAND, check=True)

for lead in range(1, 5):
    model.deliver("in", "2025010706", lead, rows=721, columns=1440)
subprocess.run(COMMAND, check=True)

rain = [(hour / "rain.npy").read_bytes() for hour in sorted(Path("store/current").iterdir())]
new = [model.npy(model.rain("2025010706", lead), rows=721, columns=1440) for lead in range(1, 5)]
tail = [model.npy(model.rain("2025010700", lead)) for lead in range(11, 385)]
assert rain == new + tail
assert len(list(Path("store/runs").glob("*/*"))) == 378
