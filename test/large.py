#!/usr/bin/env python3
"""Gives the built program a 16-day run, a global quarter-degree grid, and a 31-day past."""
import os
import subprocess
import sys
from datetime import datetime, timedelta
from pathlib import Path

sys.dont_write_bytecode = True
sys.path.insert(0, str(Path(__file__).resolve().parent.parent / "demo"))
import model

PUBLISH = "publish --inbox in --store store -f wind --keep 1"


def program(command):
    subprocess.run([os.environ["PROGRAM"], *command.split()], check=True)


for lead in range(1, 385):
    model.deliver("in", "2025010700", lead)
program(PUBLISH)

for lead in range(1, 5):
    model.deliver("in", "2025010706", lead, rows=721, columns=1440)
program(PUBLISH)

rain = [(hour / "rain.npy").read_bytes() for hour in sorted(Path("store/current").iterdir())]
new = [model.npy(model.rain("2025010706", lead), rows=721, columns=1440) for lead in range(1, 5)]
tail = [model.npy(model.rain("2025010700", lead)) for lead in range(11, 385)]
assert rain == new + tail
assert len(list(Path("store/runs").glob("*/*"))) == 378

# Clearing leaves only the older run's first ten hours, which aren't in the view.
program(f"{PUBLISH} --clear")
left = {str(file.parent) for file in Path("in").glob("*/*/*")}
assert left == {f"in/2025010700/{lead:03}" for lead in range(1, 11)}

# A new store takes the longest past from six-hourly runs, and all of it is summed.
starts = [datetime(2025, 1, 7) - timedelta(hours=back) for back in range(750, -1, -6)]
runs = [f"{start:%Y%m%d%H}" for start in starts]
for run in runs:
    for lead in range(1, 9):
        model.deliver("month", run, lead)
program("publish --inbox month --store past -f wind --past 744")
program(f"rain --store past --from {runs[1]} --to {runs[-1]} --out sum.npy")
hours = [model.rain(run, lead) for run in runs[1:-1] for lead in range(1, 7)]
assert Path("sum.npy").read_bytes() == model.npy([sum(amounts) for amounts in zip(*hours)])
assert len(list(Path("past/runs").glob("*/*"))) == 744 + 8
