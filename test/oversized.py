#!/usr/bin/env python3
"""Gives the built program files of over 1 GiB, which are holes and so take no room."""
import json
import os
import resource
import shutil
import subprocess
import sys
import time
from pathlib import Path

sys.dont_write_bytecode = True
sys.path.insert(0, str(Path(__file__).resolve().parent.parent / "demo"))
import model

OPTIONS = "--inbox in --store store -f wind"
TERABYTE = 10**12
REFUSAL = "forecast: 2025010706/001/wind.npy is over the limit of 1 GiB\n"
HOUR = Path("store/runs/2025010700/001")


def run(command):
    done = subprocess.run([os.environ["PROGRAM"], *command.split()], capture_output=True, text=True)
    return done.returncode, done.stdout, done.stderr


def check(command, code=0, out="", err=""):
    outcome = run(command)
    assert outcome == (code, out, err), f"{command}: {outcome}"


def deliver_oversized():
    model.deliver("draft", "2025010706", 1)
    os.truncate("draft/2025010706/001/wind.npy", TERABYTE)
    os.rename("draft/2025010706", "in/2025010706")


for lead in (1, 2):
    model.deliver("in", "2025010700", lead)
deliver_oversized()
view = "view 1\n  2025010701 to 2025010702 from run 2025010700\n"
check(f"publish {OPTIONS}", 1, f"published {view}", REFUSAL)

shutil.rmtree("in/2025010706")
os.truncate(HOUR / "wind.npy", TERABYTE)
restored = "restored runs/2025010700/001\n"
check(f"publish {OPTIONS}", out=restored)

with open("log", "w") as log:
    command = [os.environ["PROGRAM"], "watch", *OPTIONS.split()]
    watcher = subprocess.Popen(command, stdout=log, stderr=log)


def wait_for(line):
    deadline = time.monotonic() + 60
    while line not in Path("log").read_text():
        assert watcher.poll() is None and time.monotonic() < deadline, f"watch never said: {line}"
        time.sleep(0.02)


try:
    deliver_oversized()
    wait_for(REFUSAL)
    os.truncate(HOUR / "wind.npy", TERABYTE)
    shutil.rmtree("in/2025010706")
    wait_for(restored)
    assert watcher.poll() is None
finally:
    watcher.kill()
    watcher.wait()

# Each file that the program reads is made one byte too long, in turn.
JUST_OVER = 2**30 + 1
RAIN = "rain --store store --from 2025010700 --to 2025010702 --out sum.npy"
for file in sorted(HOUR.iterdir()):
    contents = file.read_bytes()
    os.truncate(file, JUST_OVER)
    check("status --store store", 1, view, "forecast: runs/2025010700/001 is damaged\n")
    check(RAIN, 1, err="forecast: the hour for 2025010701 is damaged\n")
    check(f"publish {OPTIONS}", out=restored)
    assert file.read_bytes() == contents

os.truncate("store/published.json", JUST_OVER)
check("status --store store", out=view)
check(RAIN, out=f"rain from {view}")
check(f"publish {OPTIONS}")
assert os.path.getsize("store/published.json") < 1000

# It's damaged even if the manifest gives that size.
manifest = json.loads((HOUR / "manifest.json").read_text())
manifest["files"]["wind.npy"] = JUST_OVER
(HOUR / "manifest.json").write_text(json.dumps(manifest))
os.truncate(HOUR / "wind.npy", JUST_OVER)
check(f"publish {OPTIONS}", out=restored)

# Like any bad file, it isn't cleared, and it holds up an hour that it's compared for.
os.truncate("in/2025010700/002/rain_total.npy", JUST_OVER)
check(f"publish {OPTIONS} --clear", out="files cleared: 3\n")
model.deliver("in", "2025010700", 3)
refusal = "forecast: 2025010700/002/rain_total.npy is over the limit of 1 GiB\n"
check(f"publish {OPTIONS}", 1, err=refusal)

peak_kb = resource.getrusage(resource.RUSAGE_CHILDREN).ru_maxrss
assert peak_kb < 100_000, f"a command took {peak_kb} KB"
