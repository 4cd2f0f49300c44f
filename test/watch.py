#!/usr/bin/env python3
"""Runs the built program's watch command beside a model and several readers, and keeps killing it."""
import fcntl
import os
import random
import struct
import subprocess
import sys
import threading
import time
from concurrent.futures import ThreadPoolExecutor
from pathlib import Path

sys.dont_write_bytecode = True
sys.path.insert(0, str(Path(__file__).resolve().parent.parent / "demo"))
import model

COMMAND = [os.environ["PROGRAM"], *"watch --inbox in --store store -f wind --keep 1".split()]
COMMAND += sys.argv[1:]
finished = threading.Event()


def wait_for(condition, seconds):
    deadline = time.monotonic() + seconds
    while not condition():
        assert time.monotonic() < deadline, "the view didn't advance"
        time.sleep(0.02)


def first_value_in(file):
    return struct.unpack_from("<f", file.read_bytes(), 128)[0]


def read_view():
    """Holds the current view while it checks each hour. Returns the run for each time of day."""
    while True:
        view = Path("store", os.readlink("store/current"))
        try:
            handle = os.open(view, os.O_RDONLY)
        except FileNotFoundError:
            assert Path("store", os.readlink("store/current")) != view, "current leads nowhere"
            continue
        fcntl.flock(handle, fcntl.LOCK_SH)
        if view.exists():
            break
        os.close(handle)  # It expired before the lock was taken.

    runs = check_hours(view)
    os.close(handle)
    return runs


def check_hours(view):
    runs = {}
    for hour in sorted(view.iterdir()):
        run, lead = divmod(int(first_value_in(hour / "wind.npy")), 1000)
        assert run + lead == int(hour.name[-2:])
        name = f"20250107{run:02}"
        for field, values in (model.values(name, lead) | {"rain": model.rain(name, lead)}).items():
            assert (hour / f"{field}.npy").read_bytes() == model.npy(values), f"{hour}: {field}"
        runs[run + lead] = run
        time.sleep(0.01)  # A slow reader is still here when the view is replaced.
    assert len(runs) == max(runs) - min(runs) + 1, f"a gap in {runs}"
    return runs


def keep_reading():
    seen = {}
    while not finished.is_set():
        for at, run in read_view().items():
            assert run >= seen.get(at, run), f"{at}:00 went back to run {run}"
            seen[at] = run


def keep_summing():
    """Every view has this period, so each sum has to be that of the stretches that it prints."""
    options = "rain --store store --from 2025010706 --to 2025010720 --out sum.npy".split()
    while not finished.wait(0.01):
        printed = subprocess.check_output([os.environ["PROGRAM"], *options], text=True)
        hours = []
        for first, _, last, _, _, run in map(str.split, printed.splitlines()[1:]):
            hours += [(at, run) for at in range(int(first[-2:]), int(last[-2:]) + 1)]
        assert [at for at, _ in hours] == list(range(7, 21))
        rain = [model.rain(run, at - int(run[-2:])) for at, run in hours]
        assert Path("sum.npy").read_bytes() == model.npy([sum(amounts) for amounts in zip(*rain)])


for lead in range(1, 21):
    model.deliver("in", "2025010700", lead)

publisher = subprocess.Popen(COMMAND)
try:
    wait_for(Path("store/current").exists, 60)

    # One reader holds the first view through every kill.
    first_view = Path("store/current").resolve()
    hold = os.open(first_view, os.O_RDONLY)
    fcntl.flock(hold, fcntl.LOCK_SH)

    pool = ThreadPoolExecutor(4)
    readers = [pool.submit(keep_reading) for _ in range(3)] + [pool.submit(keep_summing)]

    chance = random.Random(1)
    hours = [(run, lead) for run in (2, 4, 6) for lead in range(1, 21 - 2 * run)]
    for run, lead in sorted(hours, key=lambda hour: 3 * hour[0] + hour[1] + chance.uniform(0, 4)):
        model.deliver("in", f"20250107{run:02}", lead)
        time.sleep(chance.uniform(0, 0.2))
        for _ in range(chance.randrange(4)):
            assert publisher.poll() is None, "the publisher stopped by itself"
            publisher.kill()
            publisher.wait()
            publisher = subprocess.Popen(COMMAND)
            time.sleep(chance.uniform(0, 0.02))

    expected = {at: 6 for at in range(7, 15)} | {15: 4, 16: 4, 17: 2, 18: 2, 19: 0, 20: 0}
    wait_for(lambda: read_view() == expected, 60)
    assert check_hours(first_view) == {at: 0 for at in range(1, 21)}
    os.close(hold)

    # A file that has its full size, but not yet its values, waits until it's closed.
    folder = Path("in/2025010706/009")
    folder.mkdir()
    late = model.values("2025010706", 9)
    with open(folder / "wind.npy", "wb", buffering=0) as wind:
        wind.write(model.npy([0] * model.PERIOD))
        (folder / "rain_total.npy").write_bytes(model.npy(late["rain_total"]))
        time.sleep(0.5)
        assert read_view() == expected
        wind.seek(0)
        wind.write(model.npy(late["wind"]))
    wait_for(lambda: read_view() == expected | {15: 6}, 60)
    wait_for(lambda: not first_view.exists(), 60)

    folders = [f"in/20250107{run:02}/{at - run:03}" for at, run in read_view().items()]
    left = [] if "--clear" in COMMAND else ["rain_total.npy", "wind.npy"]
    wait_for(lambda: all(sorted(os.listdir(folder)) == left for folder in folders), 60)
finally:
    finished.set()
    publisher.kill()
    publisher.wait()

for reader in readers:
    reader.result()
