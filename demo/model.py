"""A stand-in for the weather model, which needs no NumPy.

    python3 demo/model.py INBOX RUN LEAD...
"""
import struct
import sys
from pathlib import Path


# A field repeats after this many points. It's prime, so that it doesn't line up with a grid's rows.
PERIOD = 7


def npy(field, rows=2, columns=3):
    """A .npy file that's filled with the field's values, over and over."""
    header = f"{{'descr': '<f4', 'fortran_order': False, 'shape': ({rows}, {columns}), }}"
    start = b"\x93NUMPY\x01\x00" + struct.pack("<H", 118) + header.ljust(117).encode() + b"\n"
    points = rows * columns
    return start + (struct.pack(f"<{PERIOD}f", *field) * (points // PERIOD + 1))[: 4 * points]


def rain(run, lead):
    """It differs with the run, the hour and the point, so that any mix-up shows."""
    return [1000 * int(run[-2:]) + 10 * lead + point for point in range(PERIOD)]


def values(run, lead):
    so_far = [rain(run, each) for each in range(1, lead + 1)]
    return {
        "wind": [100_000 * point + 1000 * int(run[-2:]) + lead for point in range(PERIOD)],
        "rain_total": [sum(amounts) for amounts in zip(*so_far)],
    }


def deliver(inbox, run, lead, **shape):
    folder = Path(inbox, run, f"{lead:03}")
    folder.mkdir(parents=True, exist_ok=True)
    for field, value in values(run, lead).items():
        draft = folder / f".{field}"
        draft.write_bytes(npy(value, **shape))
        draft.rename(folder / f"{field}.npy")


if __name__ == "__main__":
    for lead in sys.argv[3:]:
        deliver(sys.argv[1], sys.argv[2], int(lead))
