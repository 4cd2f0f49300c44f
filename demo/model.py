"""A stand-in for the weather model, which needs no NumPy.

    python3 demo/model.py INBOX RUN LEAD...
"""
import struct
import sys
from pathlib import Path


def npy(value, rows=2, columns=3):
    """A .npy file that has the same value at every point."""
    header = f"{{'descr': '<f4', 'fortran_order': False, 'shape': ({rows}, {columns}), }}"
    start = b"\x93NUMPY\x01\x00" + struct.pack("<H", 118) + header.ljust(117).encode() + b"\n"
    return start + struct.pack("<f", value) * (rows * columns)


def values(run, lead):
    """Each run has its own rate of rain, so that mixing two of them shows."""
    start = int(run[-2:])
    return {"wind": 1000 * start + lead, "rain_total": (start + 1) * lead}


def deliver(inbox, run, lead, **shape):
    folder = Path(inbox, run, f"{lead:03}")
    folder.mkdir(parents=True, exist_ok=True)
    for field, value in values(run, lead).items():
        draft = folder / f".{field}"
        draft.write_bytes(npy(value, **shape))
        draft.rename(folder / f"{field}.npy")


if __name__ == "__main__":
    for lead in sys.argv[3:]:
        deliver(sys.argv[1], sys.argv[2], int(lead))
