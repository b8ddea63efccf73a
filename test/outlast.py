#!/usr/bin/env python3
"""Leaves recorders on after the rest of a wide array has stopped, and checks what that costs.

It goes by the processor's time and not the clock's, since other scripts run beside it.
"""
import os
import pathlib
import resource
import shutil
import subprocess
import sys

sys.dont_write_bytecode = True
sys.path.insert(0, str(pathlib.Path(__file__).resolve().parent.parent / "example"))
from recording import write_stream

FRAME_SAMPLES = 10_000


def write_streams(name, antennas, frames):
    paths = [f"{name}{antenna}.bca" for antenna in range(antennas)]
    for antenna, path in enumerate(paths):
        write_stream(path, antenna, 0, FRAME_SAMPLES, [b"\x01\x02" * FRAME_SAMPLES] * frames)
    return paths


def run(options, paths):
    """Returns the seconds that it took, and the visibilities' rows."""
    before = resource.getrusage(resource.RUSAGE_CHILDREN)
    subprocess.run([os.environ["PROGRAM"], *options.split(), "-o", "out", *paths], check=True)
    after = resource.getrusage(resource.RUSAGE_CHILDREN)
    rows = pathlib.Path("out/visibilities.csv").read_text().splitlines()[1:]
    shutil.rmtree("out")
    return after.ru_utime - before.ru_utime, rows


def check(options, antennas, left_on):
    """The run should cost about as much as its two parts, and have their results."""
    array_time, array_rows = run(options, short[:antennas])
    if left_on == 1:
        rest_time, rest_rows = run(f"-i {1 << 37}", [long[0], short[1]])[0], []
    else:
        rest_time, rest_rows = run(options, long[:left_on])

    time, rows = run(options, long[:left_on] + short[left_on:antennas])
    case = f"{options}, with {left_on} of {antennas} left on"
    assert rows == rest_rows + array_rows[len(rest_rows):], case
    parts = array_time + rest_time
    assert time <= 3 * parts + 0.5, f"{case}: {time:.1f} s, against {parts:.1f} s for its parts"


os.environ["STET_CORES"] = "4"
short = write_streams("short", antennas=256, frames=1)
long = write_streams("long", antennas=3, frames=4000)

# The array stops partway through the first scan, or an interval of it, so its rows have to wait.
pathlib.Path("scans.csv").write_text("source,start,end\n3C286,0,30000000\nCas A,39000000,40000000\n")
for left_on in (1, 3):
    for options in ("", "--average 3", "--scans scans.csv", "--scans scans.csv --average 1"):
        check(f"-i 1000 {options}", antennas=256, left_on=left_on)

# With no baseline left, the number of integrations and of intervals mustn't matter either.
for options in ("", "--average 3", "--scans scans.csv"):
    check(f"-i 1 {options}", antennas=4, left_on=1)
