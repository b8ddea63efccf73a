#!/usr/bin/env python3
"""Runs a long recording, a wide array and millions of rows, and checks their sums and memory."""
import os
import pathlib
import resource
import subprocess
import sys

sys.dont_write_bytecode = True
sys.path.insert(0, str(pathlib.Path(__file__).resolve().parent.parent / "example"))
from recording import write_stream

FRAME_SAMPLES = 4096


def check(name, antennas, frames, size, max_megabytes, options=()):
    """Every part of every sample is -128, which makes the largest product, 32,768."""
    paths = [f"{name}{antenna}.bca" for antenna in range(antennas)]
    for antenna, path in enumerate(paths):
        write_stream(path, antenna, 0, FRAME_SAMPLES, [b"\x80\x80" * FRAME_SAMPLES] * frames)
    subprocess.run([os.environ["PROGRAM"], "-i", str(size), *options, "-o", name, *paths], check=True)
    for path in paths:
        os.remove(path)

    weight = (antennas - 1) * frames * FRAME_SAMPLES
    assert pathlib.Path(f"{name}/tallies.csv").read_text().splitlines()[1:] == [
        f"{antenna},{32768 * weight},0,{weight}" for antenna in range(antennas)
    ], name
    megabytes = resource.getrusage(resource.RUSAGE_CHILDREN).ru_maxrss // 1024
    assert megabytes <= max_megabytes, f"{name} took {megabytes} MB"


os.environ["STET_CORES"] = "4"
check("long", antennas=3, frames=10_000, size=1 << 37, max_megabytes=60)

# The longest delay that there can be, on every antenna, loses no sample and takes no time.
delays = [f"{antenna},{1 << 37}\n" for antenna in range(3)]
pathlib.Path("delays.csv").write_text("antenna,delay\n" + "".join(delays))
options = ["--delays", "delays.csv"]
check("delayed", antennas=3, frames=1000, size=1 << 37, max_megabytes=60, options=options)

# Most of these scans lie beyond the recording. Each integration has its own row on each baseline.
scans = [f"target,{start},{start + 100_000}\n" for start in range(0, 2_000_000_000, 100_000)]
pathlib.Path("scans.csv").write_text("source,start,end\n" + "".join(scans))
options = ["--scans", "scans.csv", "--average", "1"]
check("rows", antennas=12, frames=50, size=4, max_megabytes=60, options=options)
with open("rows/intervals.csv") as file:
    assert sum(row.endswith(",32768,0,4,1,0\n") for row in file) == 66 * 50 * FRAME_SAMPLES // 4
os.remove("rows/intervals.csv")

check("wide", antennas=200, frames=8, size=64, max_megabytes=150)
