#!/usr/bin/env python3
"""Runs a long recording and a wide array, and checks the sums and the memory that they take."""
import os
import pathlib
import resource
import subprocess
import sys

sys.dont_write_bytecode = True
sys.path.insert(0, str(pathlib.Path(__file__).resolve().parent.parent / "example"))
from recording import write_stream

FRAME_SAMPLES = 4096


def check(name, antennas, frames, size, max_megabytes):
    """Every part of every sample is -128, which makes the largest product, 32,768."""
    paths = [f"{name}{antenna}.bca" for antenna in range(antennas)]
    for antenna, path in enumerate(paths):
        write_stream(path, antenna, 0, FRAME_SAMPLES, [b"\x80\x80" * FRAME_SAMPLES] * frames)
    subprocess.run([os.environ["PROGRAM"], "-i", str(size), "-o", name, *paths], check=True)
    for path in paths:
        os.remove(path)

    weight = (antennas - 1) * frames * FRAME_SAMPLES
    assert pathlib.Path(f"{name}/tallies.csv").read_text().splitlines()[1:] == [
        f"{antenna},{32768 * weight},0,{weight}" for antenna in range(antennas)
    ], name
    megabytes = resource.getrusage(resource.RUSAGE_CHILDREN).ru_maxrss // 1024
    assert megabytes <= max_megabytes, f"{name} took {megabytes} MB"


os.environ["STET_CORES"] = "4"
check("long", antennas=3, frames=10_000, size=1 << 37, max_megabytes=60)
check("wide", antennas=200, frames=8, size=64, max_megabytes=150)
