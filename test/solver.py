#!/usr/bin/env python3
"""Plays the solver, which reads live.json as fast as it can while the built program runs."""
import json
import os
import pathlib
import random
import signal
import subprocess
import sys

sys.dont_write_bytecode = True
sys.path.insert(0, str(pathlib.Path(__file__).resolve().parent.parent / "example"))
from recording import write_stream

ANTENNAS, FRAMES, FRAME_SAMPLES = 12, 100, 1000
FINAL_WEIGHT = (ANTENNAS - 1) * FRAMES * FRAME_SAMPLES
PATHS = [f"{antenna}.bca" for antenna in range(ANTENNAS)]


def start(folder):
    """Integrations of one sample keep the cores competing for the tallies."""
    return subprocess.Popen([os.environ["PROGRAM"], "-i", "1", "--every", "5ms", "-o", folder, *PATHS])


def read_balanced(folder):
    seen = json.loads(pathlib.Path(folder, "live.json").read_text())
    for tally in seen["tallies"]:
        own = [sums for sums in seen["baselines"] if tally["antenna"] in (sums["lower"], sums["upper"])]
        for part in ("real", "imaginary", "weight"):
            assert tally[part] == sum(sums[part] for sums in own), seen
    return seen["state"], seen["tallies"][0]["weight"]


def watch(process, folder):
    """Yields the state and antenna 0's weight at each read."""
    while process.poll() is None:
        if os.path.exists(f"{folder}/live.json"):
            yield read_balanced(folder)


rng = random.Random(1)
for antenna, path in enumerate(PATHS):
    frames = [rng.randbytes(2 * FRAME_SAMPLES) for _ in range(FRAMES)]
    write_stream(path, antenna, 0, FRAME_SAMPLES, frames)

with start("whole") as process:
    weights = [weight for _, weight in watch(process, "whole")]
assert process.returncode == 0
assert weights == sorted(weights)
assert any(0 < weight < FINAL_WEIGHT for weight in weights), "no update came during the run"
assert read_balanced("whole") == ("finished", FINAL_WEIGHT)

with start("stopped") as process:
    next(weight for _, weight in watch(process, "stopped") if weight > 0)
    process.terminate()
assert process.returncode == -signal.SIGTERM
assert read_balanced("stopped")[0] == "failed"
assert os.listdir("stopped") == ["live.json"]
