#!/usr/bin/env python3
"""Plays the solver, which reads live.json as fast as it can while the built program runs.

Whatever it sees has to balance, and has to be made of whole integrations that are on scan
and have no flag.
"""
import itertools
import json
import operator
import os
import pathlib
import random
import signal
import struct
import subprocess
import sys

sys.dont_write_bytecode = True
sys.path.insert(0, str(pathlib.Path(__file__).resolve().parent.parent / "example"))
from live_checks import PARTS, check_balance
from recording import write_stream

FRAME_SAMPLES = 1000


def running_products(first, second):
    return itertools.accumulate(map(operator.mul, first, second), initial=0)


class Night:
    """A recording with late starts and flags, and what each antenna may add at each moment."""

    def __init__(self, name, antennas, frames, size, flags, scans=()):
        self.name, self.size, self.scans = name, size, scans
        self.paths = [f"{name}{antenna}.bca" for antenna in range(antennas)]
        rng = random.Random(name)
        end = (frames * FRAME_SAMPLES // size + 2) * size
        self.voltages, self.weights = [], []
        for antenna, path in enumerate(self.paths):
            offset = rng.randint(0, size)
            samples = [rng.randbytes(2 * FRAME_SAMPLES) for _ in range(frames)]
            write_stream(path, antenna, offset, FRAME_SAMPLES, samples)
            taken = [complex(*parts) for parts in struct.iter_unpack("bb", b"".join(samples))]
            after = end - offset - len(taken)
            self.voltages.append([0j] * offset + taken + [0j] * after)
            self.weights.append([0] * offset + [1] * len(taken) + [0] * after)

        rows = ["antenna,start,end,reason"]
        for antenna, start, stop in flags:
            rows.append(f"{antenna},{start},{stop},interference")
            for time in range(start // size * size, ((stop - 1) // size + 1) * size):
                self.voltages[antenna][time], self.weights[antenna][time] = 0j, 0
        pathlib.Path(f"{name}.csv").write_text("\n".join(rows))

        if scans:
            rows = ["source,start,end", *(f"at {start},{start},{stop}" for start, stop in scans)]
            pathlib.Path(f"{name}-scans.csv").write_text("\n".join(rows))
            wanted = {time for scan in scans for time in range(*self.whole_part(scan))}
            for time in set(range(end)) - wanted:
                for antenna in range(antennas):
                    self.voltages[antenna][time], self.weights[antenna][time] = 0j, 0

    def whole_part(self, scan):
        start, stop = scan
        return start + -start % self.size, stop - stop % self.size

    def start(self, folder):
        options = ["-i", str(self.size), "-f", f"{self.name}.csv", "--every", "5ms", "-o", folder]
        if self.scans:
            options += ["--scans", f"{self.name}-scans.csv"]
        return subprocess.Popen([os.environ["PROGRAM"], *options, *self.paths])

    def stages(self, lower, upper):
        """The baseline's sum and weight at the start, and after each integration."""
        conjugates = map(complex.conjugate, self.voltages[upper])
        totals = running_products(self.voltages[lower], conjugates)
        weights = running_products(self.weights[lower], self.weights[upper])
        return list(itertools.islice(zip(totals, weights), 0, None, self.size))

    def check(self, reads):
        pairs = [(lower, upper) for upper in range(len(self.paths)) for lower in range(upper)]
        for number, pair in enumerate(pairs):
            stages = self.stages(*pair)
            allowed = set(stages)
            for seen in reads:
                sums = seen["baselines"][number]
                assert (sums["baseline"], sums["lower"], sums["upper"]) == (number, *pair), sums
                stage = (complex(sums["real"], sums["imaginary"]), sums["weight"])
                assert stage in allowed, sums
                assert seen["state"] != "finished" or stage == stages[-1], sums

                # The baseline has come some way through the night, and each scan has its share.
                reached = stages.index(stage)
                for scan in seen.get("scans", []):
                    span = self.whole_part(self.scans[scan["scan"]])
                    first, last = (stages[min(time // self.size, reached)] for time in span)
                    own = scan["baselines"][number]
                    assert complex(own["real"], own["imaginary"]) == last[0] - first[0], own
                    assert own["weight"] == last[1] - first[1], own


def read_balanced(folder):
    seen = json.loads(pathlib.Path(folder, "live.json").read_text())
    check_balance(seen)
    if "scans" in seen:
        for scan in seen["scans"]:
            check_balance(scan)
            assert any(sums["weight"] for sums in scan["baselines"]), scan
        for number, sums in enumerate(seen["baselines"]):
            for part in PARTS:
                assert sums[part] == sum(scan["baselines"][number][part] for scan in seen["scans"])
    return seen


def weight(seen):
    return seen["tallies"][0]["weight"]


def watch(process, folder):
    """Yields each version of the file, and then the one that the run left."""
    last = None
    while process.poll() is None:
        if os.path.exists(f"{folder}/live.json") and (seen := read_balanced(folder)) != last:
            yield seen
            last = seen
    yield read_balanced(folder)


# Integrations of one sample keep the cores competing for the tallies.
flags = [(start % 12, start, start + 300) for start in range(0, 99_000, 211)]
busy = Night("busy", antennas=12, frames=100, size=1, flags=flags)
with busy.start("whole") as process:
    whole = list(watch(process, "whole"))
assert process.returncode == 0
assert whole[-1]["state"] == "finished"
weights = [weight(seen) for seen in whole]
assert weights == sorted(weights)
assert any(0 < each < weights[-1] for each in weights), "no update came during the run"

with busy.start("stopped") as process:
    next(seen for seen in watch(process, "stopped") if weight(seen) > 0)
    process.terminate()
assert process.returncode == -signal.SIGTERM
stopped = read_balanced("stopped")
assert stopped["state"] == "failed"
assert os.listdir("stopped") == ["live.json"]
busy.check([*whole, stopped])

# A window has several of these scans, so the cores are often in different ones.
scans = [(start, start + 4_000) for start in range(1, 120_000, 4_999)]
scanned = Night("scanned", antennas=12, frames=100, size=2, flags=flags, scans=scans)
with scanned.start("by_scan") as process:
    by_scan = list(watch(process, "by_scan"))
assert process.returncode == 0
assert [(scan["scan"], scan["source"]) for scan in by_scan[-1]["scans"]] == [
    (number, f"at {start}") for number, (start, _) in enumerate(scans) if start < 100_000
]
assert any(0 < weight(seen) < weight(by_scan[-1]) for seen in by_scan), "no update came in time"
scanned.check(by_scan)

# These integrations are longer than a window. A damaged frame stops the run in the fourth one, so
# what's left is what a solver would have seen then. The flags are on the last sample of the second.
size = 300_001
flags = [(antenna, 2 * size - 1, 2 * size) for antenna in (0, 3)]
long = Night("long", antennas=4, frames=1300, size=size, flags=flags)
with open(long.paths[1], "r+b") as file:
    frame = (1_150_000 - long.weights[1].index(1)) // FRAME_SAMPLES
    file.seek(20 + (14 + 2 * FRAME_SAMPLES) * frame)
    file.write(b"\xff")
with long.start("damaged") as process:
    damaged = list(watch(process, "damaged"))
assert process.returncode == 1
assert damaged[-1]["state"] == "failed"
assert weight(damaged[-1]) > 0
long.check(damaged)
