#!/usr/bin/env python3
"""Compares the built program, on real cores, with a plain correlator that uses complex numbers."""
import csv
import os
import pathlib
import random
import struct
import subprocess
import sys

sys.dont_write_bytecode = True
sys.path.insert(0, str(pathlib.Path(__file__).resolve().parent.parent / "example"))
from recording import write_stream


def rows(path):
    with open(path) as file:
        return list(csv.reader(file))[1:]


def check(name, antennas, samples, size):
    rng = random.Random(name)
    voltages, flags, paths = [], [], []
    for antenna in range(antennas):
        offset = rng.choice([0, size, rng.randint(0, size)])
        frame_samples = rng.choice([1, 7, 1000, min(samples, 65535)])
        frames = [rng.randbytes(2 * frame_samples) for _ in range(samples // frame_samples)]
        paths.append(f"{name}{antenna}.bca")
        write_stream(paths[-1], antenna, offset, frame_samples, frames)
        parts = struct.iter_unpack("bb", b"".join(frames))
        voltages.append([None] * offset + [complex(*part) for part in parts])
        start = rng.randrange(samples)
        flags.append((antenna, start, start + rng.randint(1, samples // 20), "pointing"))

    with open(f"{name}.csv", "w") as file:
        csv.writer(file).writerows([("antenna", "start", "end", "reason"), *flags])
    rng.shuffle(paths)
    command = [os.environ["PROGRAM"], "-i", str(size), "-f", f"{name}.csv", "-o", name, *paths]
    subprocess.run(command, check=True)

    pairs = [(lower, upper) for upper in range(antennas) for lower in range(upper)]
    averages, discards = [], []
    tallies, weights = [0j] * antennas, [0] * antennas
    for number, pair in enumerate(pairs):
        integrations = {}
        for time, (x, y) in enumerate(zip(voltages[pair[0]], voltages[pair[1]])):
            if x is not None and y is not None:
                integrations.setdefault(time // size, []).append(x * y.conjugate())

        for antenna, start, end, _ in flags:
            for integration in range(start // size, (end - 1) // size + 1):
                if antenna in pair and integrations.pop(integration, None):
                    discards.append((integration, number))

        total = sum(sum(products) for products in integrations.values())
        weight = sum(len(products) for products in integrations.values())
        mean = [total.real / weight, total.imag / weight] if weight else [None, None]
        averages.append([number, *pair, *mean, weight, len(integrations)])
        for antenna in pair:
            tallies[antenna] += total
            weights[antenna] += weight

    def numbers(file):
        return [[float(cell) if cell else None for cell in row] for row in rows(f"{name}/{file}")]

    assert discards and any(weights), name
    assert numbers("visibilities.csv") == averages, name
    assert numbers("tallies.csv") == [
        [antenna, tally.real, tally.imag, weights[antenna]] for antenna, tally in enumerate(tallies)
    ], name
    assert [(int(row[0]), int(row[3])) for row in rows(f"{name}/discards.csv")] == sorted(discards)


check("contended", antennas=6, samples=20_000, size=1)
check("wide", antennas=40, samples=2_000, size=100)
check("longer_than_a_window", antennas=3, samples=1_200_000, size=300_001)
