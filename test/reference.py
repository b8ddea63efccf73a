#!/usr/bin/env python3
"""Compares the built program, on real cores, with a plain correlator that uses complex numbers."""
import csv
import os
import pathlib
import random
import struct
import subprocess
import sys

sys.dont_write_bytecode = True
sys.path.insert(0, str(pathlib.Path(__file__).resolve().parent.parent / "example"))
from recording import write_stream


def rows(path):
    with open(path) as file:
        return list(csv.reader(file))[1:]


def write_scans(path, rng, samples, size):
    """Returns the scans in order of time. Some touch, and the last lies beyond the recording."""
    scans, end = [], 0
    while not scans or scans[-1][1] < samples + size:
        start = end + rng.choice([0, rng.randint(1, 2 * size)])
        end = start + 2 * size + rng.randrange(samples // 5)
        scans.append((rng.choice(["3C286", "Cas A, north", '30" off']), start, end))
    with open(path, "w") as file:
        csv.writer(file).writerows([("source", "start", "end"), *rng.sample(scans, len(scans))])
    return scans


def cut(scans, size, average):
    """Maps each integration that's in a scan to its scan, source, and interval's start and end."""
    intervals = {}
    for number, (source, start, end) in enumerate(scans):
        whole = [k for k in range(end // size + 1) if start <= k * size and (k + 1) * size <= end]
        for at in range(0, len(whole), average or len(whole)):
            group = whole[at:at + (average or len(whole))]
            for k in group:
                intervals[k] = (number, source, group[0] * size, (group[-1] + 1) * size)
    return intervals


def average_cells(integrations):
    total, weight = sum(map(sum, integrations)), sum(map(len, integrations))
    mean = [total.real / weight, total.imag / weight] if weight else [None, None]
    return [*mean, weight, len(integrations)]


def numbers(cells):
    return [float(cell) if cell else None for cell in cells]


def check(name, antennas, samples, size, has_scans=False, average=None, has_delays=False):
    rng = random.Random(name)
    voltages, flags, delays, paths = [], [], [], []
    for antenna in range(antennas):
        offset = rng.choice([0, size, rng.randint(0, size)])
        frame_samples = rng.choice([1, 7, 1000, min(samples, 65535)])
        frames = [rng.randbytes(2 * frame_samples) for _ in range(samples // frame_samples)]
        paths.append(f"{name}{antenna}.bca")
        write_stream(paths[-1], antenna, offset, frame_samples, frames)
        parts = struct.iter_unpack("bb", b"".join(frames))
        delay = rng.choice([size - offset, rng.randint(0, size - offset)]) if has_delays else 0
        if delay:
            delays.append((antenna, delay))
        voltages.append([None] * (offset + delay) + [complex(*part) for part in parts])
        start = rng.randrange(samples)
        flags.append((antenna, start, start + rng.randint(1, samples // 20), "pointing"))

    with open(f"{name}.csv", "w") as file:
        csv.writer(file).writerows([("antenna", "start", "end", "reason"), *flags])
    rng.shuffle(paths)
    command = [os.environ["PROGRAM"], "-i", str(size), "-f", f"{name}.csv", "-o", name, *paths]
    scans = [("", 0, (max(map(len, voltages)) + size - 1) // size * size)]
    if has_scans:
        scans = write_scans(f"{name}-scans.csv", rng, samples, size)
        command += ["--scans", f"{name}-scans.csv"]
    if average:
        command += ["--average", str(average)]
    if has_delays:
        assert delays, name
        with open(f"{name}-delays.csv", "w") as file:
            csv.writer(file).writerows([("antenna", "delay"), *rng.sample(delays, len(delays))])
        command += ["--delays", f"{name}-delays.csv"]
    intervals = cut(scans, size, average)
    recordings = [pathlib.Path(path).read_bytes() for path in paths]
    subprocess.run(command, check=True)
    assert [pathlib.Path(path).read_bytes() for path in paths] == recordings, name

    pairs = [(lower, upper) for upper in range(antennas) for lower in range(upper)]
    averages, discards, by_row = [], [], {}
    tallies, weights = [0j] * antennas, [0] * antennas
    for number, pair in enumerate(pairs):
        integrations = {}
        for time, (x, y) in enumerate(zip(voltages[pair[0]], voltages[pair[1]])):
            if x is not None and y is not None:
                integrations.setdefault(time // size, []).append(x * y.conjugate())

        recorded = list(integrations)
        for antenna, start, end, _ in flags:
            for integration in range(start // size, (end - 1) // size + 1):
                if antenna in pair and integrations.pop(integration, None):
                    discards.append((integration, number))

        for integration in recorded:
            if integration in intervals:
                row = (*intervals[integration], number, *pair)
                by_row.setdefault(row, []).append(integrations.get(integration))
            elif integrations.pop(integration, None):
                discards.append((integration, number))

        total = sum(sum(products) for products in integrations.values())
        weight = sum(len(products) for products in integrations.values())
        averages.append([number, *pair, *average_cells(integrations.values())])
        for antenna in pair:
            tallies[antenna] += total
            weights[antenna] += weight

    assert discards and any(weights), name
    assert [numbers(row) for row in rows(f"{name}/visibilities.csv")] == averages, name
    assert [numbers(row) for row in rows(f"{name}/tallies.csv")] == [
        [antenna, tally.real, tally.imag, weights[antenna]] for antenna, tally in enumerate(tallies)
    ], name
    assert [(int(row[0]), int(row[3])) for row in rows(f"{name}/discards.csv")] == sorted(discards)
    if has_scans or average:
        written = [[int(row[0]), row[1], *numbers(row[2:])] for row in rows(f"{name}/intervals.csv")]
        assert written == [
            [*row, *average_cells([each for each in integrations if each]), integrations.count(None)]
            for row, integrations in sorted(by_row.items())
        ], name


check("contended", antennas=6, samples=20_000, size=1)
check("wide", antennas=40, samples=2_000, size=100)
check("longer_than_a_window", antennas=3, samples=1_200_000, size=300_001)
check("scans", antennas=12, samples=5_000, size=30, has_scans=True)
check("intervals", antennas=6, samples=40_000, size=1, has_scans=True, average=7)
check("intervals_across_windows", antennas=3, samples=700_000, size=30_001, average=4)
check("delays", antennas=12, samples=5_000, size=30, has_scans=True, has_delays=True)
check("delays_across_windows", antennas=3, samples=900_000, size=300_001, average=2, has_delays=True)
