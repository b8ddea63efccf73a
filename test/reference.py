#!/usr/bin/env python3
"""Compares the built program, on real cores, with a plain correlator that uses complex numbers."""
import csv
import dataclasses
import os
import pathlib
import random
import struct
import subprocess
import sys

sys.dont_write_bytecode = True
sys.path.insert(0, str(pathlib.Path(__file__).resolve().parent.parent / "example"))
from recording import write_stream


@dataclasses.dataclass
class Night:
    """What a run is given. With no scans, it has no --scans."""
    name: str
    size: int
    average: int | None
    paths: list = dataclasses.field(default_factory=list)
    voltages: list = dataclasses.field(default_factory=list)  # by antenna, on the array's clock
    flags: list = dataclasses.field(default_factory=list)
    scans: list = dataclasses.field(default_factory=list)
    options: list = dataclasses.field(default_factory=list)  # those that name the tables

    def write_table(self, option, header, rows):
        path = f"{self.name}-{option}.csv"
        with open(path, "w") as file:
            csv.writer(file).writerows([header, *rows])
        self.options += [f"--{option}", path]


def draw_scans(rng, samples, size):
    """Returns the scans in order of time. Some touch, and the last lies beyond the recording."""
    scans, end = [], 0
    while not scans or scans[-1][1] < samples + size:
        start = end + rng.choice([0, rng.randint(1, 2 * size)])
        end = start + 2 * size + rng.randrange(samples // 5)
        scans.append((rng.choice(["3C286", "Cas A, north", '30" off']), start, end))
    return scans


def draw_night(name, antennas, samples, size, has_scans=False, average=None, has_delays=False):
    """Makes up a night, and writes its streams and tables."""
    rng = random.Random(name)
    night, delays = Night(name, size, average), []
    for antenna in range(antennas):
        offset = rng.choice([0, size, rng.randint(0, size)])
        frame_samples = rng.choice([1, 7, 1000, min(samples, 65535)])
        frames = [rng.randbytes(2 * frame_samples) for _ in range(samples // frame_samples)]
        night.paths.append(f"{name}{antenna}.bca")
        write_stream(night.paths[-1], antenna, offset, frame_samples, frames)
        parts = struct.iter_unpack("bb", b"".join(frames))
        delay = rng.choice([size - offset, rng.randint(0, size - offset)]) if has_delays else 0
        if delay:
            delays.append((antenna, delay))
        night.voltages.append([None] * (offset + delay) + [complex(*part) for part in parts])
        start = rng.randrange(samples)
        night.flags.append((antenna, start, start + rng.randint(1, samples // 20), "pointing"))

    rng.shuffle(night.paths)
    night.write_table("flags", ("antenna", "start", "end", "reason"), night.flags)
    if has_scans:
        night.scans = scans = draw_scans(rng, samples, size)
        night.write_table("scans", ("source", "start", "end"), rng.sample(scans, len(scans)))
    if has_delays:
        assert delays, name
        night.write_table("delays", ("antenna", "delay"), rng.sample(delays, len(delays)))
    return night


def numbers(cells):
    return [float(cell) if cell else None for cell in cells]


def run_program(night):
    """Returns the rows of each file that the program wrote, in the same form as `model` does."""
    command = [os.environ["PROGRAM"], "-i", str(night.size), "-o", night.name, *night.options]
    if night.average:
        command += ["--average", str(night.average)]
    recordings = [pathlib.Path(path).read_bytes() for path in night.paths]
    subprocess.run([*command, *night.paths], check=True)
    assert [pathlib.Path(path).read_bytes() for path in night.paths] == recordings, night.name

    def rows(result):
        with open(f"{night.name}/{result}.csv") as file:
            return list(csv.reader(file))[1:]

    written = {
        "visibilities": [numbers(row) for row in rows("visibilities")],
        "tallies": [numbers(row) for row in rows("tallies")],
        "discards": [(int(row[0]), int(row[3])) for row in rows("discards")],
    }
    if night.scans or night.average:
        written["intervals"] = [[int(row[0]), row[1], *numbers(row[2:])] for row in rows("intervals")]
    return written


def cut(scans, size, average):
    """Maps each integration that's in a scan to its scan, source, and interval's start and end."""
    intervals = {}
    for number, (source, start, end) in enumerate(scans):
        whole = [k for k in range(end // size + 1) if start <= k * size and (k + 1) * size <= end]
        for at in range(0, len(whole), average or len(whole)):
            group = whole[at:at + (average or len(whole))]
            for k in group:
                intervals[k] = (number, source, group[0] * size, (group[-1] + 1) * size)
    return intervals


def average_cells(integrations):
    total, weight = sum(map(sum, integrations)), sum(map(len, integrations))
    mean = [total.real / weight, total.imag / weight] if weight else [None, None]
    return [*mean, weight, len(integrations)]


def products_by_integration(lower, upper, size):
    integrations = {}
    for time, (x, y) in enumerate(zip(lower, upper)):
        if x is not None and y is not None:
            integrations.setdefault(time // size, []).append(x * y.conjugate())
    return integrations


def model(night):
    """Returns the rows that each file should have."""
    size, voltages, antennas = night.size, night.voltages, len(night.voltages)
    whole_run = [("", 0, (max(map(len, voltages)) + size - 1) // size * size)]
    intervals = cut(night.scans or whole_run, size, night.average)
    pairs = [(lower, upper) for upper in range(antennas) for lower in range(upper)]
    averages, discards, by_row = [], [], {}
    tallies, weights = [0j] * antennas, [0] * antennas
    for number, pair in enumerate(pairs):
        integrations = products_by_integration(voltages[pair[0]], voltages[pair[1]], size)
        recorded = list(integrations)
        for antenna, start, end, _ in night.flags:
            for integration in range(start // size, (end - 1) // size + 1):
                if antenna in pair and integrations.pop(integration, None):
                    discards.append((integration, number))

        for integration in recorded:
            if integration in intervals:
                row = (*intervals[integration], number, *pair)
                by_row.setdefault(row, []).append(integrations.get(integration))
            elif integrations.pop(integration, None):
                discards.append((integration, number))

        total = sum(sum(products) for products in integrations.values())
        weight = sum(len(products) for products in integrations.values())
        averages.append([number, *pair, *average_cells(integrations.values())])
        for antenna in pair:
            tallies[antenna] += total
            weights[antenna] += weight

    # A night that kept everything, or nothing, would show too little.
    assert discards and any(weights), night.name
    expected = {
        "visibilities": averages,
        "tallies": [
            [antenna, tally.real, tally.imag, weights[antenna]] for antenna, tally in enumerate(tallies)
        ],
        "discards": sorted(discards),
    }
    if night.scans or night.average:
        expected["intervals"] = [
            [*row, *average_cells([each for each in integrations if each]), integrations.count(None)]
            for row, integrations in sorted(by_row.items())
        ]
    return expected


def check(name, **shape):
    night = draw_night(name, **shape)
    written = run_program(night)
    for result, rows in model(night).items():
        assert written[result] == rows, f"{name}/{result}.csv"


check("contended", antennas=6, samples=20_000, size=1)
check("wide", antennas=40, samples=2_000, size=100)
check("longer_than_a_window", antennas=3, samples=1_200_000, size=300_001)
check("scans", antennas=12, samples=5_000, size=30, has_scans=True)
check("intervals", antennas=6, samples=40_000, size=1, has_scans=True, average=7)
check("intervals_across_windows", antennas=3, samples=700_000, size=30_001, average=4)
check("delays", antennas=12, samples=5_000, size=30, has_scans=True, has_delays=True)
check("delays_across_windows", antennas=3, samples=900_000, size=300_001, average=2, has_delays=True)
