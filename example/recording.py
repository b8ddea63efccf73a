"""Writes a small made-up recording to the folder that's named on the command line."""
import cmath
import pathlib
import random
import struct
import sys
import zlib


def with_checksum(record):
    return record + struct.pack("<I", zlib.crc32(record))


def write_stream(path, antenna, offset, frame_samples, frames):
    """Each of the frames is the bytes of `frame_samples` samples."""
    with open(path, "wb") as file:
        file.write(with_checksum(struct.pack("<4sHHQ", b"BCA1", antenna, frame_samples, offset)))
        for number, samples in enumerate(frames):
            file.write(with_checksum(struct.pack("<HQ", antenna, number) + samples))


def write_example(folder):
    """Three antennas see the same sky, each with its own phase, noise and starting time."""
    folder.mkdir(parents=True, exist_ok=True)
    rng = random.Random(1)
    sky = [cmath.rect(30, rng.uniform(0, cmath.tau)) for _ in range(11_000)]
    for antenna, (offset, phase) in enumerate([(0, 0.0), (250, 0.5), (40, 2.0)]):
        parts = bytearray()
        for signal in sky[offset:offset + 10_000]:
            voltage = signal * cmath.rect(1, phase)
            for part in (voltage.real, voltage.imag):
                parts += struct.pack("b", round(part + rng.uniform(-40, 40)))
        frames = [parts[at:at + 1000] for at in range(0, len(parts), 1000)]
        write_stream(folder / f"antenna{antenna}.bca", antenna, offset, 500, frames)

    (folder / "flags.csv").write_text(
        "antenna,start,end,reason\n1,2500,3200,pointing\n2,3900,3950,interference\n"
    )
    (folder / "scans.csv").write_text("source,start,end\n3C286,0,4000\nCas A,4500,10000\n")


if __name__ == "__main__":
    write_example(pathlib.Path(sys.argv[1]))
