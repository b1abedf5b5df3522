#!/usr/bin/env python3
"""Replays the built program's full-size plan by README.md's description, in numbers that can't
overflow, and checks the recorded residual and every pixel of the preview."""
import hashlib
import math
import os
import struct
import subprocess
import zlib

SIDE = 500


def digest(numbers):
    return hashlib.sha256(struct.pack(f"<{len(numbers)}i", *numbers)).hexdigest()


def nail_point(nail, count):
    angle, radius = math.tau * nail / count, (SIDE - 1) / 2
    # The extra millionth rounds a half up, whichever way the float fell.
    return [int(radius * (1 + t) + 0.500001) for t in (math.sin(angle), -math.cos(angle))]


def subtract_chord(residual, a, b, darkness):
    is_steep = abs(a[1] - b[1]) > abs(a[0] - b[0])
    (start, first), (end, last) = sorted((a[::-1], b[::-1]) if is_steep else (a, b))
    slope = math.trunc((last - first) * 65536 / (end - start))
    ink = (darkness * math.isqrt(65536**2 + slope**2) + 32768) >> 16
    for along in range(start, end + 1):
        across = first + (((along - start) * slope + 32768) >> 16)
        residual[along * SIDE + across if is_steep else across * SIDE + along] -= ink


def png_rows(file):
    at, chunks = 8, {}
    while at < len(file):
        end = at + 8 + int.from_bytes(file[at : at + 4], "big")
        assert zlib.crc32(file[at + 4 : end]) == int.from_bytes(file[end : end + 4], "big")
        chunks[file[at + 4 : at + 8]] = file[at + 8 : end]
        at = end + 4
    assert chunks[b"IHDR"] == struct.pack(">IIBBBBB", SIDE, SIDE, 8, 0, 0, 0, 0)
    return zlib.decompress(chunks[b"IDAT"])


for arguments in (["sample", "dog.pgm"], ["plan", "dog.pgm"]):
    subprocess.run([os.environ["PROGRAM"], *arguments], check=True)

lines = open("nails.txt").read().splitlines()
header = dict(line.split() for line in lines[1:6])
points = [nail_point(int(nail), int(header["nails"])) for nail in lines[6:]]
assert len(points) == 10_001

greys = open("dog.pgm", "rb").read()[-SIDE * SIDE :]
picture = [((255 - grey) * 10_000 + 127) // 255 for grey in greys]
assert digest(picture) == header["picture"]

residual = picture.copy()
for a, b in zip(points, points[1:]):
    subtract_chord(residual, a, b, int(header["darkness"]))
assert digest(residual) == header["residual"]

laid = [min(dark - owed, 10_000) for dark, owed in zip(picture, residual)]
preview = bytes(255 - (dark * 255 + 5000) // 10_000 for dark in laid)
rows = b"".join(b"\0" + preview[at : at + SIDE] for at in range(0, SIDE * SIDE, SIDE))
assert png_rows(open("preview.png", "rb").read()) == rows
