#!/usr/bin/env python3
"""Replays the built program's full-size plan by README.md's description, in numbers that can't
overflow, and checks the recorded residual and every pixel of the preview."""
import struct
import zlib

from model import chord, darknesses, digest, nail_point, read_plan
from program import SAMPLE_SIDE as SIDE, run, save_sample


def png_rows(file):
    at, chunks = 8, {}
    while at < len(file):
        end = at + 8 + int.from_bytes(file[at : at + 4], "big")
        assert zlib.crc32(file[at + 4 : end]) == int.from_bytes(file[end : end + 4], "big")
        chunks[file[at + 4 : at + 8]] = file[at + 8 : end]
        at = end + 4
    assert list(chunks) == [b"IHDR", b"tEXt", b"IDAT", b"IEND"]
    assert chunks[b"tEXt"] == b"Software\0string-art"
    assert chunks[b"IHDR"] == struct.pack(">IIBBBBB", SIDE, SIDE, 8, 0, 0, 0, 0)
    return zlib.decompress(chunks[b"IDAT"])


greys = save_sample("dog.pgm")
run("plan dog.pgm")

header, path = read_plan("nails.txt")
points = [nail_point(SIDE, nail, int(header["nails"])) for nail in path]
assert len(points) == 10_001

picture = darknesses(greys)
assert digest(picture) == header["picture"]

residual = picture.copy()
for a, b in zip(points, points[1:]):
    pixels, ink = chord(SIDE, a, b, int(header["darkness"]))
    for at in pixels:
        residual[at] -= ink
assert digest(residual) == header["residual"]

laid = [min(dark - owed, 10_000) for dark, owed in zip(picture, residual)]
preview = bytes(255 - (dark * 255 + 5000) // 10_000 for dark in laid)
rows = b"".join(b"\0" + preview[at : at + SIDE] for at in range(0, SIDE * SIDE, SIDE))
assert png_rows(open("preview.png", "rb").read()) == rows
