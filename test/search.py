#!/usr/bin/env python3
"""Compares the built program, on real threads and large pictures, with a search that squares every
residual of every chord at every hop. It checks the nails, the residual and the reported error."""
import collections
import functools
import random

import model
from program import run


def search(side, picture, nails, darkness, hops):
    points = [model.nail_point(side, nail, nails) for nail in range(nails)]
    chord = functools.cache(lambda ends: model.chord(side, *(points[n] for n in ends), darkness))
    path, residual, repeats = [0], picture.copy(), collections.Counter()

    def score(to):
        ends = frozenset((path[-1], to))
        pixels, ink = chord(ends)
        penalty = repeats[ends] * ink
        owed = [residual[at] - penalty for at in pixels]
        return sum([r * r - (r - ink) * (r - ink) for r in owed])

    for _ in range(hops):
        # Of equal scores, max keeps the first.
        path.append(max((to for to in range(nails) if to != path[-1]), key=score))
        ends = frozenset(path[-2:])
        repeats[ends] += 1
        pixels, ink = chord(ends)
        for at in pixels:
            residual[at] -= ink
    return path, residual


def save_picture(width, height, white):
    """Saves grainy patches, and returns the darkness of the square in their middle."""
    grain, side, size = random.Random(width), min(width, height), 1 if white < 256 else 2
    rows = [
        [
            int(((x // 90 * 3 + y // 70 * 5) % 7 + grain.random()) * white / 7)
            for x in range(width)
        ]
        for y in range(height)
    ]
    with open("in.pgm", "wb") as file:
        file.write(b"P5 %d %d %d\n" % (width, height, white))
        file.writelines(b"".join(grey.to_bytes(size, "big") for grey in row) for row in rows)
    left, top = (width - side) // 2, (height - side) // 2
    middle = [grey for row in rows[top : top + side] for grey in row[left : left + side]]
    return model.darknesses(middle, white)


def check(width, height, white, nails, darkness, hops):
    side = min(width, height)
    path, residual = search(side, save_picture(width, height, white), nails, darkness, hops)
    assert min(residual) < 10_000 - 65_535, "some pixel should outgrow its 16-bit cell"
    digest, is_inside = model.digest(residual), model.ring_pixels(side)
    percent = model.error_percent(model.squared_error(residual, is_inside), is_inside)

    for workers in (1, 2, 3):
        options = f"--nails {nails} --darkness {darkness} --hops {hops} --workers {workers}"
        report = run(f"plan in.pgm {options}", cores=3)
        header, planned = model.read_plan("nails.txt")
        assert planned == path, options
        assert header["residual"] == digest, options
        assert f"an error of {percent}" in report, options


# These two have enough nails to be given three workers. In the first, each has a copy of the
# residual. The second is over 1,500 pixels, so they share one.
check(width=611, height=640, white=1000, nails=113, darkness=10_000, hops=250)
check(width=1650, height=1603, white=255, nails=47, darkness=10_000, hops=200)

# Here eight of the nails fall exactly between two pixels, and then four.
check(width=99, height=99, white=255, nails=12, darkness=10_000, hops=60)
check(width=100, height=100, white=255, nails=12, darkness=10_000, hops=60)
