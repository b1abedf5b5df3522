#!/usr/bin/env python3
"""Winds the built program's longest plan by README.md's description, and checks the count that it
chooses for several spools, with the report, the plan and the preview."""
import math
import os
import subprocess

import model

SIDE, NAILS, RING, MAX_HOPS = 500, 240, 1000, 4000
DARKNESS = 1000  # That of a 0.2 mm thread.


def run(arguments):
    return subprocess.check_output([os.environ["PROGRAM"], *arguments.split()], text=True)


def outputs():
    return open("nails.txt").read(), open("preview.png", "rb").read()


def metres(length):
    return f"{length // 1000:,}.{length % 1000:03}"


run("sample dog.pgm")
run(f"plan --darkness {DARKNESS} --hops {MAX_HOPS}")
_, path = model.read_plan("nails.txt")
residual = model.darknesses(open("dog.pgm", "rb").read()[-SIDE * SIDE :])
offsets = [(2 * at + 1 - SIDE) ** 2 for at in range(SIDE)]
is_inside = [across + down <= SIDE * SIDE for down in offsets for across in offsets]

# These have an entry for each count.
squares, lengths = [sum(r * r for r, counts in zip(residual, is_inside) if counts)], [0]
for ends in zip(path, path[1:]):
    points = [model.nail_point(SIDE, nail, NAILS) for nail in ends]
    pixels, ink = model.chord(SIDE, *points, DARKNESS)
    total = squares[-1]
    for at in pixels:
        if is_inside[at]:
            total += (residual[at] - ink) ** 2 - residual[at] ** 2
        residual[at] -= ink
    squares.append(total)
    lengths.append(lengths[-1] + model.hop_length(RING, NAILS, *ends))


def best_count(spool):
    # Of equal errors, min keeps the first.
    return min((hops for hops in range(MAX_HOPS + 1) if lengths[hops] <= spool), key=squares.__getitem__)


def error(hops):
    return "%d.%02d%%" % divmod(math.isqrt(squares[hops] // sum(is_inside)), 100)


best = best_count(math.inf)
assert 0 < best < MAX_HOPS
for spool in (1, lengths[500], lengths[best] - 1, lengths[best], 10**9):
    hops = best_count(spool)
    summary = (
        f"{hops:,} hops among {NAILS} nails at darkness {DARKNESS}, with an error of {error(hops)}\n"
        f"It takes {metres(lengths[hops])} m of thread on a {RING} mm ring.\n"
    )
    forgone = f"With {metres(lengths[best])} m, the error would be {error(best)}.\n"
    limits = f"--max-hops {MAX_HOPS} --spool {metres(spool).replace(',', '')}"
    report = run(f"plan --ring {RING} --thread 0.2 {limits}")
    assert report == summary + (forgone if hops != best else ""), report

    header, nails = model.read_plan("nails.txt")
    assert nails == path[: hops + 1], spool
    assert (header["ring"], header["length"]) == (str(RING), str(lengths[hops])), spool
    assert run("replay nails.txt") == summary + "The residual matches the plan's exactly.\n"

    chosen = outputs()
    run(f"plan --ring {RING} --darkness {DARKNESS} --hops {hops} --workers 1")
    assert outputs() == chosen, spool
