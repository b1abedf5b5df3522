#!/usr/bin/env python3
"""Winds the built program's longest plan by README.md's description, and checks the count that it
chooses for several spools, with and without a knot, and the report, the plan and the preview."""
import math

import model
from program import SAMPLE_SIDE as SIDE, run, save_sample

NAILS, RING, MAX_HOPS, KNOT = 240, 1000, 4000, 300
DARKNESS = 1000  # That of a 0.2 mm thread.


def outputs():
    return open("nails.txt").read(), open("preview.png", "rb").read()


def metres(length):
    return f"{length // 1000:,}.{length % 1000:03}"


run(f"plan --darkness {DARKNESS} --hops {MAX_HOPS}")
_, path = model.read_plan("nails.txt")
residual = model.darknesses(save_sample("dog.pgm"))
is_inside = model.ring_pixels(SIDE)

# These have an entry for each count.
squares, in_hops = [model.squared_error(residual, is_inside)], [0]
for ends in zip(path, path[1:]):
    points = [model.nail_point(SIDE, nail, NAILS) for nail in ends]
    pixels, ink = model.chord(SIDE, *points, DARKNESS)
    total = squares[-1]
    for at in pixels:
        if is_inside[at]:
            total += (residual[at] - ink) ** 2 - residual[at] ** 2
        residual[at] -= ink
    squares.append(total)
    in_hops.append(in_hops[-1] + model.hop_length(RING, NAILS, *ends))


def best_count(lengths, spool):
    # Of equal errors, min keeps the first.
    return min((hops for hops in range(MAX_HOPS + 1) if lengths[hops] <= spool), key=squares.__getitem__)


def error(hops):
    return model.error_percent(squares[hops], is_inside)


def check(knot, lengths, spool):
    hops = best_count(lengths, spool)
    rig = f"--ring {RING}"
    summary = (
        f"{hops:,} hops among {NAILS} nails at darkness {DARKNESS}, with an error of {error(hops)}\n"
        f"It takes {metres(lengths[hops])} m of thread on a {RING} mm ring.\n"
    )
    if knot is not None:
        rig += f" --knot {knot}"
        way, direction = model.way_home(RING, NAILS, path[hops])
        purpose = f"go {direction} to nail 0 and tie off" if way else "tie off at nail 0"
        summary += f"That includes {metres(way + knot)} m to {purpose}.\n"
    forgone = f"With {metres(lengths[best])} m, the error would be {error(best)}.\n"
    limits = f"--max-hops {MAX_HOPS} --spool {metres(spool).replace(',', '')}"
    report = run(f"plan {rig} --thread 0.2 {limits}")
    assert report == summary + (forgone if hops != best else ""), report

    header, nails = model.read_plan("nails.txt")
    assert nails == path[: hops + 1], spool
    assert (header["ring"], header["length"]) == (str(RING), str(lengths[hops])), spool
    assert run("replay nails.txt") == summary + "The residual matches the plan's exactly.\n"

    chosen = outputs()
    run(f"plan {rig} --darkness {DARKNESS} --hops {hops} --workers 1")
    assert outputs() == chosen, spool


best = best_count(in_hops, math.inf)
assert 0 < best < MAX_HOPS
with_tail = [length + model.way_home(RING, NAILS, nail)[0] + KNOT for length, nail in zip(in_hops, path)]
for knot, lengths in ((None, in_hops), (KNOT, with_tail)):
    for spool in (lengths[0] + 1, lengths[500], lengths[best] - 1, lengths[best], 10**9):
        check(knot, lengths, spool)

# This count takes less thread than the one before it.
dip = next(hops for hops in range(500, best) if with_tail[hops] < with_tail[hops - 1])
assert best_count(with_tail, with_tail[dip]) >= dip
check(KNOT, with_tail, with_tail[dip])
