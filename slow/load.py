#!/usr/bin/env python3
"""Times the built program, $PROGRAM, on twelve plans of grainy portraits, with a worker for each
core and then with one. It prints the best of five runs, and a digest of all that was saved."""
import hashlib
import os
import random
import subprocess
import tempfile
import time

PROGRAM = os.path.abspath(os.environ["PROGRAM"])
SIDES, NAILS = (400, 600, 800, 1000), (200, 288, 360)


def save_portraits():
    subprocess.run([PROGRAM, "sample", "dog.pgm"], check=True)
    dog, grain = open("dog.pgm", "rb").read()[-500 * 500 :], random.Random(1)
    for side in SIDES:
        smooth = (dog[y * 500 // side * 500 + x * 500 // side] for y in range(side) for x in range(side))
        greys = bytes(max(0, min(255, grey + grain.randint(-20, 20))) for grey in smooth)
        open(f"{side}.pgm", "wb").write(b"P5 %d %d 255\n" % (side, side) + greys)


def run_plans(options):
    seconds, saved = 0, hashlib.sha256()
    for side in SIDES:
        for nails in NAILS:
            start = time.monotonic()
            command = [PROGRAM, "plan", f"{side}.pgm", "--nails", str(nails), *options]
            saved.update(subprocess.check_output(command))
            seconds += time.monotonic() - start
            saved.update(open("nails.txt", "rb").read() + open("preview.png", "rb").read())
    return seconds, saved.hexdigest()[:16]


with tempfile.TemporaryDirectory() as folder:
    os.chdir(folder)
    save_portraits()
    digests = set()
    for name, options in (("every core", []), ("one worker", ["--workers", "1"])):
        runs = [run_plans(options) for _ in range(5)]
        print(f"{name}: {min(runs)[0]:.2f} s")
        digests |= {digest for _, digest in runs}

print("saved:", *digests)
assert digests == {"c34a2467eef3c64b"}
