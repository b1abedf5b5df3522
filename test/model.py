"""The rules as README.md describes them, in numbers that can't overflow, for the scripts here."""
import hashlib
import math
import struct
from fractions import Fraction


def digest(numbers):
    return hashlib.sha256(struct.pack(f"<{len(numbers)}i", *numbers)).hexdigest()


def darknesses(greys, white=255):
    return [((white - grey) * 10_000 + white // 2) // white for grey in greys]


def nail_point(side, nail, count):
    angle, radius = math.tau * nail / count, (side - 1) / 2
    # The millionth settles a tie, whichever way the float fell.
    return [
        int(radius * (1 + t) + (0.499999 if t > 0.25 else 0.500001))
        for t in (math.sin(angle), -math.cos(angle))
    ]


def chord(side, a, b, darkness):
    """Returns the pixels between two points, and how much the thread darkens each."""
    is_steep = abs(a[1] - b[1]) > abs(a[0] - b[0])
    (start, first), (end, last) = sorted((a[::-1], b[::-1]) if is_steep else (a, b))
    slope = math.trunc((last - first) * 65536 / (end - start))
    pixels = []
    for along in range(start, end + 1):
        across = first + (((along - start) * slope + 32768) >> 16)
        pixels.append(along * side + across if is_steep else across * side + along)
    return pixels, (darkness * math.isqrt(65536**2 + slope**2) + 32768) >> 16


def ring_pixels(side):
    """Returns whether each pixel is inside the ring, row by row."""
    offsets = [(2 * at + 1 - side) ** 2 for at in range(side)]
    return [across + down <= side * side for down in offsets for across in offsets]


def squared_error(residual, is_inside):
    return sum(r * r for r, counts in zip(residual, is_inside) if counts)


def error_percent(squares, is_inside):
    """Returns the error that's reported for a sum of squared residuals in the ring."""
    return "%d.%02d%%" % divmod(math.isqrt(squares // sum(is_inside)), 100)


def hop_length(diameter, count, a, b):
    ends = [(math.sin(math.tau * nail / count), math.cos(math.tau * nail / count)) for nail in (a, b)]
    return round(math.dist(*ends) * diameter / 2) + 5


def way_home(diameter, count, nail):
    """Walks both ways round from a nail. Returns the length and the direction of the first to reach 0."""
    for gaps in range(count):
        for direction, step in (("clockwise", 1), ("anticlockwise", -1)):
            if (nail + step * gaps) % count == 0:
                return math.ceil(Fraction("3.1416") * diameter * gaps / count), direction


def read_plan(name):
    """Returns a saved plan's header and its nails."""
    lines = open(name).read().splitlines()
    start = {"string-art plan 1": 6, "string-art plan 2": 8, "string-art plan 3": 9}[lines[0]]
    return dict(line.split() for line in lines[1:start]), [int(nail) for nail in lines[start:]]
