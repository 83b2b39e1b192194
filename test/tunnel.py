"""Prints a simulated scan of a tunnel, as lines of x, y and z in meters. Try --help."""

import argparse
import functools
import itertools
import random
import sys
from math import cos, radians, sin, sqrt

parser = argparse.ArgumentParser(description=__doc__)
parser.add_argument("--step", type=float, default=0.36, help="degrees between beams and sweeps")
parser.add_argument("--azimuth", type=float, nargs=2, default=[0, 360], help="first and last")
parser.add_argument("--elevation", type=float, nargs=2, default=[-60, 90], help="first and last")
parser.add_argument("--cones", action="store_true", help="sweep in azimuth, and not in elevation")
parser.add_argument("--origin", type=float, nargs=3, default=[2041.3172, 5310.8846, 412.5031])
parser.add_argument("--tilt", type=float, default=0.4, help="degrees")
parser.add_argument("--noise", type=float, default=0.001, help="meters, in each distance")
parser.add_argument("--wobble", type=float, default=0, help="arc seconds, in each angle")
parser.add_argument("--advance", type=float, default=0, help="meters along x for each sweep, in place of turning")
parser.add_argument("--missed", type=float, default=0.01, help="the share of beams")
parser.add_argument("--strays", type=float, default=0.001, help="the share of points")
parser.add_argument("--places", type=int, default=3)
parser.add_argument("--columns", nargs="+", default=[], help="to write after z: intensity, ptx, colour, bands, class or constant")
parser.add_argument("--numbered", action="store_true", help="begin each line with a point number")
parser.add_argument("--filler", help="the line to write for a missed beam")
options = parser.parse_args()


def distance_to_wall(x, y, z):
    """The tunnel runs along x. It has a flat floor, a wavy lining and a steel rib every 1.5 m."""
    across = y * y + z * z
    if across < 1e-9:
        return None

    toward = 0.7 * y - 0.3 * z
    distance = (sqrt(toward * toward + across * (4.0**2 - 0.58)) - toward) / across
    if z < 0 and -1.5 / z < distance:
        distance = -1.5 / z
    elif distance * x % 1.5 < 0.15:
        distance *= 0.975

    if distance > 60:
        return None
    return distance + 0.012 * sin(distance * x / 0.4) * cos(distance * (y + z) / 0.3)


def turns(first, last):
    count = round((last - first) / options.step)
    return [(cos(a), sin(a)) for a in (radians(first + i * options.step) for i in range(count))]


def beams():
    """Each is its sweep's number, and the cosine and sine of its azimuth and of its elevation."""
    azimuths, elevations = turns(*options.azimuth), turns(*options.elevation)
    if options.cones:
        return ((n, azimuth, up) for n, up in enumerate(elevations) for azimuth in azimuths)
    if options.advance:
        return ((n, (0.0, 1.0), up) for n in range(len(azimuths)) for up in elevations)
    return ((n, azimuth, up) for n, azimuth in enumerate(azimuths) for up in elevations)


def wobbled(turn, rng):
    if not options.wobble:
        return turn
    error = radians(rng.gauss(0, options.wobble) / 3600)
    return turn[0] * cos(error) - turn[1] * sin(error), turn[1] * cos(error) + turn[0] * sin(error)


def further(beam, x, y, z, rng):
    """The fields after z, for a point that's this far from the scanner. A stray has no beam."""
    if not options.columns:
        return []

    def smooth(top, noise, phase):
        if beam is None:
            return rng.uniform(0, top)
        shade = 0.5 + 0.2 * sin(x / 0.9 + phase) + 0.15 * cos((y + z) / 0.7 - phase)
        return min(max(round(top * shade + rng.gauss(0, noise)), 0), top)

    columns = {
        "intensity": lambda: "%d" % smooth(4095, 25, 0),
        "ptx": lambda: "%.6f" % (smooth(4095, 25, 0) / 4095),
        "colour": lambda: " ".join("%d" % smooth(255, 2, phase) for phase in (1, 2, 3)),
        "bands": lambda: str(rng.randrange(256) if beam is None else band(beam)),
        "class": lambda: rng.choice(["2", "17", "64"]),
        "constant": lambda: "255",
    }
    return [columns[name]() for name in options.columns]


@functools.cache
def band(beam):
    return random.Random(str(beam)).randrange(256)


def main():
    rng, shades, numbers = random.Random(1), random.Random(2), itertools.count(1)
    point = " ".join([f"%.{options.places}f"] * 3)

    def write(*fields):
        number = f"{next(numbers)} " if options.numbered else ""
        sys.stdout.write(number + " ".join(fields) + "\n")

    start, north, height = options.origin
    tilt_cos, tilt_sin = cos(radians(options.tilt)), sin(radians(options.tilt))
    for sweep, azimuth, elevation in beams():
        (azimuth_cos, azimuth_sin), (level, up) = wobbled(azimuth, rng), wobbled(elevation, rng)
        east = start + sweep * options.advance
        x, left = level * azimuth_cos, level * azimuth_sin
        y, z = left * tilt_cos - up * tilt_sin, left * tilt_sin + up * tilt_cos
        distance = distance_to_wall(x, y, z)
        if distance is not None and rng.random() >= options.missed:
            distance += rng.gauss(0, options.noise)
            x, y, z = x * distance, y * distance, z * distance
            beam = azimuth if options.cones else elevation
            write(point % (east + x, north + y, height + z), *further(beam, x, y, z, shades))
        elif options.filler:
            write(options.filler)
        if rng.random() < options.strays:
            stray = tuple(middle + rng.gauss(0, 2) for middle in options.origin)
            write(point % stray, *further(None, 0, 0, 0, shades))


main()
