"""Prints a simulated scan of a tunnel, as lines of x, y and z in meters. Try --help."""

import argparse
import random
import sys
from math import cos, radians, sin, sqrt

parser = argparse.ArgumentParser(description=__doc__)
parser.add_argument("--step", type=float, default=0.36, help="degrees between beams and sweeps")
parser.add_argument("--azimuth", type=float, nargs=2, default=[0, 360], help="first and last")
parser.add_argument("--elevation", type=float, nargs=2, default=[-60, 90], help="first and last")
parser.add_argument("--cones", action="store_true", help="sweep in azimuth, and not in elevation")
parser.add_argument("--origin", type=float, nargs=3, default=[2041.3172, 5310.8846, 412.5031])
parser.add_argument("--tilt", type=float, default=0.4, help="degrees")
parser.add_argument("--noise", type=float, default=0.001, help="meters, in each distance")
parser.add_argument("--wobble", type=float, default=0, help="arc seconds, in each angle")
parser.add_argument("--advance", type=float, default=0, help="meters along x for each sweep, in place of turning")
parser.add_argument("--missed", type=float, default=0.01, help="the share of beams")
parser.add_argument("--strays", type=float, default=0.001, help="the share of points")
parser.add_argument("--places", type=int, default=3)
options = parser.parse_args()


def distance_to_wall(x, y, z):
    """The tunnel runs along x. It has a flat floor, a wavy lining and a steel rib every 1.5 m."""
    across = y * y + z * z
    if across < 1e-9:
        return None

    toward = 0.7 * y - 0.3 * z
    distance = (sqrt(toward * toward + across * (4.0**2 - 0.58)) - toward) / across
    if z < 0 and -1.5 / z < distance:
        distance = -1.5 / z
    elif distance * x % 1.5 < 0.15:
        distance *= 0.975

    if distance > 60:
        return None
    return distance + 0.012 * sin(distance * x / 0.4) * cos(distance * (y + z) / 0.3)


def turns(first, last):
    count = round((last - first) / options.step)
    return [(cos(a), sin(a)) for a in (radians(first + i * options.step) for i in range(count))]


def beams():
    """Each is its sweep's number, and the cosine and sine of its azimuth and of its elevation."""
    azimuths, elevations = turns(*options.azimuth), turns(*options.elevation)
    if options.cones:
        return ((n, azimuth, up) for n, up in enumerate(elevations) for azimuth in azimuths)
    if options.advance:
        return ((n, (0.0, 1.0), up) for n in range(len(azimuths)) for up in elevations)
    return ((n, azimuth, up) for n, azimuth in enumerate(azimuths) for up in elevations)


def wobbled(turn, rng):
    if not options.wobble:
        return turn
    error = radians(rng.gauss(0, options.wobble) / 3600)
    return turn[0] * cos(error) - turn[1] * sin(error), turn[1] * cos(error) + turn[0] * sin(error)


def main():
    rng = random.Random(1)
    line = " ".join([f"%.{options.places}f"] * 3) + "\n"
    start, north, height = options.origin
    tilt_cos, tilt_sin = cos(radians(options.tilt)), sin(radians(options.tilt))
    for sweep, azimuth, elevation in beams():
        (azimuth_cos, azimuth_sin), (level, up) = wobbled(azimuth, rng), wobbled(elevation, rng)
        east = start + sweep * options.advance
        x, left = level * azimuth_cos, level * azimuth_sin
        y, z = left * tilt_cos - up * tilt_sin, left * tilt_sin + up * tilt_cos
        distance = distance_to_wall(x, y, z)
        if distance is not None and rng.random() >= options.missed:
            distance += rng.gauss(0, options.noise)
            sys.stdout.write(line % (east + x * distance, north + y * distance, height + z * distance))
        if rng.random() < options.strays:
            sys.stdout.write(line % tuple(middle + rng.gauss(0, 2) for middle in options.origin))


main()
