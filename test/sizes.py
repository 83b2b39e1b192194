#!/usr/bin/env python3
"""Packs scans that are awkward in one way each, and holds them to the owner's sizes."""

import functools

from helpers import output_of, program, round_trip, scan


@functools.cache
def lines_of(options):
    return scan(options).decode().splitlines()


def check(name, lines, most_bytes, info_has=""):
    text = "".join(line + "\n" for line in lines).encode()
    archive = round_trip(text)
    info = output_of(program, "info", input=archive).decode()
    print(f"{name}: {len(archive):,} bytes")
    if len(archive) > most_bytes or info_has not in info:
        failures.append(f"{name} may take {most_bytes:,} bytes, and info says:\n{info}")


def with_colours(spelled):
    for line in lines_of("--step 0.4 --columns colour"):
        point, *colours = line.rsplit(" ", 3)
        yield f"{point} {spelled([int(colour) for colour in colours])}"


failures = []

timed = ("%s %d.%06d" % (line, *divmod(1798000000_000000 + 4 * n, 10**6)) for n, line in enumerate(lines_of("--step 0.4"), 1))
check("times to the microsecond", timed, 460_000)
check("colours in hex", with_colours(lambda colours: bytes(colours).hex()), 890_000)
check("dark colours with %g", with_colours(lambda colours: " ".join("%g" % (c // 4 / 255) for c in colours)), 440_000)

for step, most_bytes in [(0.4, 500_000), (0.2, 1_000_000)]:
    both = lines_of("--step 0.018 --azimuth 80 81") + lines_of(f"--step {step} --origin 2041.4172 5310.8846 412.5031")
    station = f"scanner at 2041.417 5310.885 412.503, tilted 0.40°\n  sweeps in elevation by {step:.4f}°"
    check(f"a fine strip, and then steps of {step}°", both, most_bytes, station)

points = (line.split() for line in lines_of("--step 0.1 --elevation 0 25 --strays 0 --filler '0 0 0'"))
padded = ("%10.3f %10.3f %10.3f" % ((0, 0, 0) if n % 250 == 0 else tuple(map(float, point))) for n, point in enumerate(points))
check("fixed widths, with each sweep's first beam missed", padded, 520_000, " 0 other lines")

assert not failures, "\n".join(failures)
