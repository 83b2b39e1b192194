#!/usr/bin/env python3
"""Packs scans that no perfect scanner made, and checks their size and the work that it takes."""

import random
import resource

from helpers import expect_unpacks, pack, scan


def measure(text):
    """Returns the bits for each point, and the seconds of processor time that packing took."""
    before = resource.getrusage(resource.RUSAGE_CHILDREN).ru_utime
    archive = pack(text)
    seconds = resource.getrusage(resource.RUSAGE_CHILDREN).ru_utime - before
    expect_unpacks(archive, text)
    return 8 * len(archive) / text.count(b"\n"), seconds


def stations(count, options):
    return b"".join(scan(f"{options} --origin {20 * n} 5310.8846 412.5031") for n in range(count))


def with_bursts(text):
    """Shuffles a third of every 6,000 lines, so that the scanner is lost and found again and again."""
    lines, rng = text.splitlines(keepends=True), random.Random(1)
    for at in range(4000, len(lines) - 2000, 6000):
        lines[at : at + 2000] = rng.sample(lines[at : at + 2000], 2000)
    return b"".join(lines)


# Times are counted in this one's, so that a slower machine passes too. The limits are two or three
# times what was measured. Before searches were rationed, the profiler took over 500.
_, perfect_seconds = measure(scan("--step 0.4"))

for name, text, most_bits, most_time in [
    ("8 arc seconds of wobble", scan("--step 0.4 --wobble 8"), 5.0, 10),
    ("30 arc seconds of wobble", scan("--step 0.4 --wobble 30"), 7.4, 15),
    ("four stations that wobble", stations(4, "--step 0.7 --wobble 8"), 5.6, 25),
    ("twelve small stations", stations(12, "--step 2"), 7.2, 45),
    ("fine steps, 30% missed", scan("--step 0.036 --azimuth 45 50 --missed 0.3"), 5.0, 15),
    ("bursts of junk", with_bursts(scan("--step 0.15")), 14.0, 70),
    ("a profiler", scan("--step 0.4 --advance 0.02"), 15.0, 60),
]:
    bits, seconds = measure(text)
    time = seconds / perfect_seconds
    print(f"{name}: {bits:.2f} bits a point, in {time:.1f} times a perfect scan's time")
    assert bits < most_bits and time < most_time, name
