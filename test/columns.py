#!/usr/bin/env python3
"""Packs scans with further columns, and checks what each adds to the size and to the memory."""

from concurrent.futures import ThreadPoolExecutor
from pathlib import Path

from helpers import can_read_memory, peak_memory, round_trip, scan


def bits_a_line(options):
    text = scan(f"--step 0.4 {options}")
    archive = round_trip(text, "--skip", "1" if "--numbered" in options else "0")
    return 8 * len(archive) / text.count(b"\n")


bare, zeros, strays = "", "--filler '0 0 0'", "--strays 0.02"

# The limits are the owner's, and the last three hold missed beams and strays to the same ones.
cases = [
    ("intensity", "--columns intensity", bare, 8),
    ("PTX's intensity", "--columns ptx", bare, 9),
    ("colour", "--columns colour", bare, 12),
    ("bands", "--columns bands", bare, 1),
    ("a class code", "--columns class", bare, 3.1),
    ("a constant", "--columns constant", bare, 0.05),
    ("a point number", "--numbered", bare, 0.2),
    ("PTX with fillers", "--columns ptx --filler '0 0 0 0.500000'", zeros, 9),
    ("a point number with fillers", f"--numbered {zeros}", zeros, 0.2),
    ("PTX with wild strays", f"--columns ptx {strays}", strays, 9),
]

scans = [bare, zeros, strays] + [options for _, options, _, _ in cases]
with ThreadPoolExecutor(4) as pool:
    bits = dict(zip(scans, pool.map(bits_a_line, scans)))

for name, options, without, most in cases:
    added = bits[options] - bits[without]
    print(f"{name} adds {added:.3f} bits a point")
    assert added <= most, name


def memory_to_unpack(text):
    Path("scan.swp").write_bytes(round_trip(text))
    return peak_memory("scan.swp", len(text))


if can_read_memory:
    # A column takes about 90 KB, and a line may have 21 of them.
    text = scan("--step 0.4 --azimuth 0 90")
    none, one, twelve = (memory_to_unpack(text.replace(b"\n", b" 7" * n + b"\n")) for n in (0, 1, 12))
    print(f"unpacking takes {none} KB bare, {one} with a number and {twelve} with twelve")
    assert one < none + 768 and twelve < none + 2048
