#!/usr/bin/env python3
"""Packs scans with further columns, and checks what each adds to the size and to the memory."""

import os
import re
import subprocess
import sys
from concurrent.futures import ThreadPoolExecutor

program = os.environ["PROGRAM"]
tunnel = os.path.join(os.path.dirname(__file__), "tunnel.py")


def output_of(*command, input=None):
    return subprocess.run(command, input=input, stdout=subprocess.PIPE, check=True).stdout


def scan(*options):
    return output_of(sys.executable, tunnel, "--step", "0.4", *options)


def pack(text, skip=0):
    archive = output_of(program, "pack", "--skip", str(skip), input=text)
    assert output_of(program, "unpack", input=archive) == text
    return archive


def bits_a_line(options):
    text = scan(*options)
    return 8 * len(pack(text, skip=int("--numbered" in options))) / text.count(b"\n")


bare, zeros, strays = (), ("--filler", "0 0 0"), ("--strays", "0.02")

# The limits are the owner's, and the last three hold missed beams and strays to the same ones.
cases = [
    ("intensity", ("--columns", "intensity"), bare, 8),
    ("PTX's intensity", ("--columns", "ptx"), bare, 9),
    ("colour", ("--columns", "colour"), bare, 12),
    ("bands", ("--columns", "bands"), bare, 1),
    ("a class code", ("--columns", "class"), bare, 3.1),
    ("a constant", ("--columns", "constant"), bare, 0.05),
    ("a point number", ("--numbered",), bare, 0.2),
    ("PTX with fillers", ("--columns", "ptx", "--filler", "0 0 0 0.500000"), zeros, 9),
    ("a point number with fillers", ("--numbered", *zeros), zeros, 0.2),
    ("PTX with wild strays", ("--columns", "ptx", *strays), strays, 9),
]

scans = [bare, zeros, strays] + [options for _, options, _, _ in cases]
with ThreadPoolExecutor(4) as pool:
    bits = dict(zip(scans, pool.map(bits_a_line, scans)))

for name, options, without, most in cases:
    added = bits[options] - bits[without]
    print(f"{name} adds {added:.3f} bits a point")
    assert added <= most, name


def peak_memory(text, skip=0):
    """In KB. It's read while the last of the text is still to come out."""
    with open("scan.swp", "wb") as file:
        file.write(pack(text, skip))
    with subprocess.Popen([program, "unpack", "scan.swp"], stdout=subprocess.PIPE) as child:
        child.stdout.read(len(text) - 300_000)
        with open(f"/proc/{child.pid}/status") as status:
            peak = int(re.search(r"VmHWM:\s*(\d+)", status.read()).group(1))
        child.stdout.read()
    return peak


if os.path.exists("/proc/self/status"):
    # A column takes about 90 KB, and a line may have 21 of them.
    text = scan("--azimuth", "0", "90")
    none, one, twelve = (peak_memory(text.replace(b"\n", b" 7" * n + b"\n")) for n in (0, 1, 12))
    print(f"unpacking takes {none} KB bare, {one} with a number and {twelve} with twelve")
    assert one < none + 768 and twelve < none + 2048
