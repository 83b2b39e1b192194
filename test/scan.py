#!/usr/bin/env python3
"""Packs a short scan and a long one, and checks their size, the memory to unpack them, and the time
to unpack their first lines."""

import subprocess
import sys
from pathlib import Path

from helpers import can_read_memory, output_of, path_of, peak_memory, program, scan

# The long scan takes several batches.
texts = {"short": scan("--step 0.15 --azimuth 0 18"), "long": scan("--step 0.15")}
for name, text in texts.items():
    Path(f"{name}.xyz").write_bytes(text)
    output_of(program, "pack", f"{name}.xyz", "-o", f"{name}.swp")
    assert output_of(program, "unpack", f"{name}.swp") == text, name
    assert 8 * Path(f"{name}.swp").stat().st_size < 5 * text.count(b"\n"), f"{name} is over 5 bits a point"

info = output_of(program, "info", "long.swp").decode()
assert "scanner at 2041.317 5310.885 412.503, tilted 0.40°" in info, info
assert "by 0.1500°, and turns by 0.1500°" in info, info

subprocess.run([sys.executable, path_of("first_lines.py"), program, "long.xyz", "long.swp"], check=True)
output_of(program, "unpack", "--first", "2000000", "long.swp", "-o", "start.xyz")
assert Path("start.xyz").read_bytes() == output_of("head", "-n", "2000000", "long.xyz")

if can_read_memory:
    short, long = (peak_memory(f"{name}.swp", len(text)) for name, text in texts.items())
    assert long < short + 1024, f"20 times the points took {long} KB, against {short} KB"
