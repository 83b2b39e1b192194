"""Checks that `unpack --first 1000` is right and quick. Usage: first_lines.py PROGRAM SCAN ARCHIVE"""

import itertools
import subprocess
import sys
import time

program, scan, archive = sys.argv[1:]
with open(scan, "rb") as lines:
    start = b"".join(itertools.islice(lines, 1000))


def seconds_for(run):
    began = time.monotonic()
    run()
    return time.monotonic() - began


def whole():
    subprocess.run([program, "unpack", archive], stdout=subprocess.DEVNULL, check=True)


def named():
    assert subprocess.check_output([program, "unpack", "--first", "1000", archive]) == start


def piped():
    with subprocess.Popen(["cat", archive], stdout=subprocess.PIPE) as writer:
        assert subprocess.check_output([program, "unpack", "--first", "1000"], stdin=writer.stdout) == start
    assert writer.returncode == 0, "the program that piped the archive in was cut off"


whole_seconds = seconds_for(whole)
for run in [named, piped]:
    seconds = min(seconds_for(run) for _ in range(10))  # A busy machine only ever adds time.
    print(f"--first 1000, {run.__name__}: {seconds:.3f} s, against {whole_seconds:.3f} s for all of it")
    assert seconds < whole_seconds / 10
