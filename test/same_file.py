#!/usr/bin/env python3
"""Checks which outputs are refused: the input, by any name or route, and for `unpack --first` and
`info`, an archive. Also that a copy, a named pipe, a socket or a terminal is mistaken for neither."""

import itertools
import os
import pty
import socket
import subprocess
from pathlib import Path

from helpers import output_of, pack, program

scan = b"X Y Z\n1.000 2.000 3.000\n"
archive = pack(scan)
jobs = [("pack", scan), ("pack", archive), ("unpack", archive), ("info", archive)]

# In the last, the shell has already read a line, as a script does to drop a header.
inputs = ["{run} in", "{run} < in", "{run} - < in", "{run} /dev/stdin < in", "{run} <> in"]
inputs += ["{run} in < in", "{{ read -r header; {run}; }} < in"]
outputs = ["-o {0}", ">> {0}", "1<> {0}", "-o - >> {0}", "-o /dev/stdout >> {0}"]

Path("in").touch()
os.link("in", "hard")
os.symlink("in", "soft")
for (command, content), source, target in itertools.product(jobs, inputs, outputs):
    for name in ["in", "hard", "soft", "other"]:
        header = b"header\n" if "header" in source else b""
        Path("in").write_bytes(header + content)
        Path("other").write_bytes(b"")
        line = source.format(run=f'"$PROGRAM" {command} {target.format(name)}')
        result = subprocess.run(line, shell=True, stderr=subprocess.PIPE)
        for alias in ["in", "hard", "soft"]:
            assert Path(alias).read_bytes() == header + content, f"{line} changed its input"
        if name == "other":
            assert result.returncode == 0 and Path("other").read_bytes(), line
        else:
            assert result.returncode == 2 and b"the output would replace the input" in result.stderr, line

# A file that only has the same bytes isn't the input, and nor is a new one.
Path("in").write_bytes(archive)
Path("copy").write_bytes(archive)
for name in ["copy", "new"]:
    output_of("sh", "-c", f'"$PROGRAM" unpack -o {name} < in')
    assert Path(name).read_bytes() == scan, name

# `unpack --first` and `info` replace no archive, whatever they read and however -o names it.
Path("another").write_bytes(archive)
sources = ["cat in | {run}", "cat in | {run} /dev/stdin", "{run} another", "{run} < another"]
sources += ["{run} missing", "echo junk | {run}"]
targets = ["-o in", "--out ./hard", "-o soft", "-o /dev/stdout >> in"]
for command, source, target, kept in itertools.product(
    ["unpack --first 0", "unpack --first 9", "info"], sources, targets, [archive, archive[:4]]
):
    Path("in").write_bytes(kept)
    line = source.format(run=f'"$PROGRAM" {command} {target}')
    result = subprocess.run(line, shell=True, stderr=subprocess.PIPE)
    assert Path("in").read_bytes() == kept, f"{line} replaced an archive"
    assert result.returncode == 2 and b"would replace an archive" in result.stderr, line

# Only a regular file is looked into. To read a named pipe would be to wait for ever.
os.mkfifo("pipe")
with subprocess.Popen([program, "unpack", "--first", "1", "another", "-o", "pipe"]):
    assert subprocess.check_output(["cat", "pipe"], timeout=60) == b"X Y Z\n"

# A socket or a terminal can be both, since what's written to it isn't what's read.
ours, theirs = socket.socketpair()
ours.sendall(scan)
ours.shutdown(socket.SHUT_WR)
subprocess.run([program, "pack"], stdin=theirs, stdout=theirs, check=True)
theirs.close()
assert ours.makefile("rb").read() == archive

keyboard, terminal = pty.openpty()
os.write(keyboard, scan + b"\x04")
subprocess.run([program, "pack"], stdin=terminal, stdout=terminal, check=True, timeout=60)
