#!/usr/bin/env python3
"""Tries each way of giving the program its input with each way of giving it its output."""

import itertools
import os
import pty
import socket
import subprocess
from pathlib import Path

program = os.environ["PROGRAM"]
scan = b"X Y Z\n1.000 2.000 3.000\n"
archive = subprocess.run([program, "pack"], input=scan, stdout=subprocess.PIPE, check=True).stdout
contents = {"pack": scan, "unpack": archive, "info": archive}

# In the last, the shell has already read a line, as a script does to drop a header.
inputs = ["{run} in", "{run} < in", "{run} - < in", "{run} /dev/stdin < in", "{run} <> in"]
inputs += ["{{ read -r header; {run}; }} < in"]
outputs = ["-o {0}", ">> {0}", "1<> {0}", "-o - >> {0}", "-o /dev/stdout >> {0}"]

Path("in").touch()
os.link("in", "hard")
os.symlink("in", "soft")
for command, source, target in itertools.product(contents, inputs, outputs):
    for name in ["in", "hard", "soft", "other"]:
        header = b"header\n" if "header" in source else b""
        Path("in").write_bytes(header + contents[command])
        Path("other").write_bytes(b"")
        line = source.format(run=f'"$PROGRAM" {command} {target.format(name)}')
        result = subprocess.run(line, shell=True, stderr=subprocess.PIPE)
        assert Path("in").read_bytes() == header + contents[command], f"{line} changed its input"
        if name == "other":
            assert result.returncode == 0 and Path("other").read_bytes(), line
        else:
            assert result.returncode == 2 and b"would replace the input" in result.stderr, line

# `unpack --first` and `info` replace no archive, whatever they read and however -o names it.
Path("another").write_bytes(archive)
sources = ["cat in | {run}", "cat in | {run} /dev/stdin", "{run} another", "{run} < another"]
sources += ["{run} missing", "echo junk | {run}"]
targets = ["-o in", "--out ./hard", "-o soft", "-o /dev/stdout >> in"]
for command, source, target, kept in itertools.product(
    ["unpack --first 0", "unpack --first 9", "info"], sources, targets, [archive, archive[:4]]
):
    Path("in").write_bytes(kept)
    line = source.format(run=f'"$PROGRAM" {command} {target}')
    result = subprocess.run(line, shell=True, stderr=subprocess.PIPE)
    assert Path("in").read_bytes() == kept, f"{line} replaced an archive"
    assert result.returncode == 2 and b"would replace an archive" in result.stderr, line

# Only a regular file is looked into. To read a named pipe would be to wait for ever.
os.mkfifo("pipe")
with subprocess.Popen([program, "unpack", "--first", "1", "another", "-o", "pipe"]):
    assert subprocess.check_output(["cat", "pipe"], timeout=60) == b"X Y Z\n"

# A socket or a terminal can be both, since what's written to it isn't what's read.
ours, theirs = socket.socketpair()
ours.sendall(scan)
ours.shutdown(socket.SHUT_WR)
subprocess.run([program, "pack"], stdin=theirs, stdout=theirs, check=True)
theirs.close()
assert ours.makefile("rb").read() == archive

keyboard, terminal = pty.openpty()
os.write(keyboard, scan + b"\x04")
subprocess.run([program, "pack"], stdin=terminal, stdout=terminal, check=True, timeout=60)
