"""What the scripts share. They test the built program, whose path is in PROGRAM."""

import os
import re
import shlex
import subprocess
import sys

program = os.environ["PROGRAM"]
can_read_memory = os.path.exists("/proc/self/status")


def path_of(name):
    """Of another file in test/."""
    return os.path.join(os.path.dirname(__file__), name)


def output_of(*command, input=None):
    return subprocess.run(command, input=input, stdout=subprocess.PIPE, check=True).stdout


def scan(options):
    """Returns the text of a simulated scan. The options are tunnel.py's."""
    return output_of(sys.executable, path_of("tunnel.py"), *shlex.split(options))


def pack(text, *options):
    return output_of(program, "pack", *options, input=text)


def expect_unpacks(archive, text):
    assert output_of(program, "unpack", input=archive) == text, "the text didn't come back"


def round_trip(text, *options):
    """Returns the text's archive, once that has been unpacked and compared."""
    archive = pack(text, *options)
    expect_unpacks(archive, text)
    return archive


def peak_memory(archive_path, text_size):
    """Of unpacking, in KB. It's read while the last of the text is still to come out."""
    with subprocess.Popen([program, "unpack", archive_path], stdout=subprocess.PIPE) as child:
        child.stdout.read(text_size - 300_000)
        with open(f"/proc/{child.pid}/status") as status:
            peak = int(re.search(r"VmHWM:\s*(\d+)", status.read()).group(1))
        child.stdout.read()
    return peak
