#!/usr/bin/env python3
"""Checks that a run gives the exact block and the whole listing, or else writes nothing.

It tries each way of naming OUT with each place that standard output can go.
"""
import os
import subprocess
from pathlib import Path

BLOCK = b"A"
LISTING = b"""requested Level: 0 -> 65
byte      0x0000: 00 -> 41
edits     1 requested and 0 extra, with 1 byte changed
"""

Path("menus").write_text("size 1\nnumber Level at 0\n")
Path("block").write_bytes(b"\0")
Path("profile").write_text("Level = 65\n")
os.symlink("listing", "soft_link")
os.symlink("/dev/stdout", "stream_link")

STREAM_NAMES = ["/dev/stdout", "/dev/fd/1", "stream_link"]
FILE_NAMES = ["listing", "./listing", "soft_link", "hard_link"]


def run(out, redirection):
    """Returns the exit code, and what reached standard output."""
    for name in ["listing", "hard_link", "new"]:
        Path(name).unlink(missing_ok=True)
    Path("listing").touch()
    os.link("listing", "hard_link")
    command = f'"$PROGRAM" menus block profile -o {out} {redirection}'
    result = subprocess.run(command, shell=True, capture_output=True)
    return result.returncode, Path("listing").read_bytes() if redirection else result.stdout


for redirection in ["", "> listing", ">> listing"]:
    for out in STREAM_NAMES + FILE_NAMES + ["new", "/dev/null"]:
        outcome = run(out, redirection)
        is_one_place = out in STREAM_NAMES or (redirection and out in FILE_NAMES)
        assert outcome == ((2, b"") if is_one_place else (0, LISTING)), (out, redirection, outcome)
        if not is_one_place and out != "/dev/null":
            assert Path(out).read_bytes() == BLOCK, (out, redirection)

# Both may be thrown away, to see from the exit code whether a profile is possible.
assert run("/dev/null", "> /dev/null") == (0, b"")
