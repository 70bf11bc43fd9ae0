#!/usr/bin/env python3
"""Checks that the examples in README.md have the inputs, and give the output, that it shows."""
import os
import re
import subprocess
import textwrap
from pathlib import Path

PROJECT = Path(__file__).resolve().parent.parent
README = (PROJECT / "README.md").read_text()


def shown_after(words):
    """Returns the indented lines that follow the paragraph which ends with these words."""
    found = re.search(re.escape(words) + r"\n\n((?:    .*\n|\n)+)", README)
    return textwrap.dedent(found[1]).rstrip("\n") + "\n"


def output_of(commands):
    return subprocess.run(["sh", "-ec", commands], check=True, stdout=subprocess.PIPE, text=True).stdout


for name in ["example/laptop.menus", "example/workstation.profile"]:
    assert shown_after(f"({name}):") == (PROJECT / name).read_text(), name

# The program is already built, so a link stands in for the first command.
build, commands = shown_after("in the project's folder:").split("\n", 1)
assert build == "stet build"
os.mkdir("tmp")
os.symlink(os.environ["PROGRAM"], "tmp/main")
os.symlink(PROJECT / "example", "example")
assert output_of(commands) == shown_after("and prints:")
assert Path("tmp/new.bin").read_bytes() == bytes.fromhex("00 00 01 01 60 6d 01") + bytes(9)

Path("profile").write_text("Turbo = on\n")
listing = output_of("tmp/main --put-back example/laptop.menus tmp/old.bin profile -o tmp/new.bin")
assert listing == shown_after("the profile `Turbo = on` then gives:")
assert Path("tmp/new.bin").read_bytes() == bytes.fromhex("00 00 00 00 60 6d 01") + bytes(9)
