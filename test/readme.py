#!/usr/bin/env python3
# Runs README.md's examples in one shell, and checks that they print just what it shows.
import os
import pathlib
import subprocess

PROJECT = pathlib.Path(__file__).resolve().parent.parent

# An example is indented. Its commands begin with $, and its other lines are what they print.
readme = (PROJECT / "README.md").read_text(encoding="utf-8")
lines = [line[4:] for line in readme.splitlines() if line.startswith("    ")]
commands = [line[2:] for line in lines if line.startswith("$ ")]
shown = [line for line in lines if not line.startswith("$ ")]

# The program is built already, and this script has a port of its own.
commands.remove("stet build")
os.mkdir("tmp")
os.symlink(os.environ["PROGRAM"], "tmp/main")
os.symlink(PROJECT / "demo", "demo")
script = "\n".join(["set -e", "trap 'kill $!' EXIT", *commands]).replace("8000", os.environ["PORT"])

# A busy machine may need more than a second to start the server.
script = script.replace("sleep 1", "sleep 5")

run = subprocess.run(
    ["sh", "-c", script], stdout=subprocess.PIPE, stderr=subprocess.STDOUT, encoding="utf-8", timeout=120
)
printed = [line for line in run.stdout.replace("\ufeff", "").splitlines() if line]
assert run.returncode == 0 and printed == shown, run.stdout
