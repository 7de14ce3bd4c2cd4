#!/usr/bin/env python3
# Runs the commands of README.md's example, and expects just the output that it shows.
import os
import pathlib
import re
import subprocess

project = pathlib.Path(__file__).resolve().parent.parent
readme = (project / "README.md").read_text(encoding="utf-8").replace("8400", os.environ["PORT"])
blocks = re.findall(r"```console\n(.*?)```", readme, re.DOTALL)


def split(transcript):
    """Returns its commands as a shell script, and then their output."""
    lines = transcript.splitlines(keepends=True)
    commands = [line.removeprefix("$ ") for line in lines if line.startswith("$ ")]
    return "".join(commands), "".join(line for line in lines if not line.startswith("$ "))


# This script starts in an empty folder, which is made to look like the project after its build.
os.symlink(project / "example", "example")
os.mkdir("tmp")
os.symlink(os.environ["PROGRAM"], "tmp/convert-burials")

serve, served = split(blocks[0])
convert, converted = split("".join(blocks[1:]))
capture = {"stdout": subprocess.PIPE, "stderr": subprocess.STDOUT, "encoding": "utf-8"}

# With exec, the process that's ended below is the servers' own, and not their shell.
with subprocess.Popen(["sh", "-c", serve.replace("python3", "exec python3")], **capture) as servers:
    try:
        first_line = servers.stdout.readline()
        printed = subprocess.run(["sh", "-c", convert], timeout=60, **capture).stdout
    finally:
        servers.terminate()
    logged = servers.stdout.read()

assert first_line == served, first_line
assert printed == converted, printed
assert logged.splitlines() == re.findall(r"^    (Saved .*)", readme, re.MULTILINE), logged
