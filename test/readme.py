#!/usr/bin/env python3
"""Runs the examples in README.md through the built program, $PROGRAM."""
import os
import pathlib
import re
import shutil
import subprocess

project = pathlib.Path(__file__).resolve().parent.parent
readme = (project / "README.md").read_text(encoding="utf-8")
shutil.copytree(project / "examples", "examples")


def run(arguments):
    return subprocess.run([os.environ["PROGRAM"], *arguments], capture_output=True, encoding="utf-8")


# Each command is followed by all that it prints.
commands = re.findall(r"^    tmp/main (.*)\n\n```text\n([^`]*)```", readme, flags=re.M)
assert len(commands) == readme.count("    tmp/main ") > 0
for command, output in commands:
    result = run(command.split())
    assert (result.stdout, result.stderr) == (output, ""), (command, result)

# Each piece of Go is a whole file. A comment at the end of a line quotes what's reported, and code
# that has none is clean.
files = re.findall(r"^```go\n([^`]*)```", readme, flags=re.M)
assert files
for code in files:
    pathlib.Path("a.go").write_text(code, encoding="utf-8")
    result = run(["a.go", "--word", "reg"] if "//bits:field" in code else ["a.go"])
    quotes = re.findall(r" // (.*)", code)
    collisions = [quote for quote in quotes if quote.startswith("collision: ")]
    assert all(quote in result.stdout + result.stderr for quote in quotes), (code, result)
    assert result.stdout.count(": collision: ") == len(collisions), (code, result)
    assert result.returncode == (2 if quotes != collisions else 1 if quotes else 0), (code, result)
