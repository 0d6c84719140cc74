#!/usr/bin/env python3
"""Runs README.md's demo against the built server, and checks that it prints what's shown there."""
import os
import pathlib
import re
import subprocess

project = pathlib.Path(__file__).resolve().parent.parent
port = os.environ["PORT"]
readme = (project / "README.md").read_text()
examples = re.findall(r"^    \$ (.*)\n((?:    [^$].*\n)+)", readme, re.MULTILINE)
assert examples, "README.md has no demo"

command = [os.environ["PROGRAM"], "--listen", f"127.0.0.1:{port}"]
with subprocess.Popen(command, stdout=subprocess.PIPE) as server:
    try:
        assert server.stdout.readline(), "the server didn't start"
        for example, shown in examples:
            script, *arguments = example.replace("9000", port).split()
            printed = subprocess.check_output([project / script, *arguments], text=True, timeout=30)
            expected = [line[4:] for line in shown.splitlines()]
            assert printed.splitlines() == expected, f"{example} printed:\n{printed}"
    finally:
        server.terminate()
