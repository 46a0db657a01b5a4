#!/usr/bin/env python3
"""Runs each example in the README, and checks that it prints what's shown."""
import pathlib
import re
import subprocess

readme = pathlib.Path("README.md").read_text()
examples = re.findall(r"```stet\n(.*?)```\n```text\n(.*?)```", readme, re.S)
assert len(examples) == readme.count("```stet") > 0

program = pathlib.Path("tmp/example.stet")
program.parent.mkdir(exist_ok=True)
for source, shown in examples:
    # Inside the package, it's imported without the scope that a user adds it under.
    program.write_text(source.replace("import local/bundles", "import bundles"))
    printed = subprocess.run(["stet", "run", program], stdout=subprocess.PIPE, text=True, check=True)
    assert printed.stdout == shown, printed.stdout
