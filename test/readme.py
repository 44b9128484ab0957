#!/usr/bin/env python3
"""Checks that the README's example runs as shown, and that February follows from January."""
import json
import os
import re
import subprocess
from pathlib import Path

project = Path(__file__).resolve().parent.parent
readme = (project / "README.md").read_text()


def blocks(language):
    return re.findall(rf"^```{language}\n(.*?)^```$", readme, re.MULTILINE | re.DOTALL)


def output_of(command):
    command = command.replace("tmp/main", '"$PROGRAM"')
    settings = {**os.environ, "PROGRAM": os.path.abspath(os.environ["PROGRAM"])}
    return subprocess.check_output(command, shell=True, cwd=project, env=settings, text=True)


def example(name):
    return json.loads((project / "examples" / name).read_text())


assert len(blocks("console")) == 2
for block in blocks("console"):
    command, shown = block.removeprefix("$ ").split("\n", 1)
    assert output_of(command) == shown, f"README.md doesn't show what `{command}` prints"

january, changes = map(json.loads, blocks("json"))
assert example("january.json") == january
assert example("february.json") == {**january, **changes}

paid = json.loads(output_of("tmp/main --json examples/january.json"))["months"][0]
assert changes["payments"] == paid["payments"] and changes["opening_cash"] == paid["cash_left"]
