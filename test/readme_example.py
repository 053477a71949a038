#!/usr/bin/env python3
# Runs README.md's example in a shell, and compares what it prints with what README.md shows.
import re
import shlex
import subprocess
import textwrap

from harness import PORTS, README, two_servers

section = README.split("## Filing and reviewing a report\n")[1].split("\n## ")[0]
blocks = re.findall(r"^    .*\n(?:\n?    .*\n)*", section, re.MULTILINE)
launch, set_up, main_job, shown = map(textwrap.dedent, blocks)
settings = dict(word.split("=", 1) for word in shlex.split(launch) if "=" in word)

with two_servers(**settings):
    commands = f"{{\n{set_up}}} > /dev/null\n{main_job}".replace(":8080", f":{PORTS[0]}")
    printed = subprocess.check_output(["bash", "-eo", "pipefail", "-c", commands], text=True, timeout=60)

assert printed == shown, printed
