#!/usr/bin/env python3
"""Runs README.md's example on the built server, and checks that it prints what's shown."""
import os
import pathlib
import re
import shutil
import subprocess

from harness import TOKEN, running_server

if not (shutil.which("curl") and shutil.which("jq")):
    pathlib.Path(os.environ["SKIP_FILE"]).write_text("the example needs curl and jq")
    raise SystemExit

readme = (pathlib.Path(__file__).parent.parent / "README.md").read_text(encoding="utf-8")

# Each block of commands may be followed by a block with what it prints.
blocks = re.findall(r"```sh\n(.*?)```\n(?:```text\n(.*?)```)?", readme, re.DOTALL)
script = "echo ---\n".join(commands for commands, _ in blocks)
with running_server():
    printed = subprocess.check_output(
        ["sh", "-e", "-c", script.replace("127.0.0.1:8080", os.environ["URL"])],
        env={**os.environ, "ADMIN_TOKEN": TOKEN},
        text=True,
    )

assert any(shown for _, shown in blocks), "README.md shows no output"
for (commands, shown), output in zip(blocks, printed.split("---\n"), strict=True):
    assert output == shown if shown else '"error"' not in output, f"{commands}printed:\n{output}"
