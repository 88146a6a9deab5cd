#!/usr/bin/env python3
"""Runs README.md's `sh` blocks in one shell. Each `json` block is the last answer before it."""
import json, os, pathlib, re, subprocess

from harness import ADMIN, running

readme = (pathlib.Path(__file__).resolve().parent.parent / "README.md").read_text("utf-8")
blocks = re.findall(r"```(sh|json)\n(.*?)```", readme, re.DOTALL)
shown = [json.loads(text) for kind, text in blocks if kind == "json"]
script = "".join(text if kind == "sh" else "echo SHOWN\n" for kind, text in blocks)
script = script.replace("127.0.0.1:8080", os.environ["URL"])

with running():
    settings = {**os.environ, "ADMIN_TOKEN": ADMIN}
    printed = subprocess.check_output(["sh", "-ec", script], env=settings, text=True)

assert '"error"' not in printed, printed
lines = re.sub(r'(_at": ?)"[^"]*"', r'\1"…"', printed).splitlines()
answers = [json.loads(lines[at - 1]) for at, line in enumerate(lines) if line == "SHOWN"]
assert shown and answers == shown, printed
