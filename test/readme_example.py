#!/usr/bin/env python3
"""Runs the example in README.md, and compares what it prints, apart from the times."""
import os
import pathlib
import re
import shutil
import subprocess

project = pathlib.Path(__file__).resolve().parent.parent
readme = (project / "README.md").read_text(encoding="utf-8")
commands, shown = re.search(r"```sh\n(.*?)```.*?```text\n(.*?)```", readme, re.S).groups()


def without_times(text):
    return re.sub(r"\d{4}-\d\d-\d\dT[\d:]{8}Z", "TIME", text)


shutil.copytree(project / "example", "example")
os.mkdir("tmp")
os.symlink(os.environ["PROGRAM"], "tmp/main")
os.environ.pop("SMTP_LOGIN", None)
printed = subprocess.run(["sh", "-ec", commands], stdout=subprocess.PIPE, text=True, check=True)
assert without_times(printed.stdout) == without_times(shown), printed.stdout
