#!/usr/bin/env python3
"""Types README.md's example into bash, and checks that a new server gives the answers that it shows."""
import re
import subprocess
from pathlib import Path

from support.server import PORT, running_server

README = (Path(__file__).resolve().parent.parent / "README.md").read_text(encoding="utf-8")


def blocks(language):
    return "".join(re.findall(rf"^```{language}\n(.*?)^```$", README, re.MULTILINE | re.DOTALL))


def without_random_parts(answers):
    return re.sub(r"/[0-9a-f]{16}/", "/random/", answers)


if __name__ == "__main__":
    commands, shown = blocks("bash").replace("127.0.0.1/7000", f"127.0.0.1/{PORT}"), blocks("json")
    with running_server():
        printed = subprocess.run(["bash", "-e", "-c", commands], capture_output=True, text=True, timeout=30).stdout
    assert shown and without_random_parts(printed) == without_random_parts(shown), printed
