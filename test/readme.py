#!/usr/bin/env python3
"""Runs README.md's sessions, in order, against the built server. Each request has to succeed."""
import os, re, shutil, subprocess, sys
from pathlib import Path

from client import Server

PROJECT = Path(__file__).resolve().parent.parent

if not shutil.which("curl"):
    Path(os.environ["SKIP_FILE"]).write_text("the sessions need curl")
    sys.exit()

sessions = "".join(re.findall(r"```sh\n(.*?)```", (PROJECT / "README.md").read_text(), re.DOTALL))
script = 'curl() { command curl --fail "$@"; }\n' + sessions.replace("127.0.0.1:8080", os.environ["URL"])
with Server():
    printed = subprocess.check_output(["bash", "-e", "-o", "pipefail", "-c", script], cwd=PROJECT, text=True)
    assert '"credits":["City Museum"]' in printed, "no visitor was sent the caption"
