#!/usr/bin/env python3
"""Runs README.md's month, and expects each reply to have what's in the comment beside it."""
import os, pathlib, re, secrets, subprocess
from served import PORT, server

ADMIN_TOKEN = secrets.token_hex(16)
README = pathlib.Path(__file__).resolve().parent.parent / "README.md"
_start, month = re.findall(r"```sh\n(.*?)```", README.read_text(), re.DOTALL)

with server(ADMIN_TOKEN):
    env = {**os.environ, "ADMIN_TOKEN": ADMIN_TOKEN, "URL": f"http://127.0.0.1:{PORT}"}
    replies = subprocess.check_output(["sh", "-ec", month], env=env, text=True).splitlines()

requests = [line for line in month.splitlines() if line.startswith("send ")]
assert requests and len(replies) == len(requests), replies
for request, reply in zip(requests, replies):
    assert request.partition("# ")[2] in reply, (request, reply)
