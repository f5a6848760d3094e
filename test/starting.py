#!/usr/bin/env python3
"""Checks that the program only starts with an ADMIN_TOKEN that's long enough, and then says that it's well."""
import os
import subprocess

from service import running, status_of

unset = {name: value for name, value in os.environ.items() if name != "ADMIN_TOKEN"}
for settings in [unset, unset | {"ADMIN_TOKEN": "x" * 15}]:
    ended = subprocess.run([os.environ["PROGRAM"]], env=settings, stderr=subprocess.PIPE, text=True, timeout=60)
    assert ended.returncode == 2 and "ADMIN_TOKEN" in ended.stderr, ended

with running():
    assert status_of(None, "GET", "/healthz") == 200
