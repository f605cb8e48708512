#!/usr/bin/env python3
"""Copies more than a million files, which is the library's default limit for an output folder.

This takes minutes, so the gate doesn't run it. Give it the built program:

    stet build && slow/many_files.py tmp/main
"""
import os
import subprocess
import sys
import tempfile

FOLDERS, FILES_IN_EACH = 1_001, 1_000

with tempfile.TemporaryDirectory() as top:
    for folder in range(FOLDERS):
        os.makedirs(f"{top}/in/a/{folder}")
        for file in range(FILES_IN_EACH):
            open(f"{top}/in/a/{folder}/{file}", "w").close()

    subprocess.run([sys.argv[1], "-r", "a=b", f"{top}/in", "-o", f"{top}/out"], check=True)
    assert sum(len(files) for _, _, files in os.walk(f"{top}/out/b")) == FOLDERS * FILES_IN_EACH
