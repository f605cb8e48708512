#!/usr/bin/env python3
"""Reads and writes a jar of just 2 GB unpacked, and checks that one more byte is refused.

This takes over a minute, 5 GB of memory and 7 GB of disk, so the gate doesn't run it. Give it the
built program:

    stet build && slow/largest_jar.py tmp/main
"""
import filecmp
import os
import subprocess
import sys
import tempfile
import zipfile

PROGRAM = os.path.abspath(sys.argv[1])
FILES, SIZE = 32, 1 << 26


def run(*arguments):
    return subprocess.run([PROGRAM, "-r", "a=b", *arguments], capture_output=True, text=True)


def check_refused(jar, *arguments):
    refused = run(*arguments)
    assert refused.returncode == 1, refused.stderr
    assert refused.stderr == f"repackage: {jar}: it's over 2 GB unpacked\n", refused.stderr
    assert not os.path.exists(arguments[-1])


with tempfile.TemporaryDirectory() as top:
    os.chdir(top)
    with zipfile.ZipFile("full.jar", "w", zipfile.ZIP_DEFLATED, compresslevel=1) as archive:
        for number in range(FILES):
            archive.writestr(f"a/{number}", b"x" * SIZE)

    run("full.jar", "-o", "stored.jar").check_returncode()
    with zipfile.ZipFile("stored.jar") as archive:
        assert archive.testzip() is None
        assert sum(entry.file_size for entry in archive.infolist()) == FILES * SIZE

    run("stored.jar", "-o", "folder").check_returncode()
    assert [os.path.getsize(f"folder/b/{number}") for number in range(FILES)] == [SIZE] * FILES

    for source in ["stored.jar", "folder"]:
        run(source, "-o", "again.jar").check_returncode()
        assert filecmp.cmp("stored.jar", "again.jar", shallow=False)
        os.remove("again.jar")

    with open("folder/more", "w") as file:
        file.write("x")
    check_refused("over.jar", "folder", "-o", "over.jar")

    with zipfile.ZipFile("full.jar", "a") as archive:
        archive.writestr("more", b"x")
    check_refused("full.jar", "full.jar", "-o", "over")
