#!/usr/bin/env python3
"""Checks the jars that the built program reads and writes against Python's zipfile."""
import io
import os
import random
import subprocess
import zipfile


def run(*arguments):
    command = [os.environ["PROGRAM"], "-r", "com.old=v2", *arguments]
    return subprocess.run(command, capture_output=True, text=True, timeout=120)


def files_in(jar):
    with zipfile.ZipFile(jar) as archive:
        return {name: archive.read(name) for name in archive.namelist() if not name.endswith("/")}


def check_round_trip(name, files):
    """Runs the program on NAME.jar, which holds `files`, and then on its own output."""
    for source, target in [(f"{name}.jar", f"{name}-1.jar"), (f"{name}-1.jar", f"{name}-2.jar")]:
        done = run(source, "-o", target)
        assert done.returncode == 0, done.stderr
        assert files_in(target) == files, target


class Pipe(io.FileIO):
    """zipfile can't go back in this, so it puts each entry's sizes after its data."""

    def seek(self, *_):
        raise OSError()


# Contents that call for each kind of block, for long words and for runs from far back.
chance = random.Random(1)
words = [chance.randbytes(chance.randrange(1, 300)) for _ in range(300)]
samples = {
    "empty": b"",
    "short": b"hello hello",
    "é/random": chance.randbytes(200_000),
    "é/same": b"a" * 200_000,
    "é/skewed": bytes(min(255, int(chance.expovariate(0.3))) for _ in range(200_000)),
    "é/words": b"".join(chance.choices(words, k=3_000)),
}

for level in [None, 0, 1, 6, 9]:
    method = zipfile.ZIP_STORED if level is None else zipfile.ZIP_DEFLATED
    for opener in [io.FileIO, Pipe]:
        for is_wide in [False, True]:
            name = f"{level}-{opener.__name__}-{is_wide}"
            with opener(f"{name}.jar", "w") as file:
                with zipfile.ZipFile(file, "w", method, compresslevel=level) as archive:
                    archive.writestr("é/", b"")
                    for path, contents in samples.items():
                        with archive.open(path, "w", force_zip64=is_wide) as entry:
                            entry.write(contents)
            check_round_trip(name, samples)

# The count of entries outgrows its two bytes. The output has one more, for the folder.
for count in [65_533, 65_534, 65_535, 70_000]:
    files = {f"a/{number}": str(number).encode() for number in range(count)}
    with zipfile.ZipFile(f"{count}.jar", "w") as archive:
        for path, contents in files.items():
            archive.writestr(path, contents)
    check_round_trip(count, files)

# Every other file of the last jar is skipped by name.
skipped = sorted(files)[::2]
done = run(*(f"--skip={path}" for path in skipped), "70000.jar", "-o", "half.jar")
assert done.returncode == 0, done.stderr
assert done.stdout == "".join(f"{path}: file in 70000.jar was left out, as asked\n" for path in skipped)
assert files_in("half.jar") == {path: files[path] for path in sorted(files)[1::2]}
