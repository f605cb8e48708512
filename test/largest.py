#!/usr/bin/env python3
"""Runs the built program on classes that fill the constant pool, and on one that would overflow it."""
import os
import struct
import subprocess


def text(value):
    return struct.pack(">BH", 1, len(value)) + value.encode()


def class_file(constants):
    # Constant 2 is the class itself, which has no members.
    header = struct.pack(">IHHH", 0xCAFEBABE, 0, 61, len(constants) + 1)
    return header + b"".join(constants) + struct.pack(">7H", 0x21, 2, 0, 0, 0, 0, 0)


def run(name, constants, *options):
    with open(f"{name}.class", "wb") as file:
        file.write(class_file(constants))
    command = [os.environ["PROGRAM"], "-r", "a.b=c.d.e", *options, f"{name}.class", "-o", name]
    return subprocess.run(command, capture_output=True, text=True)


def output(name):
    with open(f"{name}/X.class", "rb") as file:
        return file.read()


def pointer(tag, number):
    return struct.pack(">BH", tag, number)


CLASS, STRING = 7, 8
own_name = [text("X"), pointer(CLASS, 1)]

# Each name serves as a class and as a string, so it takes three numbers before and four after.
names = [f"{'N' * 2000}{index}" for index in range(16_383)]
before, after = list(own_name), list(own_name)
for index, name in enumerate(names):
    number, added = 3 + 3 * index, 3 + 3 * len(names) + index
    before += [text(f"a/b/{name}"), pointer(CLASS, number), pointer(STRING, number)]
    after += [text(f"a/b/{name}"), pointer(CLASS, added), pointer(STRING, number)]
after += [text(f"c/d/e/{name}") for name in names]
assert len(after) == 65_534

full = run("full", before)
assert full.returncode == 0, full.stderr
assert output("full") == class_file(after)
assert len(full.stdout.splitlines()) == len(names)

over = run("over", before + [text("one more")])
assert over.returncode == 1 and "more constants" in over.stderr, over.stderr
assert not os.path.exists("over")

# A string that's nothing but mentions, and grows to fill its constant.
longest = run("longest", own_name + [text("a.b " * 10_922 + "end"), pointer(STRING, 3)], "--strings")
assert longest.returncode == 0, longest.stderr
assert output("longest") == class_file(own_name + [text("c.d.e " * 10_922 + "end"), pointer(STRING, 3)])
