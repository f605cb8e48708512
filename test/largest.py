#!/usr/bin/env python3
"""Runs the built program on classes that fill the constant pool, and on one that would overflow it.

Each run takes about a second at most. The time limit catches work that grows faster than the input.
"""
import os
import random
import struct
import subprocess


def text(value):
    return struct.pack(">BH", 1, len(value)) + value.encode()


def class_file(constants, attributes=()):
    # Constant 2 is the class itself, which has no members.
    header = struct.pack(">IHHH", 0xCAFEBABE, 0, 61, len(constants) + 1)
    body = struct.pack(">7H", 0x21, 2, 0, 0, 0, 0, len(attributes)) + b"".join(attributes)
    return header + b"".join(constants) + body


def run(name, constants, *options, attributes=()):
    with open(f"{name}.class", "wb") as file:
        file.write(class_file(constants, attributes))
    command = [os.environ["PROGRAM"], "-r", "a.b=c.d.e", *options, f"{name}.class", "-o", name]
    return subprocess.run(command, capture_output=True, text=True, timeout=20)


def output(name):
    with open(f"{name}/X.class", "rb") as file:
        return file.read()


def pointer(tag, number):
    return struct.pack(">BH", tag, number)


CLASS, STRING = 7, 8
own_name = [text("X"), pointer(CLASS, 1)]

# Each name serves as a class and as a string, so it takes three numbers before and four after.
names = [f"{'N' * 2000}{index}" for index in range(16_383)]
before, after = list(own_name), list(own_name)
for index, name in enumerate(names):
    number, added = 3 + 3 * index, 3 + 3 * len(names) + index
    before += [text(f"a/b/{name}"), pointer(CLASS, number), pointer(STRING, number)]
    after += [text(f"a/b/{name}"), pointer(CLASS, added), pointer(STRING, number)]
after += [text(f"c/d/e/{name}") for name in names]
assert len(after) == 65_534

full = run("full", before)
assert full.returncode == 0, full.stderr
assert output("full") == class_file(after)
assert len(full.stdout.splitlines()) == len(names)

over = run("over", before + [text("one more")])
assert over.returncode == 1 and "more constants" in over.stderr, over.stderr
assert not os.path.exists("over")

# A string that's nothing but mentions, and grows to fill its constant.
longest = run("longest", own_name + [text("a.b " * 10_922 + "end"), pointer(STRING, 3)], "--strings")
assert longest.returncode == 0, longest.stderr
assert output("longest") == class_file(own_name + [text("c.d.e " * 10_922 + "end"), pointer(STRING, 3)])

# As many strings change as a pool can hold, in a class that has 40 MB after its pool.
strings = own_name + [text("Odd")]
for index in range(32_765):
    strings += [text(f"a.b.C{index}"), pointer(STRING, 4 + 2 * index)]
filler = random.Random(1).randbytes(40_000_000)
large = run("large", strings, "--strings", attributes=[struct.pack(">HI", 3, len(filler)) + filler])
assert large.returncode == 0, large.stderr
assert large.stdout.count(" changed from ") == 32_765

# Each string is as long as it can be, and has one spelling that --strings leaves, after many that it
# replaces or after a long run of backslashes.
strings = list(own_name)
for index in range(500):
    start = "a.b " * 10_000 if index % 2 else "\\" * 65_000
    strings += [text(f"{start} {index} -Da\\.b"), pointer(STRING, 3 + 2 * index)]
spelled = run("spelled", strings, "--strings")
assert spelled.returncode == 0, spelled.stderr
assert spelled.stdout.count(" mentions a.b: ") == 500

# The pool is full of classes whose packages become one in pairs.
pairs = list(own_name)
for index in range(16_383):
    for start in ["a/b", "c/d/e"]:
        pairs += [text(f"{start}/p{index}/A"), pointer(CLASS, len(pairs) + 1)]
colliding = run("colliding", pairs)
assert colliding.returncode == 0, colliding.stderr
line = "X.class: two packages that it names become c.d.e.p{}"
assert colliding.stdout.splitlines() == sorted(line.format(index) for index in range(16_383))
