#!/usr/bin/env python3
# Pastes each suggested option into a real shell, for pictures with awkward names.
import os
import random
import subprocess
import tempfile


def answer_every_question(names):
    lesson = os.fsencode(tempfile.mkdtemp(dir="."))
    os.mkdir(lesson + b"/roll")
    with open(lesson + b"/sheet.csv", "w") as sheet:
        sheet.write("Ann,1\n")
    for name in names:
        with open(lesson + b"/roll/" + name, "wb") as picture:
            picture.write(name)

    # No picture has a capture time, so each is asked about once.
    command = b'"$0" roll sheet.csv out --copy'
    for _ in range(len(names) + 1):
        shell = ["bash", "-c", command, os.path.abspath(os.environ["PROGRAM"])]
        run = subprocess.run(shell, cwd=lesson, capture_output=True)
        assert run.returncode == 0, (names, run.stderr)
        advice = run.stdout.splitlines()[-1]
        command += advice.removesuffix(b"NAME") + b"Ann"

    assert advice.startswith(b"Nothing is in doubt."), (names, advice)
    assert set(os.listdir(lesson + b"/out/Ann")) == {b".portfolio", *names}, names


answer_every_question([b"caf\xe9.jpg"])
answer_every_question([b"cat.jpg", b"cat.jpg=s400.jpg"])

parts = [b"a", b"7", b".jpg", b"=", b"-", b" ", b"'", b'"', b"\\", b"$", b"!", b"*", b"\n", b"\x1b"]
parts += [b"\xe8", b"\xe9", "é".encode(), "\u202e".encode(), "\u200f".encode(), b".jpg="]
rng = random.Random(1)
for _ in range(40):
    # Each name may go on from the one before it.
    names, stem = set(), b""
    for _ in range(3):
        stem += b"".join(rng.choices(parts, k=rng.randint(1, 3)))
        stem = stem.lstrip(b".") or b"a"
        names.add(stem + b".jpg")
    answer_every_question(names)
