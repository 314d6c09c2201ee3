#!/usr/bin/env python3
# Pastes each suggested option into a real shell, for pictures with awkward names.
import os
import random
import subprocess
import tempfile


def new_lesson(rows, names):
    lesson = os.fsencode(tempfile.mkdtemp(dir="."))
    os.mkdir(lesson + b"/roll")
    with open(lesson + b"/sheet.csv", "w") as sheet:
        sheet.write(rows)
    for name in names:
        with open(lesson + b"/roll/" + name, "wb") as picture:
            picture.write(name)
    return lesson


def lines_from(command, lesson):
    shell = ["bash", "-c", command, os.path.abspath(os.environ["PROGRAM"])]
    run = subprocess.run(shell, cwd=lesson, capture_output=True)
    assert run.returncode == 0, (command, run.stderr)
    return run.stdout.splitlines()


def answer_every_question(names):
    lesson = new_lesson("Ann,1\n", names)

    # No picture has a capture time, so each is asked about once.
    command = b'"$0" roll sheet.csv out --copy'
    for _ in range(len(names) + 1):
        advice = lines_from(command, lesson)[-1]
        command += advice.removesuffix(b"NAME") + b"Ann"

    assert advice.startswith(b"Nothing is in doubt."), (names, advice)
    assert set(os.listdir(lesson + b"/out/Ann")) == {b".portfolio", *names}, names


def answer_a_check(earlier, later):
    lesson = new_lesson("Ann,1\nBen,1\n", [earlier, later])
    for name, seconds in [(earlier, 1_799_226_000), (later, 1_799_226_006)]:
        os.utime(lesson + b"/roll/" + name, (seconds, seconds))

    command = b'"$0" roll sheet.csv out --file-times --short 10s --copy'
    *_, retake, _, identify = lines_from(command, lesson)
    lines_from(command + retake, lesson)
    assert set(os.listdir(lesson + b"/out/unsorted")) == {b".portfolio", earlier, later}, retake

    identify = identify.replace(b"NAME", b"Ann", 1).replace(b"NAME", b"Ben")
    assert lines_from(command + identify, lesson)[-1].startswith(b"Nothing is in doubt."), identify
    assert set(os.listdir(lesson + b"/out/Ben")) == {b".portfolio", later}, identify


def join_across_a_blur(blur):
    lesson = new_lesson("Ann,1\nBen,1\n", [b"first.jpg", blur, b"again.jpg"])
    for at, name in enumerate([b"first.jpg", blur, b"again.jpg"]):
        os.utime(lesson + b"/roll/" + name, (1_799_226_000 + 20 * at,) * 2)

    left_out = b"$'./" + b"".join(b"\\x%02x" % byte for byte in blur) + b"=-'"
    command = b'"$0" roll sheet.csv out --file-times --copy --retake again.jpg -i ' + left_out
    [hint] = [line for line in lines_from(command, lesson) if b" is a retake only of " in line]
    lines_from(command + hint.partition(b"first.jpg, add")[2].removesuffix(b" too."), lesson)
    assert set(os.listdir(lesson + b"/out/unsorted")) == {b".portfolio", b"first.jpg", b"again.jpg"}


answer_a_check(b"-1.jpg", b"--copy=.jpg")
answer_a_check(b"caf\xe9.jpg", b"-caf\xe8.jpg")
answer_every_question([b"caf\xe9.jpg"])
answer_every_question([b"cat.jpg", b"cat.jpg=s400.jpg"])

parts = [b"a", b"7", b".jpg", b"=", b"-", b" ", b"'", b'"', b"\\", b"$", b"!", b"*", b"\n", b"\x1b"]
parts += [b"\xe8", b"\xe9", "é".encode(), "\u202e".encode(), "\u200f".encode(), b".jpg="]
rng = random.Random(1)
for _ in range(40):
    # Each name may go on from the one before it.
    names, stem = set(), b""
    for _ in range(3):
        stem += b"".join(rng.choices(parts, k=rng.randint(1, 3)))
        stem = stem.lstrip(b".") or b"a"
        names.add(stem + b".jpg")
    answer_every_question(names)
    answer_a_check(*sorted(names)[:2])
    answer_a_check(*sorted(names)[:-3:-1])
    join_across_a_blur(max(names))
