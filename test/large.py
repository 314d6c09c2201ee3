#!/usr/bin/env python3
# Plays a teacher who answers each question truthfully: for a class with pictures of a camera's
# size, for a whole school's work in one roll, with and without --named, and with slow retakes
# that cancel missed pieces.
import os
import random
import re
import struct
import subprocess
import time


def photo(seconds, size):
    taken = time.strftime("%Y:%m:%d %H:%M:%S", time.gmtime(1_799_226_000 + seconds))
    exif = b"Exif\0\0II*\0" + struct.pack("<IHHHIII", 8, 1, 0x8769, 4, 1, 26, 0)
    exif += struct.pack("<HHHIII", 1, 0x9003, 2, 20, 44, 0) + taken.encode() + b"\0"
    return b"\xff\xd8\xff\xe1" + struct.pack(">H", len(exif) + 2) + exif + bytes(size)


def picture_of(copy, folder, is_named):
    prefix = f"{folder} - " if is_named and folder != "unsorted" else ""
    assert copy.startswith(prefix), (folder, copy)
    return copy.removeprefix(prefix)


# Writes a sheet with a row for each of the `counts`, and a roll with a picture for each (pupil,
# pause before it) of the `pictures`. Returns the command to preview them, and whose each picture is.
def write_lesson(name, counts, pictures, size):
    os.makedirs(f"{name}/roll")
    with open(f"{name}/sheet.csv", "w") as sheet:
        sheet.writelines(f"Pupil {pupil},{count}\n" for pupil, count in enumerate(counts))

    owners, seconds = {}, 0
    for at, (pupil, pause) in enumerate(pictures):
        seconds += pause
        picture = f"IMG_{at:04}.jpg"
        owners[picture] = f"Pupil {pupil}"
        with open(f"{name}/roll/{picture}", "wb") as file:
            file.write(photo(seconds, size))

    return [os.environ["PROGRAM"], f"{name}/roll", f"{name}/sheet.csv", f"{name}/out"], owners


# The teacher copies on every run, and only ever answers with --identify.
def settle_by_identifying(name, pupils, late_retakes, size, is_named=False):
    rng = random.Random(name)
    counts = [rng.randint(1, 3) for _ in range(pupils)]
    pieces = [pupil for pupil, count in enumerate(counts) for _ in range(count)]
    retaken = rng.sample(range(len(pieces)), late_retakes)
    pictures = [
        (pupil, pause)
        for at, pupil in enumerate(pieces)
        for pause in [20] + [2] * rng.randint(0, 1) + [9] * (at in retaken)
    ]

    command, owners = write_lesson(name, counts, pictures, size)
    command += ["--copy"] + ["--named"] * is_named
    questions = 0
    while True:
        printed = subprocess.run(command, check=True, capture_output=True, text=True).stdout
        filed = [
            (picture_of(copy, folder, is_named), folder)
            for folder in os.listdir(f"{name}/out")
            for copy in os.listdir(f"{name}/out/{folder}")
            if not copy.startswith(".")
        ]
        assert sorted(picture for picture, _ in filed) == sorted(owners)
        assert all(folder in (owners[picture], "unsorted") for picture, folder in filed)
        asked = re.search(r"Identify (\S+) next", printed)
        if not asked:
            break
        command += ["--identify", f"{asked[1]}={owners[asked[1]]}"]
        questions += 1
        assert questions <= late_retakes * pupils.bit_length()

    assert dict(filed) == owners
    print(f"{name}: {len(owners)} pictures, {questions} questions")


# The teacher ties each suggested retake, identifies only when none is suggested, and copies last.
def settle_by_tying_retakes(name, pupils, late_retakes, missed):
    rng = random.Random(name)
    unlucky = rng.sample(range(pupils), late_retakes + missed)
    pictures = [
        (pupil, pause)
        for pupil in sorted(set(range(pupils)) - set(unlucky[late_retakes:]))
        for pause in [rng.randint(20, 40)] + [rng.randint(4, 9)] * (pupil in unlucky)
    ]

    command, owners = write_lesson(name, [1] * pupils, pictures, size=100)
    tied = questions = 0
    while True:
        printed = subprocess.run(command, check=True, capture_output=True, text=True).stdout
        hints = re.findall(r"(IMG\S+) \((?:Pupil \d+\), taken only )?\d+s after (IMG_\d+.jpg)", printed)
        asked = re.search(r"Identify (\S+) next", printed)
        if not hints and not asked:
            break
        for later, earlier in hints:
            assert owners[later] == owners[earlier]
            command += ["--retake", later]
            tied += 1
        if not hints:
            command += ["--identify", f"{asked[1]}={owners[asked[1]]}"]
            questions += 1
        assert tied <= late_retakes and questions <= missed * pupils.bit_length()

    subprocess.run(command + ["--copy"], check=True, capture_output=True)
    assert all(os.path.exists(f"{name}/out/{pupil}/{picture}") for picture, pupil in owners.items())
    print(f"{name}: {len(owners)} pictures, {tied} retakes tied, {questions} questions")


settle_by_identifying("class", pupils=15, late_retakes=2, size=4_000_000)
settle_by_identifying("school", pupils=300, late_retakes=2, size=100)
settle_by_identifying("named school", pupils=300, late_retakes=2, size=100, is_named=True)
settle_by_tying_retakes("retakes", pupils=30, late_retakes=3, missed=0)
settle_by_tying_retakes("canceled", pupils=30, late_retakes=1, missed=1)
settle_by_tying_retakes("school retakes", pupils=300, late_retakes=12, missed=1)
