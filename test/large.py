#!/usr/bin/env python3
# Plays a teacher who answers each question truthfully: for a class with pictures of a camera's
# size, and for a whole school's work in one roll.
import os
import random
import re
import struct
import subprocess
import time


def photo(seconds, size):
    taken = time.strftime("%Y:%m:%d %H:%M:%S", time.gmtime(1_799_226_000 + seconds))
    exif = b"Exif\0\0II*\0" + struct.pack("<IHHHIII", 8, 1, 0x8769, 4, 1, 26, 0)
    exif += struct.pack("<HHHIII", 1, 0x9003, 2, 20, 44, 0) + taken.encode() + b"\0"
    return b"\xff\xd8\xff\xe1" + struct.pack(">H", len(exif) + 2) + exif + bytes(size)


def lesson(name, pupils, late_retakes, size):
    rng = random.Random(name)
    counts = [rng.randint(1, 3) for _ in range(pupils)]
    pieces = [f"Pupil {pupil}" for pupil, count in enumerate(counts) for _ in range(count)]
    retaken = rng.sample(range(len(pieces)), late_retakes)
    os.makedirs(f"{name}/roll")
    with open(f"{name}/sheet.csv", "w") as sheet:
        sheet.writelines(f"Pupil {pupil},{count}\n" for pupil, count in enumerate(counts))

    owners, seconds = {}, 0
    for at, pupil in enumerate(pieces):
        for pause in [20] + [2] * rng.randint(0, 1) + [9] * (at in retaken):
            seconds += pause
            picture = f"IMG_{len(owners):04}.jpg"
            owners[picture] = pupil
            with open(f"{name}/roll/{picture}", "wb") as file:
                file.write(photo(seconds, size))

    command = [os.environ["PROGRAM"], f"{name}/roll", f"{name}/sheet.csv", f"{name}/out", "--copy"]
    questions = 0
    while True:
        printed = subprocess.run(command, check=True, capture_output=True, text=True).stdout
        filed = [
            (picture, folder)
            for folder in os.listdir(f"{name}/out")
            for picture in os.listdir(f"{name}/out/{folder}")
            if not picture.startswith(".")
        ]
        assert sorted(picture for picture, _ in filed) == sorted(owners)
        assert all(folder in (owners[picture], "unsorted") for picture, folder in filed)
        asked = re.search(r"Identify (\S+) next", printed)
        if not asked:
            break
        command += ["--identify", f"{asked[1]}={owners[asked[1]]}"]
        questions += 1
        assert questions <= late_retakes * pupils.bit_length()

    assert dict(filed) == owners
    print(f"{name}: {len(owners)} pictures, {questions} questions")


lesson("class", pupils=15, late_retakes=2, size=4_000_000)
lesson("school", pupils=300, late_retakes=2, size=100)
