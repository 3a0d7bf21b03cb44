#!/usr/bin/env python3
"""Records a made-up sitting of about an hour, splits it, and checks each clip against what was said.

    long_session.py [LINE_COUNT]
"""
import array
import filecmp
import math
import mmap
import os
import random
import shutil
import subprocess
import sys
import time
import wave

RATE = 48_000
QUIET_LEVEL = 328
WORDS = "north door key dragon left you hear a river behind locked footsteps gold the cave".split()
rng = random.Random(1)


def pack(samples):
    return array.array("h", map(round, samples)).tobytes()


def make_syllable():
    count, pitch = int(RATE * rng.uniform(0.1, 0.28)), rng.uniform(85, 240)
    peak, step = rng.uniform(3_000, 15_000), 2 * math.pi * pitch / RATE
    return pack(
        peak * math.sin(math.pi * i / count) * (math.sin(step * i) + math.sin(3 * step * i) / 2)
        for i in range(count)
    )


def make_burst(peak, decay_seconds):
    decay = decay_seconds * RATE
    return pack(peak * rng.uniform(-1, 1) * math.exp(-i / decay) for i in range(int(6 * decay)))


SYLLABLES = [make_syllable() for _ in range(40)]
CLICK, LIP_SMACK, BREATH = make_burst(30_000, 0.012), make_burst(1_800, 0.001), make_burst(700, 0.05)


class Studio:
    """Writes a recording. Positions are in bytes."""

    def __init__(self, file):
        self.file = file

    def wait(self, seconds):
        # The hiss never repeats, so a clip can only match the recording in one place.
        count = int(RATE * seconds * rng.lognormvariate(0, 0.2))
        hiss = bytearray(2 * count)
        hiss[::2] = rng.randbytes(count)
        self.file.write(hiss)

    def say(self, sentences):
        self.wait(0.6)
        self.file.write(rng.choice([b"", b"", LIP_SMACK, BREATH]))
        self.wait(0.6)
        start = self.file.tell()
        for index, sentence in enumerate(sentences):
            if index > 0:
                self.wait(0.45)
            for _ in range(max(1, round(len(sentence) / 3 * rng.lognormvariate(0, 0.1)))):
                self.wait(rng.choice([0, 0.03, 0.08]))
                self.file.write(rng.choice(SYLLABLES))
        return start, self.file.tell()

    def stumble(self, sentences):
        start, _ = self.say(sentences[: rng.randint(1, len(sentences))])
        for pause in [0.4, 0.12]:
            self.wait(pause)
            self.file.write(CLICK)
        return start, self.file.tell()


def record(line_count):
    good, bad = [], []
    with open("session.raw", "wb") as raw, open("script.txt", "w") as script:
        studio = Studio(raw)
        for line in range(line_count):
            sentences = [
                " ".join(rng.choices(WORDS, k=rng.randint(1, 6))).capitalize() + "."
                for _ in range(rng.choice([1, 1, 2, 3]))
            ]
            print(f"prompt_{line}:", *sentences, file=script)
            while rng.random() < 0.12:
                bad.append(studio.stumble(sentences))
            good.append(studio.say(sentences))
        studio.wait(1)
    return good, bad


def check_clips(raw, good, bad):
    end = 0
    for line, (said_from, said_to) in enumerate(good):
        with wave.open(f"clips/prompt_{line}.wav") as clip:
            assert clip.getparams()[:3] == (1, 2, RATE)
            samples = clip.readframes(clip.getnframes())

        start = raw.find(samples[:64], end)
        assert start >= 0, f"clip {line} doesn't come after the one before"
        end = start + len(samples)
        assert raw[start:end] == samples, f"clip {line} isn't an exact slice"
        for cut in [start, end]:
            around = array.array("h", raw[cut - 960 : cut + 960])
            assert max(map(abs, around)) <= QUIET_LEVEL, f"clip {line} is cut in a sound"

        assert all(end <= a or b <= start for a, b in bad), f"clip {line} has a discarded take"
        quarter_second = RATE // 2
        miss = max(abs(start - said_from), abs(end - said_to))
        assert miss < quarter_second, f"clip {line} isn't its line"


def split(folder, *options, script="script.txt"):
    started = time.monotonic()
    arguments = ["session.raw", script, folder, "--rate", str(RATE), *options]
    listed = subprocess.check_output([os.environ["PROGRAM"], *arguments], text=True)
    print(f"{os.path.getsize('session.raw') >> 20} MB in {time.monotonic() - started:.2f} s", *options)
    return listed


def check_fixes(name, rows):
    """These rows of takes.txt have to give the same clips again."""
    with open(name, "w") as file:
        file.writelines(rows)
    listed = split("again", "--fixes", name)
    assert f"Applied {sum(not row.startswith('#') for row in rows):,} fixes." in listed, listed
    assert "A fix changed it." not in listed, listed
    for saved in set(os.listdir("clips")) - {"doubts.txt"}:
        assert filecmp.cmp(f"clips/{saved}", f"again/{saved}", shallow=False), f"{saved} differs"
    shutil.rmtree("again")


def check_part(good, bad, first, end):
    """The lines `first` up to `end`, as a script of their own, have to get the same clips."""
    with open("script.txt") as whole, open("part.txt", "w") as part:
        part.writelines(whole.readlines()[first:end])
    start, stop = good[first - 1][1], good[end - 1][1]
    times = ["--from", f"{start / 2 / RATE:.2f}", "--to", f"{stop / 2 / RATE:.2f}"]
    listed = split("part", *times, script="part.txt")
    assert f"Discarded {sum(start < a < stop for a, _ in bad):,} takes." in listed, listed
    for line in range(first, end):
        name = f"prompt_{line}.wav"
        assert filecmp.cmp(f"clips/{name}", f"part/{name}", shallow=False), f"{name} differs"
    shutil.rmtree("part")


def main():
    good, bad = record(int(sys.argv[1]) if len(sys.argv) > 1 else 800)
    listed = split("clips")
    assert f"Discarded {len(bad):,} takes." in listed, listed
    with open("session.raw", "rb") as raw:
        check_clips(mmap.mmap(raw.fileno(), 0, access=mmap.ACCESS_READ), good, bad)

    with open("clips/takes.txt") as takes:
        rows = takes.readlines()
    check_fixes("all.txt", rows)
    check_fixes("some.txt", rng.sample(rows, len(rows) // 3))
    check_part(good, bad, len(good) // 4, len(good) * 5 // 8)


main()
