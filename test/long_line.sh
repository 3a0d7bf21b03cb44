#!/bin/sh
# One very long line mustn't slow the matching of all the others.
set -eu

python3 - <<'END'
import random

rng = random.Random(1)
with open("raw", "wb") as raw, open("script", "w") as script:
    for line in range(2_500):
        tenths = [rng.randint(4, 20) for _ in range(rng.choice([1, 1, 2, 3]))]
        raw.write(bytes(19_200) + bytes(6_400).join(b"\0\7" * 800 * count for count in tenths))
        seconds = (sum(tenths) + 4 * len(tenths) - 4) / 10 * rng.uniform(0.85, 1.15)
        print(f"line_{line} ({3_500 if line == 99 else seconds:.2f}s): Words", file=script)
    raw.write(bytes(8_000))
END

# This takes about a second.
code=0
timeout 60 "$PROGRAM" raw script clips --rate 8000 > out || code=$?
test "$code" = 1 || { echo "expected exit code 1, but got $code"; exit 1; }
grep -F 'Wrote 2,499 clips' out
grep -F 'No clip for line_99,' out
