#!/usr/bin/env python3
# Checks the rules from outside, on a million cells at each stage: what `unpack` delivers is compared
# with the saved tables, and its loss is worked out again and compared with the report.
import bisect
import json
import math
import os
import re
import subprocess
from collections import Counter
from pathlib import Path

PAGE_BYTES = 4096
PAGE_COUNT = 32


def run(*arguments, stdin=b""):
    command = [os.environ["PROGRAM"], *map(str, arguments)]
    return subprocess.run(command, input=stdin, capture_output=True, check=True).stdout


def unknown_bits(seen, written):
    totals = Counter(seen)
    pairs = Counter(zip(seen, written))
    return sum(count * math.log2(totals[value] / count) for (value, _), count in pairs.items())


def band_and_cell(table, reading):
    band = bisect.bisect_right(table["boundaries"], reading)
    half = len(table["certainties"]) // 2
    if band < half:
        return band, table["low_bit"] + 2 * (half - 1 - band)
    return band, 1 - table["low_bit"] + 2 * (band - half)


def check_stage(stage, allowance, reported_loss):
    wear, table = stage["wear"], stage["table"]
    assert table["boundaries"] == sorted(set(table["boundaries"]))
    readings = Path(f"samples/{wear}.readings").read_bytes()
    written = [byte >> k & 1 for byte in Path(f"samples/{wear}.bits").read_bytes() for k in range(8)]

    packed = run("pack", "coder.json", "--wear", wear, stdin=readings)
    assert len(packed) == PAGE_COUNT * allowance
    cells = run("unpack", "coder.json", stdin=packed)
    assert len(cells) == len(readings)

    lookups = [band_and_cell(table, reading) for reading in range(256)]
    certainty = {cell: table["certainties"][band] for band, cell in lookups}
    for reading, cell in set(zip(readings, cells)):
        exact = lookups[reading][1]
        assert cell % 2 == exact % 2, (wear, reading, cell)
        assert cell <= exact and certainty[cell] <= certainty[exact], (wear, reading, cell)

    loss = 1e6 * (unknown_bits(cells, written) - unknown_bits(readings, written)) / len(cells)
    assert abs(loss - reported_loss) <= 0.051, (wear, loss, reported_loss)


run("simulate", "samples", "--bytes", PAGE_COUNT * PAGE_BYTES)
for bits, allowance in [(1, 4224), (2, 4608), (2, 8192)]:
    options = ["--confidence-bits", bits, "--allowance", allowance]
    report = run("train", "samples", "--out", "coder.json", *options).decode()

    # Each stage has a starred row for one bit, and then one for two.
    losses = re.findall(rf"\* {allowance} +(\S+)", report)[bits - 1 :: 2]
    stages = json.loads(Path("coder.json").read_text())["stages"]
    assert len(stages) == len(losses) == 4
    for stage, loss in zip(stages, losses):
        check_stage(stage, allowance, float(loss))
