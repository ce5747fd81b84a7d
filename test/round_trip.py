#!/usr/bin/env python3
# Checks the rules from outside, on a million cells at each stage: what `unpack` delivers is compared
# with the saved tables, and both losses are worked out again and compared with the report. The
# tables are compared with the samples' counts, and with a search for the best levels, unless
# they were fitted. The log odds from `--odds-step` are compared with a search of every size.
import bisect
import functools
import itertools
import json
import math
import re
from collections import Counter
from pathlib import Path

from tool import run

PAGE_BYTES = 4096
PAGE_COUNT = 32


def unknown_bits(seen, written):
    totals = Counter(seen)
    pairs = Counter(zip(seen, written))
    return sum(count * math.log2(totals[value] / count) for (value, _), count in pairs.items())


# Each cell counts as its band's mix of zeros and ones, wherever it arrives.
def delivered_unknown_bits(bands, cells, written):
    sizes, bits, weights = Counter(bands), Counter(zip(bands, written)), Counter()
    for (band, cell), count in Counter(zip(bands, cells)).items():
        for bit in (0, 1):
            weights[cell, bit] += count * bits[band, bit] / sizes[band]
    return sum(level_bits((weights[cell, 0], weights[cell, 1])) for cell in set(cells))


# What a decoder is charged for those cells, if it takes each one's certainty as it stands.
def charged_bits(bands, cells, written, certainty):
    sizes, bits, charged = Counter(bands), Counter(zip(bands, written)), 0
    for (band, cell), count in Counter(zip(bands, cells)).items():
        for bit in (0, 1):
            log_odds = certainty[cell] / 100 * (1 if bit == cell % 2 else -1)
            charged += count * bits[band, bit] / sizes[band] * math.log2(1 + math.exp(-log_odds))
    return charged


def band_and_cell(table, reading):
    band = bisect.bisect_right(table["boundaries"], reading)
    half = len(table["certainties"]) // 2
    if band < half:
        return band, table["low_bit"] + 2 * (half - 1 - band)
    return band, 1 - table["low_bit"] + 2 * (band - half)


# A level is a pair: how many of its guesses are right, and how many are wrong.
def level_bits(level):
    return sum(count * math.log2(sum(level) / count) for count in level if count)


def is_in_order(inner, outer):
    return outer[1] * inner[0] <= inner[1] * outer[0]


# `side` has such a pair for each reading, from the best-guess boundary outward.
def check_side(side, starts, certainties):
    sums = list(itertools.accumulate(side, lambda a, b: (a[0] + b[0], a[1] + b[1]), initial=(0, 0)))

    def level(start, end):
        return sums[end][0] - sums[start][0], sums[end][1] - sums[start][1]

    # The fewest unknown bits from `start` on, in at most `count` levels that are in order.
    @functools.cache
    def least(inner, start, count):
        if sums[start] == sums[-1]:
            return 0
        ends = range(start + 1, len(side) + 1) if count > 1 else [len(side)]
        choices = [(level(start, end), end) for end in ends if sum(side[end - 1]) or count == 1]
        return min(
            (level_bits(outer) + least(outer, end, count - 1)
             for outer, end in choices if is_in_order(inner, outer)),
            default=math.inf,
        )

    levels = [level(start, end) for start, end in zip(starts, starts[1:] + [len(side)])]
    assert all(is_in_order(*pair) for pair in itertools.combinations(levels, 2)), levels
    assert abs(sum(map(level_bits, levels)) - least((0, 0), 0, len(levels))) <= 1e-6, levels

    log_odds = [math.floor(100 * math.log((right + 0.5) / (wrong + 0.5))) for right, wrong in levels]
    assert certainties == list(itertools.accumulate(log_odds, max, initial=0))[1:], levels


def check_table(table, readings, written):
    counts, low_bit = Counter(zip(readings, written)), table["low_bit"]
    boundaries, certainties = table["boundaries"], table["certainties"]
    half = len(certainties) // 2
    middle = boundaries[half - 1]
    check_side(
        [(counts[at, low_bit], counts[at, 1 - low_bit]) for at in reversed(range(middle))],
        [middle - boundary for boundary in reversed(boundaries[:half])],
        certainties[:half][::-1],
    )
    check_side(
        [(counts[at, 1 - low_bit], counts[at, low_bit]) for at in range(middle, 256)],
        [boundary - middle for boundary in boundaries[half - 1 :]],
        certainties[half:],
    )


# One byte stands for each guess and confidence, on whole pages and cut ones alike.
def check_odds(wear, packed, cells, certainty, step):
    lookup = bytearray(256)
    for cell, hundredths in certainty.items():
        size = min(range(1, 128), key=lambda size: (abs(size * step - hundredths), size))
        lookup[cell] = 256 - size if cell % 2 else size
    odds = run("unpack", "coder.json", "--wear", wear, "--odds-step", step, stdin=packed)
    assert odds == cells.translate(lookup), (wear, step)


def check_stage(stage, allowance, reported_loss, reported_at_odds, is_fitted):
    wear, table = stage["wear"], stage["table"]
    assert table["boundaries"] == sorted(set(table["boundaries"]))
    readings = Path(f"samples/{wear}.readings").read_bytes()
    written = [byte >> k & 1 for byte in Path(f"samples/{wear}.bits").read_bytes() for k in range(8)]
    if not is_fitted:
        check_table(table, readings, written)

    packed = run("pack", "coder.json", "--wear", wear, stdin=readings)
    assert len(packed) == PAGE_COUNT * allowance
    cells = run("unpack", "coder.json", stdin=packed)
    assert len(cells) == len(readings)

    lookups = [band_and_cell(table, reading) for reading in range(256)]
    certainty = {cell: table["certainties"][band] for band, cell in lookups}
    for reading, cell in set(zip(readings, cells)):
        exact = lookups[reading][1]
        assert cell % 2 == exact % 2, (wear, reading, cell)
        assert cell <= exact and certainty[cell] <= certainty[exact], (wear, reading, cell)

    for step in (1, 2, 13, 50, 1000):
        check_odds(wear, packed, cells, certainty, step)

    bands = [lookups[reading][0] for reading in readings]
    unknown = delivered_unknown_bits(bands, cells, written)
    if all(cell == lookups[reading][1] for reading, cell in set(zip(readings, cells))):
        assert abs(unknown - unknown_bits(cells, written)) <= 1e-6

    fine = unknown_bits(readings, written)
    loss = 1e6 * (unknown - fine) / len(cells)
    assert abs(loss - reported_loss) <= 0.051, (wear, loss, reported_loss)

    at_odds = 1e6 * (charged_bits(bands, cells, written, certainty) - fine) / len(cells)
    assert abs(at_odds - reported_at_odds) <= 0.051, (wear, at_odds, reported_at_odds)
    assert reported_at_odds >= reported_loss, (wear, reported_at_odds, reported_loss)


run("simulate", "samples", "--bytes", PAGE_COUNT * PAGE_BYTES)
for bits, allowance, *flags in [(1, 4224), (2, 4608), (2, 8192), (2, 4608, "--fit")]:
    options = ["--confidence-bits", bits, "--allowance", allowance, *flags]
    report = run("train", "samples", "--out", "coder.json", *options).decode()

    # Each stage has a starred row for one bit, and then one for two.
    losses = re.findall(rf"\* {allowance} +(\S+) +\S+ +\S+ +(\S+)", report)[bits - 1 :: 2]
    fitted = re.findall(r"of confidence(, fitted)?", report)[bits - 1 :: 2]
    assert any(fitted) == bool(flags)
    stages = json.loads(Path("coder.json").read_text())["stages"]
    assert len(stages) == len(losses) == len(fitted) == 4
    for stage, (loss, at_odds), is_fitted in zip(stages, losses, fitted):
        check_stage(stage, allowance, float(loss), float(at_odds), is_fitted)
