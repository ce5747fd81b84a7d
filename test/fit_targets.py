#!/usr/bin/env python3
# Runs `train --fit` on the default samples, where it has to take under a minute and keep within the
# owner's losses. Then checks that one core makes the same coder, and that `check` agrees.
import re
from pathlib import Path

from tool import run

MOST_LOST = {4352: {3000: 260}, 4608: {10000: 35_000}, 5120: {6000: 1950, 10000: 17_000}}


# Returns each stage's loss at the coder's allowance. Two bits of confidence come last in a stage.
def losses(report):
    stages = re.split(r"^Wear (\d+):", report.decode(), flags=re.MULTILINE)[1:]
    rows = [re.findall(r"\* .* (\S+)", stage)[-1] for stage in stages[1::2]]
    return dict(zip(map(int, stages[::2]), map(float, rows)))


run("simulate", "samples")
for allowance, targets in MOST_LOST.items():
    plain = losses(run("train", "samples", "--allowance", allowance))
    fitted = losses(run("train", "samples", "--allowance", allowance, "--fit", "-o", "coder.json"))
    assert all(fitted[wear] <= most for wear, most in targets.items()), (allowance, fitted)
    assert all(fitted[wear] <= plain[wear] for wear in plain), (allowance, fitted, plain)
    assert losses(run("check", "coder.json", "samples")) == fitted

run("simulate", "few", "--bytes", 65_536, "--wear", 10000)
run("train", "few", "--fit", "-o", "all_cores.json")
run("train", "few", "--fit", "-o", "one_core.json", STET_CORES="1")
assert Path("one_core.json").read_bytes() == Path("all_cores.json").read_bytes()
