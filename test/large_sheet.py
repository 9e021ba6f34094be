#!/usr/bin/env python3
"""Settles a sheet of 100,000 lots, and checks every cell with Python's csv and decimal."""
import csv
import decimal
import io
import os
import random
import subprocess
from decimal import Decimal

LOTS = 100_000
LONG_WEIGHT = "1." + "3" * 20_000  # The totals need all its places, but the other lots don't.
STEP = Decimal("0.01")
CONTRACT = """round to 0.01 kg half_up
result stones in %
result moisture in %
deduct cleaning = stones - 1% of delivered when stones > 1%
weight cleaned = delivered - cleaning
deduct drying = (moisture - 12%) / 80% of cleaned when moisture > 12%
"""

decimal.getcontext().prec = 30_000
rng = random.Random(1)


def settle(weight, stones, moisture):
    delivered = Decimal(weight) + 0 * STEP
    cleaning = (max(Decimal(stones) - 1, 0) * delivered / 100).quantize(STEP, decimal.ROUND_HALF_UP)
    cleaned = delivered - cleaning
    drying = (max(Decimal(moisture) - 12, 0) * cleaned / 80).quantize(STEP, decimal.ROUND_HALF_UP)
    figures = [delivered, cleaning, cleaned, drying, cleaning + drying, cleaned - drying]
    return [figure.quantize(delivered) for figure in figures]


def run(*arguments):
    command = [os.environ["PROGRAM"], *arguments]
    return subprocess.run(command, capture_output=True, text=True, timeout=30)


lots, expected, settled, rejected_lines = [], [], [], []
for n in range(LOTS):
    name = "again" if n % 10 == 3 else f'K-{n}, "b"'
    weight = LONG_WEIGHT if n == LOTS - 1 else f"{rng.uniform(1, 50_000):.{rng.randrange(5)}f}"
    stones = rng.choice(["", "n/a"]) if n % 10 == 7 else f"{rng.uniform(0, 4):.1f}"
    moisture = f"{rng.uniform(10, 15):.2f}"
    # Any result below this limit is within the threshold, so it has the same figures.
    cell = "<1.0" if n % 10 == 5 and Decimal(stones) < 1 else stones
    lots.append([f"{moisture}%", name, "Hill Estate,\nBlock 2", weight, cell])
    if n % 10 in (3, 7):
        expected.append([name, "rejected"] + [""] * 6)
        # A missing result is reported for cleaning, and again for drying's basis.
        rejected_lines += [f"sheet:{2 + 2 * n}"] * (2 if stones == "" else 1)
    else:
        settled.append(settle(weight, stones, moisture))
        expected.append([name, "settled"] + [f"{figure:f}" for figure in settled[-1]])
totals = [f"{sum(column):f}" for column in zip(*settled)]
expected.append(["total", f"{len(settled)} of {LOTS} settled"] + totals)

with open("contract", "w") as file:
    file.write(CONTRACT)
with open("sheet", "w", encoding="utf-8-sig", newline="") as file:
    headings = ["moisture (%)", "lot", "supplier", "delivered (kg)", "stones (%)"]
    csv.writer(file).writerows([headings] + lots)

batch = run("batch", "contract", "sheet")
assert batch.returncode == 4
assert list(csv.reader(io.StringIO(batch.stdout)))[1:] == expected
assert [line.split(": ")[0] for line in batch.stderr.splitlines()] == rejected_lines

name, *_, payable = expected[LOTS - 2]
statement = run("statement", "contract", "sheet", name)
assert statement.returncode == 0
assert statement.stdout.splitlines()[-3].split() == ["payable", payable]

statement = run("statement", "contract", "sheet", "again")
assert (statement.returncode, statement.stdout) == (1, "")
