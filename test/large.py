#!/usr/bin/env python3
"""Settles a contract far larger than a real one, and checks every figure with Python's fractions."""
import os
import subprocess
from fractions import Fraction

CLAUSES = 3000
DELIVERED = "123456789012345678901234567890.123"  # This is too large for 64 bits.
MOISTURE = "13.5000000000000000000000001"
STEP = Fraction("0.05")

contract = ["round to 0.05 kg half_even", "result moisture in %"]
expected = {"delivered": Fraction(DELIVERED)}
basis = "delivered"
for n in range(1, CLAUSES + 1):
    contract.append(f"deduct d{n} = (moisture - 12%) / {n} of {basis} when moisture > 12%")
    contract.append(f"weight w{n} = {basis} - d{n}")
    rate = (Fraction(MOISTURE) - 12) / 100 / n
    expected[f"d{n}"] = round(rate * expected[basis] / STEP) * STEP
    expected[f"w{n}"] = expected[basis] - expected[f"d{n}"]
    basis = f"w{n}"
expected["payable"] = expected[basis]
expected["deducted"] = expected["delivered"] - expected["payable"]

with open("contract", "w") as file:
    file.write("\n".join(contract))
with open("lot", "w") as file:
    file.write(f"delivered = {DELIVERED} kg\nmoisture = {MOISTURE}%\n")

output = subprocess.check_output([os.environ["PROGRAM"], "settle", "contract", "lot"], text=True)
rows = [line.removeprefix("total ").split() for line in output.splitlines()[1:-2]]
printed = {row[0]: Fraction(row[1]) for row in rows}
assert printed == expected
deductions = sum(printed[f"d{n}"] for n in range(1, CLAUSES + 1))
assert deductions == printed["delivered"] - printed["payable"]
