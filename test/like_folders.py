#!/usr/bin/env python3
# Runs the built program on 1,500 like folders, in which half of the files shrink. The default budget
# gives only some of them a second sample.
import os
import random

import savings

FREED = 1500 * 10 * 8192
rng = random.Random(1)
for folder in range(1500):
    os.makedirs(f"drive/{folder}")
    for number in range(20):
        with open(f"drive/{folder}/{number:02}.dat", "wb") as file:
            file.write(b"2026-03-01,rent,1200.00\n" * 375 if number < 10 else rng.randbytes(9000))

held = 0
for seed in range(20):
    report = savings.report("drive", "--need", FREED, "--seed", seed)
    thorough = report.total.savings["thorough"]
    covers = report.total.name == "total" and thorough.low <= FREED <= thorough.high
    held += covers and report.verdict.startswith("Can't tell")
assert held >= 19, held
