#!/usr/bin/env python3
# Runs the built program on an office's drive of five folders, and checks its verdicts against what
# reading everything finds. The drive is 140 MB, or as many as the argument says, such as 1400.
import os
import random
import sys

import savings

scale = (int(sys.argv[1]) if len(sys.argv) > 1 else 140) * 1000  # a thousandth of the drive
rng = random.Random(1)
words = ["".join(rng.choices("etaoinshrdlu", k=rng.randint(2, 9))) for _ in range(2000)]
prose = " ".join(rng.choices(words, [1 / (i + 1) for i in range(2000)], k=1_000_000)).encode()


def text(size):
    start = rng.randrange(len(prose) - size)
    return prose[start:start + size]


def document(size):
    """Each has its own share of text, and the rest is pictures."""
    written = int(size * rng.random())
    return text(written) + rng.randbytes(size - written)


def image(size):
    return b"".join(rng.choice([bytes, rng.randbytes])(65536) for _ in range(size // 65536))


# Each has a folder, its files' extensions, their contents, their typical size, and its thousandths.
for folder, extensions, contents, typical, share in [
    ("accounts", ["txt"], text, 700, 2),
    ("accounts", ["csv", "xls", "db"], text, 150_000, 50),
    ("clients", ["doc", "pdf", "eml", "msg", "tif"], document, 200_000, 230),
    ("clients", ["docx", "jpg", "zip"], rng.randbytes, 200_000, 80),
    ("it", ["vhd", "bak"], image, 5_000_000, 140),
    ("it", ["log", "txt"], text, 500_000, 50),
    ("photos", ["jpg", "mp4"], rng.randbytes, 2_000_000, 368),
    ("scans", ["pdf", "tif"], document, 100_000, 80),
]:
    left = share * scale
    while left > 0:
        data = contents(min(int(typical * rng.uniform(0.2, 1.8)), left + 65536))
        path = f"drive/{folder}/{rng.randrange(240)}"
        os.makedirs(path, exist_ok=True)
        with open(f"{path}/{left}.{rng.choice(extensions)}", "wb") as file:
            file.write(data)
        left -= len(data)


def true_savings(*options):
    """Reads everything, and returns what each coder saves in each folder."""
    rows = savings.report("drive", *options, "--budget", "100%").rows
    return {row.name: {coder: saving.likely for coder, saving in row.savings.items()} for row in rows}


def expect_honest_verdicts(depth, budget, enough, too_much):
    truths = true_savings(*depth, "--cluster", 4096)
    best = sum(max(truth.values()) for truth in truths.values())
    assert 200 * scale < best < 260 * scale, best

    for seed in range(5):
        arguments = ["drive", "--bytes", *depth, *budget, "--seed", seed]
        output = savings.run(*arguments, "--need", enough)
        assert output.startswith(savings.run(*arguments, "--cluster", 4096) + "\n")

        report = savings.parse(output)
        assert report.verdict.startswith("Enough"), report.verdict
        freed = 0
        for step in report.plan:
            freed += truths[step.folder][step.coder]
            assert step.at_least <= freed, report.plan
        assert freed >= enough, report.plan

        verdict = savings.parse(savings.run(*arguments, "--need", too_much)).verdict
        assert verdict.startswith("Not enough") and int(verdict.split()[-2].replace(",", "")) >= best


def expect_honest_top(count):
    """The ranges of the folders that are shown, and of the others, against reading everything."""
    truths = {folder: truth["thorough"] for folder, truth in true_savings().items()}
    held = []
    for seed in range(10):
        arguments = ["drive", "--budget", "15%", "--seed", seed]
        whole = savings.report(*arguments)
        short = savings.report(*arguments, "--top", count)
        assert short._replace(rows=whole.rows) == whole

        shown = short.rows[:count]
        cut = {row.name for row in whole.rows if row.savings} - {row.name for row in shown}
        others = (short.rows[-1], sum(truths[folder] for folder in cut))
        for row, truth in [(row, truths[row.name]) for row in shown] + [others]:
            held.append(row.savings["thorough"].low <= truth <= row.savings["thorough"].high)
    assert 20 * held.count(False) <= len(held), held


expect_honest_top(10)

# At full size, these are 200 MB and 500 MB.
expect_honest_verdicts(["--depth", 1], [], 1000 * scale // 7, 2500 * scale // 7)

# With a row for every folder, each has few samples, and those that look best were lucky.
expect_honest_verdicts([], ["--budget", "15%"], 10 * scale, 1000 * scale)
