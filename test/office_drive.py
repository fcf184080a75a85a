#!/usr/bin/env python3
# Runs the built program on an office's drive of five folders, and checks its verdicts against what
# reading everything finds. The drive is 140 MB, or as many as the argument says, such as 1400.
import os
import random
import subprocess
import sys

scale = (int(sys.argv[1]) if len(sys.argv) > 1 else 140) * 1000  # a thousandth of the drive
rng = random.Random(1)
words = ["".join(rng.choices("etaoinshrdlu", k=rng.randint(2, 9))) for _ in range(2000)]
prose = " ".join(rng.choices(words, [1 / (i + 1) for i in range(2000)], k=1_000_000)).encode()


def text(size):
    start = rng.randrange(len(prose) - size)
    return prose[start:start + size]


def document(size):
    """Each has its own share of text, and the rest is pictures."""
    written = int(size * rng.random())
    return text(written) + rng.randbytes(size - written)


def image(size):
    return b"".join(rng.choice([bytes, rng.randbytes])(65536) for _ in range(size // 65536))


# Each has a folder, its files' extensions, their contents, their typical size, and its thousandths.
for folder, extensions, contents, typical, share in [
    ("accounts", ["txt"], text, 700, 2),
    ("accounts", ["csv", "xls", "db"], text, 150_000, 50),
    ("clients", ["doc", "pdf", "eml", "msg", "tif"], document, 200_000, 230),
    ("clients", ["docx", "jpg", "zip"], rng.randbytes, 200_000, 80),
    ("it", ["vhd", "bak"], image, 5_000_000, 140),
    ("it", ["log", "txt"], text, 500_000, 50),
    ("photos", ["jpg", "mp4"], rng.randbytes, 2_000_000, 368),
    ("scans", ["pdf", "tif"], document, 100_000, 80),
]:
    left = share * scale
    while left > 0:
        data = contents(min(int(typical * rng.uniform(0.2, 1.8)), left + 65536))
        path = f"drive/{folder}/{rng.randrange(240)}"
        os.makedirs(path, exist_ok=True)
        with open(f"{path}/{left}.{rng.choice(extensions)}", "wb") as file:
            file.write(data)
        left -= len(data)


def run(*arguments):
    """Returns the report's parts, which are between its blank lines, as lists of lines."""
    command = [os.environ["PROGRAM"], "drive", "--bytes", *map(str, arguments)]
    output = subprocess.run(command, capture_output=True, text=True, check=True).stdout
    return [part.splitlines() for part in output.split("\n\n")]


def expect_honest_verdicts(depth, budget, enough, too_much):
    options = [*depth, *budget]
    rows = [line.split() for line in run(*depth, "--cluster", 4096, "--budget", "100%")[0][1:-1]]
    truths = {row[-1]: {"quick": int(row[2]), "thorough": int(row[5])} for row in rows}
    best = sum(max(truth.values()) for truth in truths.values())
    assert 200 * scale < best < 260 * scale, best

    for seed in range(5):
        *report, plan, [verdict] = run(*options, "--seed", seed, "--need", enough)
        assert verdict.startswith("Enough"), verdict
        assert report == run(*options, "--seed", seed, "--cluster", 4096)

        freed = 0
        for _, _, at_least, coder, folder in map(str.split, plan[1:]):
            freed += truths[folder][coder]
            assert int(at_least) <= freed, plan
        assert freed >= enough, plan

        [verdict] = run(*options, "--seed", seed, "--need", too_much)[-1]
        assert verdict.startswith("Not enough") and int(verdict.split()[-2].replace(",", "")) >= best


def expect_honest_top(count):
    """The ranges of the folders that are shown, and of the others, against reading everything."""
    rows = [line.split() for line in run("--budget", "100%")[0][1:-1]]
    truths = {row[-1]: int(row[5]) for row in rows}
    held = []
    for seed in range(10):
        options = ["--budget", "15%", "--seed", seed]
        whole, *below = run(*options)
        short, *below_short = run(*options, "--top", count)
        assert short[-1].split() == whole[-1].split() and below_short == below

        lines = [line.split() for line in short[1:count + 1]]
        known = {line.split()[-1] for line in whole[1:-1] if "unknown" not in line}
        others = sum(truths[folder] for folder in known - {line[-1] for line in lines})
        for line, truth in [(line, truths[line[-1]]) for line in lines] + [(short[-2].split(), others)]:
            low, high = [line[5]] * 2 if line[7] == "exact" else line[7].split("-")
            held.append(int(low) <= truth <= int(high))
    assert 20 * held.count(False) <= len(held), held


expect_honest_top(10)

# At full size, these are 200 MB and 500 MB.
expect_honest_verdicts(["--depth", 1], [], 1000 * scale // 7, 2500 * scale // 7)

# With a row for every folder, each has few samples, and those that look best were lucky.
expect_honest_verdicts([], ["--budget", "15%"], 10 * scale, 1000 * scale)
