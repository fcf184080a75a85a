#!/usr/bin/env python3
# Runs the built program on real files, and checks it against the kernel's counts and against zlib.
import os
import random
import zlib

import savings

BLOCK = 65536
rng = random.Random(1)
words = ["".join(rng.choices("etaoinshrdlu", k=rng.randint(2, 9))) for _ in range(2000)]


def prose(size):
    return " ".join(rng.choices(words, [1 / (i + 1) for i in range(2000)], k=size // 3)).encode()[:size]


def ledger(rows):
    return "".join(f"{i},{rng.choice(words)},{rng.randint(0, 99999)}\n" for i in range(rows)).encode()


folders = {
    "ledgers": {f"{i}.csv": ledger(30000) for i in range(4)},
    "letters": {f"{i}.txt": prose(rng.randint(100, 200000)) for i in range(30)},
    "mixed": {"disk.img": b"".join(rng.choice([bytes, rng.randbytes])(BLOCK) for _ in range(100))},
    "photos": {os.fsdecode(b"caf\xe9.jpg"): rng.randbytes(3000000)},
}
for folder, files in folders.items():
    os.makedirs(f"drive/{folder}")
    for name, contents in files.items():
        with open(f"drive/{folder}/{name}", "wb") as file:
            file.write(contents)

os.mkfifo("drive/letters/pipe.txt")
os.symlink("..", "drive/letters/loop")
os.link("drive/letters/0.txt", "drive/photos/again.txt")
os.symlink("drive", "shortcut")


def snapshot():
    paths = [f"{top}/{name}" for top, dirs, files in os.walk("drive") for name in dirs + files]
    return {path: (os.lstat(path).st_size, os.lstat(path).st_ctime_ns) for path in paths}


def bytes_read():
    """Counts all that this process and its finished children have read."""
    with open("/proc/self/io") as counts:
        return int(counts.readline().split()[1])


def run(*arguments, cores="4"):
    """Returns the report's rows by name, and the bytes that the program read."""
    before = bytes_read()
    output = savings.run("--bytes", *arguments, STET_CORES=cores)
    read = bytes_read() - before - len(output)  # this process read the output
    report = savings.parse(output)
    return {row.name.rstrip("/"): row for row in [*report.rows, report.total]}, read


untouched = snapshot()
exact, _ = run("drive", "--budget", "100%")
for folder, files in folders.items():
    blocks = [data[at:at + BLOCK] for data in files.values() for at in range(0, len(data), BLOCK)]
    size = sum(map(len, blocks))
    by_zlib = sum(min(len(block), len(zlib.compress(block, 9)) - 6) for block in blocks)
    row = exact[folder]
    assert row.size == row.read == size, row
    assert row.savings["quick"].range == row.savings["thorough"].range == "exact", row

    # The thorough coder really does beat zlib on the ledgers, by about 3%.
    assert by_zlib * 0.95 <= size - row.savings["thorough"].likely <= by_zlib * 1.03, (row, by_zlib)

# The slack is for what the runtime reads as it starts its threads. It's far less than a block.
_, startup = run("drive", "--budget", "0")
for budget in [70000, 1000000, 3000000]:
    rows, read = run("drive", "--budget", budget)
    reported = sum(rows[folder].read for folder in folders)
    assert budget - BLOCK < reported <= budget, (budget, reported)
    assert abs(read - startup - reported) < 1000, (read, startup, reported)

sampled, _ = run("drive", "--budget", "20%")
for name, row in sampled.items():
    estimate, truth = row.savings["thorough"], exact[name].savings["thorough"].likely
    assert estimate.range != "exact" and estimate.low <= truth <= estimate.high, (row, truth)

assert run("shortcut", "--budget", "20%", cores="1")[0] == sampled
assert snapshot() == untouched
