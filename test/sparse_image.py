#!/usr/bin/env python3
# Runs the built program on a drive, before and after a real sparse image of 107.4 GB is put on it.
# The other files come to 30 MB, or to as many as the argument says, such as 1400.
import os
import random
import sys

import savings

megabytes = int(sys.argv[1]) if len(sys.argv) > 1 else 30
rng = random.Random(1)
os.makedirs("drive/office")
for number in range(megabytes):
    with open(f"drive/office/{number}.dat", "wb") as file:
        file.write(rng.randbytes(786_000) + bytes(214_000))

by_default, by_share = savings.run("drive"), savings.run("drive", "--bytes", "--budget", "5%")
with open("drive/office/disk.img", "wb") as image:
    image.truncate(100 << 30)
os.link("drive/office/disk.img", "drive/office/same.img")

rounded = "Left out as sparse: 1 file of 107.4 GB, taking 0 B on the disk.\n"
assert savings.run("drive") == by_default + rounded, savings.run("drive")

in_bytes = "Left out as sparse: 1 file of 107,374,182,400 bytes, taking 0 bytes on the disk.\n"
assert savings.run("drive", "--bytes", "--budget", "5%") == by_share + in_bytes

# At each edge of the rule, one byte more of length makes a file sparse.
for written in [4096, 18_432_000]:
    with open("drive/edge.img", "wb") as image:
        image.write(bytes(written))
        image.flush()
        os.fsync(image.fileno())
    space = 512 * os.stat("drive/edge.img").st_blocks
    edge = max(space + 1_000_000, (10 * space + 8) // 9)

    os.truncate("drive/edge.img", edge - 1)
    assert savings.run("drive", "--bytes").endswith(in_bytes), savings.run("drive", "--bytes")

    os.truncate("drive/edge.img", edge)
    both = f"2 files of {(100 << 30) + edge:,} bytes, taking {space:,} bytes on the disk.\n"
    assert savings.run("drive", "--bytes").endswith(both), savings.run("drive", "--bytes")
