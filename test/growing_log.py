#!/usr/bin/env python3
# Runs the built program on a real log of 39 MB, while lines are being added to it.
import os

import savings

os.makedirs("drive/logs")
with open("drive/logs/server.log", "w") as log:
    log.writelines(f"{i:08} GET /orders/{i * 7919 % 10007:05} 200 done ok\n" for i in range(1_000_000))

for budget in ["2MB", "100%"]:
    arguments = ["drive", "--bytes", "--budget", budget]
    with open("drive/logs/server.log", "ab", buffering=0) as log:
        run = savings.start(*arguments)
        for _ in range(1_000_000):
            if run.poll() is not None:
                break
            log.write(b"still busy\n")
    busy = savings.finish(run)

    # The report is the one for the log as it was listed.
    os.truncate("drive/logs/server.log", savings.parse(busy).total.size)
    quiet = savings.run(*arguments)
    assert busy == quiet, (busy, quiet)
