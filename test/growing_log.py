#!/usr/bin/env python3
# Runs the built program on a real log of 39 MB, while lines are being added to it.
import os
import subprocess

COMMAND = [os.environ["PROGRAM"], "drive", "--bytes", "--budget"]
os.makedirs("drive/logs")
with open("drive/logs/server.log", "w") as log:
    log.writelines(f"{i:08} GET /orders/{i * 7919 % 10007:05} 200 done ok\n" for i in range(1_000_000))

for budget in ["2MB", "100%"]:
    with open("drive/logs/server.log", "ab", buffering=0) as log:
        run = subprocess.Popen([*COMMAND, budget], stdout=subprocess.PIPE, stderr=subprocess.PIPE, text=True)
        for _ in range(1_000_000):
            if run.poll() is not None:
                break
            log.write(b"still busy\n")
    busy, problems = run.communicate()
    assert (run.returncode, problems) == (0, ""), (busy, problems)

    # The report is the one for the log as it was listed.
    os.truncate("drive/logs/server.log", int(busy.splitlines()[1].split()[0]))
    quiet = subprocess.run([*COMMAND, budget], capture_output=True, text=True, check=True).stdout
    assert busy == quiet, (busy, quiet)
