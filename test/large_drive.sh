#!/bin/sh
# Runs the built program on 50,000 files in 2,000 folders, and a sparse disk image of 4 TB.
set -eu

python3 - <<'PYTHON'
import os
for folder in range(2000):
    path = f"drive/team{folder % 20}/job{folder}"
    os.makedirs(path)
    for number in range(25):
        with open(f"{path}/{number}.txt", "w") as file:
            file.write(f"Minutes of meeting {number}\n" * 10)
PYTHON
truncate -s 4TB drive/server.vhd

"$PROGRAM" drive --budget 200MB --with-sparse > report
test "$(grep -c '/job[0-9]*/$' report)" = 2000
test "$(grep -c unknown report)" = 0
grep -Eq '^ *4\.0 TB .* 99% .* quick +total$' report
grep -Eq '^Read (199\.9|200\.0) MB of 4\.0 TB' report
test "$(grep -c sparse report)" = 0

"$PROGRAM" drive --budget 200MB > report
grep -q '^Read 10\.8 MB of 10\.8 MB' report
test "$(tail -n 1 report)" = 'Left out as sparse: 1 file of 4.0 TB, taking 0 B on the disk.'

# The folders are all alike, so the first ten paths are shown.
"$PROGRAM" drive --top 10 --bytes > short
"$PROGRAM" drive --bytes > report
test "$(sed -n 2,11p short | awk '{ print $NF }')" = "$(grep -o 'team.*' report | head -n 10)"
sed -n 12p short | grep -q ' 1,990 other folders$'
sums=$(sed -n 2,13p short | awk '{ s += $1; q += $3; t += $6 } END { print s / 2, q / 2, t / 2 }' OFMT=%d)
test "$sums" = "$(awk '$NF == "total" { print $1, $3, $6 }' report)"

# Nearly every folder is in this plan, and the sparse image counts for nothing.
"$PROGRAM" drive --cluster 1 --need 9MB > report
grep -Eq '^Enough for 9\.0 MB \(without sparse files\): compressing 1,9[0-9]{2} folders frees at least 9\.0 MB\.$' report

# No file is longer than a cluster.
"$PROGRAM" drive --need 1 > report
test "$(tail -n 1 report)" = 'Not enough for 1 B (without sparse files): compression frees at most 0 B.'
