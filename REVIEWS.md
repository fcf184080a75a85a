# Reviews

## 2027-01-07, at 3d9c834

### Bugs

**1. The first line of `--top` misses the truth far more than 1 time in 20.**
- Input: 20 folders, each with one `disk.img` of 400 blocks of 64 KiB. In each file, 320 blocks are
  zeros that are really written, and 80 are random, in a shuffled order. Every folder saves 20.9 MB,
  or 79%, as `--budget 100%` shows. Run `--budget 10% --top 10` with many seeds.
- Right answer: the first line's range holds the true saving at least 19 times in 20. Rule 6 in
  NOTES.md promises that for "the lines of `--top`, even though it picks the folders whose samples
  looked best", and the report prints "Each range holds the true saving at least 19 times in 20."
- What it did: the first line's range was wholly above the truth in 42 of 300 runs (14%), as here:

      26.2 MB   1.4 MB      26.2 MB  99%  82-100%         26.2 MB  99%  82-100%  quick  pc16/

  With `--top 20`, which cuts nothing, the first line missed in 92 of 300 (31%). With 40 such
  folders and `--top 20`, it missed in 46 of 200 (23%). On a made-up drive of 206 folders with
  `--top 186`, it missed in 79 of 100.
- With `--top 10`, all the shown lines taken together missed only 1.5% of the time, and that's the
  figure that the tests count. But the first line is the one that a reader acts on. `--top 1`, the
  other folders and the total never missed on this drive.

**2. `Enough` can be wrong on every run, for a need just above the true saving.** It's out by only
a few bytes.
- Input: `a/log.txt` is 65,536 bytes of one line repeated. Each of `p000` to `p099` has a
  `photo.jpg` of 65,536 random bytes and a `sealed.txt` of 4,200 random bytes. Run
  `--budget 4MB --need 61450 --bytes`.
- Right answer: `Can't tell` or `Not enough`. The whole drive frees 61,440 bytes, all of it in `a/`,
  as `--budget 100%` shows. Rule 11 allows a wrong `Enough` 1 time in 20, "on any drive".
- What it did: it said `Enough` with each of 40 seeds. With the default seed, the plan has 20
  folders that free nothing, and `At least` creeps up by a byte for every two of them:

      Enough for 61,450 bytes: compressing 21 folders frees at least 61,450 bytes.

### Gaps for the owner to decide
These follow the rules as they're written, but could mislead someone who's deciding on a disk.
- **Small holes are promised as free space.** 600 files of 900,000 bytes that are all holes take
  24 kB of disk. `--need 300MB` says `Enough for 300.0 MB: compressing 1 folder frees at least
  500.2 MB`, with no warning. By the same rule, files under 1 MB that a disk has already compressed
  would be promised again, though I had no such disk to try.
- **`Not enough` ignores a sparse file's real data.** One image of 90 MB that holds 80 MB of log
  text gets `Not enough for 50.0 MB: compression frees at most 0 B`, though it would free over
  70 MB. The line on sparse files is above it, but the verdict has no mark like `(partial)`.
- **A file that's rewritten during the run is still `exact`.** A log that was overwritten with
  random bytes showed `33% exact`, and wasn't named. It saved 99% before, and nothing after.
- **The verdict's amounts are rounded to the nearest, even after "at least".** A drive that frees
  1,052,672 bytes "frees at least 1.1 MB". With `--need 1.06MB` it gets `Not enough for 1.1 MB:
  compression frees at most 1.1 MB`.

### What else was tried, with no bug found
- Ranges against a full read, on two real trees of 130 MB and 555 MB, with 40 to 60 seeds, with and
  without `--top`, `--depth` and clusters. Also 4,000 random made-up drives with 100 seeds each, for
  rows, totals, other folders and both verdicts.
- Names with newlines, escapes, backslashes and bytes that aren't UTF-8, folders named `total` and
  `2 other folders`, a path of 6,000 bytes, and 3,000 levels of folders.
- Hard links, links, a pipe, a drive reached through a link, an empty drive, locked files and
  folders with `--top` and `--need`, a full output device, and the edges of each option.
- Files that were cut short, grown, removed, or replaced by a pipe or a link during a run.
- 3,000 files of lopsided and periodic bytes, many at the edge of a block, which gave no panic.
- 300,000 files in 150,000 folders, which took 2 to 5 seconds and 230 MB.

## 2027-01-07, second review, at 1efd2d2

This one looked where the first didn't, mainly at drives with thousands of like folders and only a
few samples in each. The bugs above weren't tried again.

### Bugs

**3. `Not enough` is wrong on most runs, and the total is a quarter too low, at the default budget.**
- Input: 1,500 folders, each with 20 files of 9,000 bytes, `00.dat` to `19.dat`. The first ten are
  the line `2026-03-01,rent,1200.00` repeated, and the other ten are random bytes. Run
  `--need 120MB`.
- Right answer: `Enough` or `Can't tell`. The drive frees 122.9 MB, and `--budget 100%` says
  `Enough`. Rule 11 allows a wrong `Not enough` 1 time in 20, "on any drive", and rule 6 allows the
  total's range to miss as often.
- What it did: it said `Not enough` with 80 of 100 seeds, and the total's range was wholly below the
  true 45% with 99 of 100. So the owner would buy a disk that isn't needed. With the default seed:

      270.0 MB  20.0 MB      89.1 MB  33%  28-42%         89.1 MB  33%  28-42%  quick    total
      Not enough for 120.0 MB: compression frees at most 115.4 MB.

- Another: 3,000 folders of ten such files of 18,000 bytes, five of each sort, free 245.8 MB. With
  `--budget 15% --need 230MB` it said `Not enough` with all 100 seeds.
- It depends on the files' length, and on their all having it. With lengths from 8,900 to 9,100, or
  with 1,350 folders of files of 10,000 bytes, the range held in all 30 runs.

**4. The total's range can be wholly above the truth on every run.** It's out by much less than
bug 3, but the other way, and without clusters.
- Input: 8,700 folders, each with 20 `.dat` files of 1,000 bytes. Three are random, and the other 17
  are 850 random bytes and then 150 zeros. Run `--bytes`, with the default budget.
- Right answer: by rule 6, the total's range holds the true saving at least 19 times in 20. For
  `thorough` that's 14,582,755 bytes here, as `--budget 100%` shows. Other random bytes will move
  it a little.
- What it did: the range was above that with each of 40 seeds. The default seed gave
  `14832046-18383246`, and `quick` missed too. Rounding to percentages hides it on this drive.
- With 10,000 such folders, it missed in all 10 runs at each budget of 11%, 11.5% and 12%, and in
  none at 10% or 16%. It never missed with lengths from 900 to 1,000.

### Gaps for the owner to decide
- **A folder that's moved during the listing can be missed, with no warning.** A folder of 19.7 MB
  was moved from the end of the drive to its start. The total was `exact`, with exit code 0, and
  saved 17.3 MB in place of 36.8 MB. NOTES.md allows that for a file that vanishes, but this folder
  was on the drive throughout. A move the other way is reported as a problem.
- **On many folders, the verdict can be far shyer than the total above it.** 300 folders with 1.3 MB
  of log text in each save `368.6 MB  93%  77-95%`. Yet `--need 50MB` says `Can't tell for 50.0 MB:
  compression frees 18.7 MB to 373.7 MB`. `--depth 0` gives `Enough`, but the verdict suggests only
  a larger budget.
- **Large holes are promised as free space too, if they're under a tenth of their file.** An image
  of 1 GB, with 920 MB of random bytes and an 80 MB hole, would free nothing. With `--budget 100%
  --need 50MB` it "frees at least 75.0 MB".
- **With `--cluster 64KiB`, nothing can ever be saved**, since a block is no longer than a cluster.
  21.6 MB of log text "frees at most 0 B", and the report doesn't say why.
- **Sampling updates a file's access time.** One that was last read in 2020 showed as read today.
  That could mislead a tool that archives unused files, and README.md doesn't mention it.

### What else was tried, with no bug found
- Both coders' output on 2,673 real, periodic and lopsided blocks, unpacked by zlib.
- The 21 given cases, through the built program.
- Names like `-`, `~`, `...` and `CON`, for files, and some of those for folders and the drive
  itself. Folders whose names differ only in bytes that aren't UTF-8 keep their own rows.
- A file under a write lease, as a file server takes, and 300 levels of folders with a limit of 32
  open files.
- Sizes written with commas, exponents and odd units, and the largest budget.
- 60 MB of random text in two and four letters, which is hard on `thorough`, and took 1.5 seconds.
