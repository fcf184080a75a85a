# Reviews

## 2027-01-07, at 3d9c834

### Bugs

**1. The first line of `--top` misses the truth far more than 1 time in 20.**
- Input: 20 folders, each with one `disk.img` of 400 blocks of 64 KiB. In each file, 320 blocks are
  zeros that are really written, and 80 are random, in a shuffled order. Every folder saves 20.9 MB,
  or 79%, as `--budget 100%` shows. Run `--budget 10% --top 10` with many seeds.
- Right answer: the first line's range holds the true saving at least 19 times in 20. Rule 6 in
  NOTES.md promises that for "the lines of `--top`, even though it picks the folders whose samples
  looked best", and the report prints "Each range holds the true saving at least 19 times in 20."
- What it did: the first line's range was wholly above the truth in 42 of 300 runs (14%), as here:

      26.2 MB   1.4 MB      26.2 MB  99%  82-100%         26.2 MB  99%  82-100%  quick  pc16/

  With `--top 20`, which cuts nothing, the first line missed in 92 of 300 (31%). With 40 such
  folders and `--top 20`, it missed in 46 of 200 (23%). On a made-up drive of 206 folders with
  `--top 186`, it missed in 79 of 100.
- With `--top 10`, all the shown lines taken together missed only 1.5% of the time, and that's the
  figure that the tests count. But the first line is the one that a reader acts on. `--top 1`, the
  other folders and the total never missed on this drive.

**2. `Enough` can be wrong on every run, for a need just above the true saving.** It's out by only
a few bytes.
- Input: `a/log.txt` is 65,536 bytes of one line repeated. Each of `p000` to `p099` has a
  `photo.jpg` of 65,536 random bytes and a `sealed.txt` of 4,200 random bytes. Run
  `--budget 4MB --need 61450 --bytes`.
- Right answer: `Can't tell` or `Not enough`. The whole drive frees 61,440 bytes, all of it in `a/`,
  as `--budget 100%` shows. Rule 11 allows a wrong `Enough` 1 time in 20, "on any drive".
- What it did: it said `Enough` with each of 40 seeds. With the default seed, the plan has 20
  folders that free nothing, and `At least` creeps up by a byte for every two of them:

      Enough for 61,450 bytes: compressing 21 folders frees at least 61,450 bytes.

### Gaps for the owner to decide
These follow the rules as they're written, but could mislead someone who's deciding on a disk.
- **Small holes are promised as free space.** 600 files of 900,000 bytes that are all holes take
  24 kB of disk. `--need 300MB` says `Enough for 300.0 MB: compressing 1 folder frees at least
  500.2 MB`, with no warning. By the same rule, files under 1 MB that a disk has already compressed
  would be promised again, though I had no such disk to try.
- **`Not enough` ignores a sparse file's real data.** One image of 90 MB that holds 80 MB of log
  text gets `Not enough for 50.0 MB: compression frees at most 0 B`, though it would free over
  70 MB. The line on sparse files is above it, but the verdict has no mark like `(partial)`.
- **A file that's rewritten during the run is still `exact`.** A log that was overwritten with
  random bytes showed `33% exact`, and wasn't named. It saved 99% before, and nothing after.
- **The verdict's amounts are rounded to the nearest, even after "at least".** A drive that frees
  1,052,672 bytes "frees at least 1.1 MB". With `--need 1.06MB` it gets `Not enough for 1.1 MB:
  compression frees at most 1.1 MB`.

### What else was tried, with no bug found
- Ranges against a full read, on two real trees of 130 MB and 555 MB, with 40 to 60 seeds, with and
  without `--top`, `--depth` and clusters. Also 4,000 random made-up drives with 100 seeds each, for
  rows, totals, other folders and both verdicts.
- Names with newlines, escapes, backslashes and bytes that aren't UTF-8, folders named `total` and
  `2 other folders`, a path of 6,000 bytes, and 3,000 levels of folders.
- Hard links, links, a pipe, a drive reached through a link, an empty drive, locked files and
  folders with `--top` and `--need`, a full output device, and the edges of each option.
- Files that were cut short, grown, removed, or replaced by a pipe or a link during a run.
- 3,000 files of lopsided and periodic bytes, many at the edge of a block, which gave no panic.
- 300,000 files in 150,000 folders, which took 2 to 5 seconds and 230 MB.
