# savings

Estimates what compression would save in each folder of a shared drive, by reading a small part of
it. It groups the files' 64 KiB blocks by folder, kind and size, packs random samples with its own
quick and thorough coders, and takes more samples from the large groups whose results vary most.

Build it with `stet release -o out/savings`, and give it the folder at the top of the drive:

    $ out/savings drive --budget 20%
       Size      Read  Quick saves    %  Range   Thorough saves    %  Range   Use       Folder
     2.2 MB  421.9 kB       1.0 MB  48%  25-73%          1.1 MB  52%  27-75%  thorough  ledgers/
     2.5 MB  457.6 kB       1.6 MB  64%  39-79%          1.7 MB  68%  41-82%  thorough  letters/
     6.6 MB    1.4 MB       4.5 MB  68%  43-90%          4.5 MB  68%  43-90%  quick     mixed/
     3.0 MB  524.3 kB          0 B   0%  0-37%              0 B   0%  0-37%   neither   photos/
    14.2 MB    2.8 MB       7.1 MB  50%  37-64%          7.3 MB  51%  38-65%  quick     total

    Read 2.8 MB of 14.2 MB, within a budget of 2.8 MB.
    Each range holds the true saving at least 19 times in 20.

| Option | |
|-|-|
| `-b`, `--budget SIZE` | The most to read, as in `500MB`, `2GiB` or `5%`. The default is 1%, but at least 20 MB. `100%` gives exact figures. |
| `-d`, `--depth N` | Counts folders that are more than N levels down with the one above. Try `--depth 1` if many are unknown, or their ranges are wide. |
| `--bytes` | Prints sizes and ranges in bytes, without rounding. |
| `--seed N` | Draws other samples. The same seed gives the same report on the same files. |

A row covers a folder's own files. Its packed size is its size less the saving. `Use` is `neither`
if no coder saves 5% of the folder. It's `thorough` if that saves at least 3% of the folder more than
`quick`, or is the only one to reach 5%, and otherwise it's `quick`. It goes by the estimates, so
look at the range too.

The exit code is 0, or 1 if something couldn't be read (standard error names it), or 2 for a wrong
option or folder.

Both coders write DEFLATE. On one core, on C headers and programs, `quick` packs about 160 MB/s, to
about the size of zlib's level 1, and `thorough` about 50 MB/s, to the size of level 9. On four
cores, reading all of 5 GB took a minute, and 1% of it took 4 seconds.

## What's proved
- The program has no way to change a file: it can only read.
- The blocks that it plans to read never add up to more than the budget. It reads only planned
  blocks, and no more than a block's size for each. That a planned block is read just once is only
  tested, against the kernel's own count of bytes read.
- A folder is unknown, with no recommendation, exactly when none of its groups has a sample.
- If all of a folder's bytes were sampled, its savings are exactly the sums of what was recorded for
  its groups, with no range. That a full budget samples every block once, and that the samples are
  recorded rightly, is only tested.
- A folder's range never goes below the saving that was measured, or above that plus the unread bytes.
- A coder is recommended exactly when one is estimated to save at least 5%, and the recommended
  one always reaches that.

## What's only tested
- Packed blocks unpack to the original, by a separate decoder that's written from RFC 1951. With a
  full budget, the report matches the sizes of those blocks to the byte.
- The ranges hold the truth at least 19 times in 20, on made-up drives whose savings are known.
- Large and varied groups get more samples than small or steady ones.
- Listing the drive, printing the report, and what happens to files that vanish, change or can't be read.

Most indexes and sums are checked as the program runs, and aren't proved.
