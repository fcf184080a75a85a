# savings

`savings` tells you whether compressing a shared drive would free enough space, before you buy
another disk. It reads a small part of the drive, estimates what each folder would save, and says
which folders to compress. It doesn't compress or change anything itself.

It groups the files' 64 KiB blocks by folder, kind and size, and packs random samples with its own
two coders, which are called `quick` and `thorough`. It takes more samples from the large groups
whose results vary most.

## Try it
Build the program with `stet release -o out/savings`. These commands then make a drive of about
200 MB, in a folder that you can remove afterward:

    $ mkdir -p drive/ledgers drive/logs drive/photos
    $ seq -f '%.0f,rent,1200.00' 3000000 > drive/ledgers/2026.csv
    $ yes 'The backup finished without errors.' | head -c 40000000 > drive/logs/backup.log
    $ head -c 100000000 /dev/urandom > drive/photos/party.jpg

Give the program the folder at the top of the drive, and the space that you need to free:

    $ out/savings drive --need 60MB
        Size     Read  Quick saves    %  Range   Thorough saves    %  Range   Use      Folder
     61.9 MB   6.5 MB      52.4 MB  84%  81-86%         54.2 MB  87%  84-88%  quick    ledgers/
     40.0 MB   4.7 MB      37.5 MB  93%  89-95%         37.5 MB  93%  89-95%  quick    logs/
    100.0 MB   8.7 MB          0 B   0%  0-3%               0 B   0%  0-3%    neither  photos/
    201.9 MB  19.9 MB      89.9 MB  44%  43-46%         91.7 MB  45%  44-47%  quick    total

    Read 19.9 MB of 201.9 MB, within a budget of 20.0 MB.
    Savings are in whole clusters of 4,096 bytes.
    Each range holds the true saving at least 19 times in 20.

      Saves   So far  At least  Use    Folder
    52.4 MB  52.4 MB   50.0 MB  quick  ledgers/
    37.5 MB  89.9 MB   86.8 MB  quick  logs/

    Enough for 60.0 MB: compressing 2 folders frees at least 86.8 MB.

So compression would be enough here, and finding that out took a tenth of the drive. The first table
gives what each coder would save in each folder, with a range for the true saving, and `Use`
recommends a coder. The second table is the plan, which lists the folders to compress. Without
`--need`, there's no plan or verdict. To run it on your own drive, put that in place of `drive`.

## What you can rely on
These are proved, so they hold on any drive:
- The program can only read, and has no way to change a file.
- The blocks that it plans to read never add up to more than the budget, and it reads no others.
- If the budget covers everything, and the listed files can be read and don't change, each folder's
  savings are just what the coders save on its files.
- A folder with no samples is unknown, gets no recommendation, and is never in a plan.
- If all the listed files were read, the verdict that it decides on is right for them.

These are only tested:
- Each range holds the true saving at least 19 times in 20.
- When only samples were read, `Enough` or `Not enough` is wrong at most 1 time in 20.
- Every file is found and put in the right folder, and packed blocks unpack to the original.
- The plan and the verdict are printed as they were decided.

The last two sections of this page give the full account.

## Limits
- A folder that's moved while the drive is being listed can be missed, with no warning. A file
  that's rewritten in place is measured as it's found, so even `exact` can be for a mix of its old
  and new blocks. If that matters, run the program on a snapshot.
- Sampling a file can update its access time, which could mislead a tool that archives unused files.
- A file's holes count as savings if they come to less than 1 MB, or less than a tenth of the file,
  though they take no space. That's so even in `Enough`. A file with more holes than that is left
  out as sparse, and its real data isn't estimated.
- Without `--cluster` or `--need`, the savings are too high for files of a few kilobytes.
- With `--cluster 64KiB`, nothing is ever saved, since no block is longer than one cluster.
- The verdict's amounts are rounded to the nearest, even after "at least", unless you give
  `--bytes`. So a plan that frees 1,052,672 bytes is said to free at least 1.1 MB.

## Options
| Option | What it does |
|-|-|
| `-b`, `--budget SIZE` | The most to read, as in `500MB`, `2GiB` or `5%`. The default is 1%, but at least 20 MB. `100%` gives exact figures. |
| `--need SIZE` | The space that you must free, as in `200MB`. Adds a verdict, and a plan if there is one. |
| `--cluster SIZE` | Counts savings in whole clusters, as a disk does. It's a power of two from 1 to 65,536. The default is 1, or 4,096 with `--need`. |
| `-d`, `--depth N` | Counts folders that are more than N levels down with the one above. Try `--depth 1` if many are unknown, or their ranges are wide. |
| `--top N` | Shows just the N folders that save most, and sums up the others. |
| `--bytes` | Prints sizes and ranges in bytes, without rounding. |
| `--with-sparse` | Counts sparse files by their lengths, instead of leaving them out. |
| `--seed N` | Draws other samples. The same seed gives the same report on the same files. |

## Reading the report
A row covers a folder's own files. A block saves its size less its packed size, each first rounded
up to whole clusters, and every saving, range and `Use` goes by that. A folder with no samples is
`unknown`. The total leaves such folders out, and the report says how much they hold.

`Use` is `neither` if no coder saves 5% of the folder. It's `thorough` if that saves at least 3% of
the folder more than `quick`, or is the only one to reach 5%, and otherwise it's `quick`. It goes by
the estimates, so look at the range too.

If something in a folder can't be listed, such as a locked lost+found, its row and the total are
partial. They give the range for what was listed and then say so, as in `21-29% partial`. If all of
that was read, or the row is unknown, it says just `partial`.

Sparse files, such as some disk images, are left out as links are, since their holes take no space
that compression could free. A file is sparse if the space that it takes is at least 1,000,000 bytes
less than its length, and at most nine tenths of it. That includes one that the disk has already
compressed so far. If there are any, the report ends with a line like this:

    Left out as sparse: 1 file of 107.4 GB, taking 0 B on the disk.

`Size`, `Read` and the budget are in the files' lengths, and not the space that they take on the
disk.

A file that grows during the run, such as a log, is measured up to the length that it had when it
was listed. One that's shorter by the time it's read, or gone, is a problem.

The exit code is 0, or 1 if something couldn't be read (standard error names it), or 2 for a wrong
option or folder. It's 101 if the report couldn't be written.

Both coders write DEFLATE. On one core, on C headers and programs, `quick` packs about 160 MB/s, to
about the size of zlib's level 1, and `thorough` about 50 MB/s, to the size of level 9. On four
cores, reading all of 5 GB took a minute, and 1% of it took 4 seconds.

## Would it be enough?
With `--need`, the report is followed by a verdict. The folders whose `Use` is a coder are ranked by
their estimated savings, and the plan is the fewest from the top that are together sure to free the
need. If those aren't enough, it tries again with every folder that's estimated to save anything,
each with the coder that saves more there. `So far` adds up the estimates, and `At least` is what
that folder and those above it are sure to free. With no plan, the verdict is one of these:

    $ out/savings drive --need 150MB | tail -n 1
    Not enough for 150.0 MB: compression frees at most 94.4 MB.
    $ out/savings drive --need 90MB | tail -n 1
    Can't tell for 90.0 MB: compression frees 88.7 MB to 94.4 MB. Try a larger budget.

If the budget already covers everything, `Can't tell` ends with `Some files couldn't be read.`

The high figure allows for the better coder in every folder, and for an unknown folder to free its
whole size. If the total is partial, the verdict says `(partial)`, and is for what was listed. If
sparse files were left out, it says `(without sparse files)`, or `(partial, without sparse files)`.
It doesn't change the exit code.

`Enough` or `Not enough` is wrong at most 1 time in 20. The folders that look best were partly
lucky, so `At least` is lower than their ranges suggest, and more so the more folders there are. A
folder with one or two samples is sure of little more than was measured. So on a drive with many
folders, use `--depth 1` or a larger budget.

## Just the folders that save most
`--top N` ranks the rows by the larger of their two estimated savings, and shows the first N. Ties
stay in the order of their paths.

    $ out/savings drive --top 1 | head -n 4
        Size     Read  Quick saves    %  Range   Thorough saves    %  Range   Use       Folder
     61.9 MB   6.4 MB      54.2 MB  87%  84-88%         56.9 MB  91%  89-93%  thorough  ledgers/
    140.0 MB  13.6 MB      39.8 MB  28%  27-31%         39.9 MB  28%  27-31%  quick     2 other folders
    201.9 MB  20.0 MB      93.9 MB  46%  45-48%         96.8 MB  47%  46-50%  quick     total

The `Use` of the other folders is for one coder on all of them. Unknown folders are ranked last, and
are never added to known ones. If both are cut, the unknown ones get their own line, like
`3 unknown folders`. The samples, the total, the plan, the verdict and the exit code are the same
as without `--top`, so a plan may name a folder that was cut.

The folders that look best were partly lucky, and those that look worst unlucky. So unless no other
folder could have had its place, a folder's ranges are wider than in the full table, even if nothing
is cut. Those of the other folders can be wider too. With few samples in each folder, they can allow
for almost anything. Use `--depth 1` or a larger budget to narrow them.

## What's proved
Most of the proofs start from the list of files, and end at the cells of the printed table. They're
about runs that finish, and take Stet's libraries as given, including that work on several cores
gives a plain loop's results.

**Files and the budget**
- The program has no way to change a file: it can only read.
- The blocks that it plans to read never add up to more than the budget, and no block is planned
  twice. It reads each planned block once, no more than its size, and nothing else. Those are
  separate claims, as the prover can't add up bytes across cores. The sum is also tested against the
  kernel's own count. That's what the program asks for, and the system may fetch more from the disk.

**Sparse files**
- The step that lists a file leaves out a sparse one, unless it's told to count those. So the file
  isn't read, adds nothing to a budget that's a share, and is no problem. It's added to the
  sparse files' number, length and space.
- If that number reaches the report and isn't 0, the report ends with the line on sparse files. With
  `--with-sparse`, it's always 0. That the option reaches the listing step, and that its sums reach
  the report, is otherwise only tested.

**Exact figures**
- With a budget that covers the listed files, as `100%` does, every block of each of them is read.
- What's recorded for a block is its size less the size that the coder packs it to, each in whole
  clusters of the size that was asked for. That's for just that part of its file, provided that the
  file doesn't change while it's read. It's counted once, in its own folder's row and in the total.
- So if all of those blocks can be read, each folder that holds any bytes shows the sums over its
  blocks, to the byte, and so does the total.
- A block is read from its listed place, and is lost only if the system fails, or its file is
  shorter than it was listed. So it's never lost because the file grew.
- Each repeat that a coder finds is really in the block. Writing the repeats and the other bytes as
  DEFLATE is only tested.

**Estimates**
- A folder is unknown, with no recommendation, exactly when none of its blocks was measured. The
  total's size is that of all the other folders.
- In the full table, an estimate and its range never go below the saving that was measured, or
  above that plus the unread bytes.
- A coder is recommended exactly when one is estimated to save at least 5%, and the recommended
  one always reaches that.

**The verdict**

These are about how it's decided. That the plan and the sentence are printed as they were decided,
including which of the three verdicts it names, is only tested.
- The first try at a plan ranks the folders whose `Use` is a coder. The second ranks all that are
  estimated to save anything, each with its better coder. The largest saving is first, and ties are
  in the table's order. No folder is in a plan twice, and an unknown one never is.
- `So far` adds up the estimates. `At least` never falls, is never above `So far`, and equals it if
  the folders were read whole.
- It's `Enough` exactly when an `At least` of either try reaches the need. The plan is from the
  first try that does, and ends at the first line that does.
- Otherwise it's `Not enough` if the high figure is below the need, and `Can't tell` if it isn't.
  The high figure is at least what the better coder was measured to save in each folder, plus the
  unknown folders' sizes. The low figure is the second try's largest `At least`, or 0.
- If everything was read, it's never `Can't tell`. A plan frees the need, and wouldn't without any
  one of its folders, and `Not enough` gives just what the better coder in every folder would free.
- With a budget that covers everything, it's `Can't tell` only if some file couldn't be read.
- `--need` doesn't change the files, the budget or the seed that the samples are drawn with, though
  it sets the default cluster size. The verdict goes by the report's rows, and is printed after it.

**`--top`**
- It shows N folders, or all if there are fewer. They're ranked by their larger saving, with unknown
  ones last and ties in the full table's order, and none that's cut ranks above one that's shown.
- Each folder that's shown keeps its name, sizes, estimated savings and `Use`.
- Every folder is in just one line. A line for cut folders has their number, the sums of their sizes
  and of what was read, and is partial just if one of them is. A line that holds an unknown folder
  is unknown, and has no recommendation.
- If everything was read, the sizes and savings above the total add up to it, to the byte.
  Otherwise, nothing proves that the cut folders' line has the sum of their estimated savings.
- It doesn't change the files, the budget, the seed or the cluster size that the samples are drawn
  with, or the rule for the exit code. The total and the verdict still draw on the folders that were
  cut. That their figures are the same as without `--top` is only tested.

**The report**
- Without `--top`, each line of the table has its own folder's name, figures and recommendation.
  The last always has the total's. A range in percent is rounded outward.
- A line says `exact` only if all of its bytes were read and it isn't partial. If listing met any
  problem, the total and at least one other line say `partial`, even if they're unknown. That it's
  the right folder's line is only tested.
- Any line with samples and unread bytes gives its range, whether or not it's partial.
- A file with a block that couldn't be read is among the problems. Standard error gets as many lines
  as there are problems, and after a report the exit code is 0 if there are none, and otherwise 1.

## What's only tested
- That no other file is taken for sparse, at both edges of the rule, and that the whole report is
  the same as with links in the sparse files' places, apart from its last line and the verdict's
  mark.
- Listing the drive: that every file is found and put in the right folder, that a file with several
  names counts once, and that files on different disks aren't taken for the same one.
- Packed blocks unpack to the original, by a separate decoder that's written from RFC 1951.
- The ranges hold the truth at least 19 times in 20, for both coders, on made-up drives whose
  savings are known. That includes drives on which some files can't be read, and those on which long
  blocks save more or less than short ones. It also includes thousands of like folders with a few
  samples each, and drives that were nearly all read.
- For one group of up to 100 blocks that vanish, don't shrink or can't be read, the chance of a miss
  is worked out exactly, for each number of samples.
- The ranges hold in whole clusters too.
- With `--top`, the ranges hold 19 times in 20 at each place by itself, and for the other folders,
  even on drives that only luck ranks. A clear winner keeps its ranges.
- `Enough` and `Not enough` are each wrong at most 1 time in 40, on made-up drives whose savings are
  known. That includes drives of folders that are all alike, which only luck ranks. The margins are
  approximate, so nothing proves that for every drive.
- `At least` counts on nothing from a group with no samples.
- The verdict isn't shy. On a made-up drive of 1.4 GB whose five folders would free about 320 MB, at
  least 97% of runs say `Enough` for 200 MB, and as many say `Not enough` for 500 MB.
- That with the same cluster size, the report is the same with `--need` as without.
- Draws don't favor short blocks, large and varied groups get more samples than small or steady
  ones, and a budget that's less than the drive is spent to within a block.
- That `thorough` has to gain 3% to be recommended over `quick`.
- Reading the options, the default budget, the tables' headings and layout, the sentences below
  them, including the verdict's with its marks and its advice, the wording of problems, and exit
  code 2.
- That the whole report stays the same when files grow after they're listed, and that a file which
  has vanished or shrunk is noticed.
- That the examples on this page print what's shown.

Most indexes and sums are checked as the program runs, and aren't proved.
