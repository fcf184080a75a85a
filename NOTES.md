# Notes

## Open questions about the spec
None.

## Rules that must always hold
1. No file is ever changed.
2. The bytes read never exceed the budget.
3. When the budget covers everything, the figures are the real packed sizes, to the byte, or in
   whole clusters if there's a cluster size. Those packed bytes unpack to the original.
4. A folder with no samples is reported as unknown, gets no recommendation, and is never in a plan.
5. The uncertainty is honest on any drive, even where folders are picked by how their samples
   looked. The truth is within each range at least 19 times in 20, including the total's and that of
   each place in the `--top` table by itself. `Enough` or `Not enough` is wrong at most 1 time in
   20, where `Enough` is right if the plan really frees the need.
6. If everything was read, the verdict is right and never `Can't tell`, and no folder can be dropped
   from the plan.
7. Further samples go to the large groups whose results vary most.
8. Nothing is left out in silence because it's sparse or couldn't be listed. Unless they're asked
   for, sparse files add nothing to a saving and use none of the budget, and both the report and
   any verdict say that they were left out. A partial line says `partial`, and never `exact`.
9. Adding to the end of a file after it's listed changes nothing in the report.
10. With the same cluster size, neither `--need` nor `--top` has a say in which blocks are read.
    `--need` only adds the verdict below the report. `--top` only rearranges the lines above the
    total, and has no say in the total, the plan, the verdict or the exit code.
11. With `--top`, no folder is counted twice. If everything was read, the sizes and savings above
    the total add up to it, to the byte.

## Other rules that a user would notice
**What's listed**
- Links, pipes and devices are left out. A file with several names counts once, under the first,
  even if it's sparse. Hidden files, and disks that are mounted inside the folder, are included.
- A file that vanishes while its folder is being listed is left out, and isn't a problem.
- A sparse file that's left out makes nothing partial, however long it is. A folder that holds
  nothing else is shown as if it were empty.

**What's read**
- A file's kind comes from its extension, whatever its case. Unknown extensions are one kind.
- Each folder gets one sample first, largest groups first, until half the budget is spent. Between
  groups that are about as large and as varied, the seed decides which gets one more.
- A block is read whole or not at all. Unless the budget covers everything, a group gets no more
  samples once its longest block wouldn't fit. So up to 64 KiB of the budget may go unused. Listing
  the folders uses none of it.

**What's estimated**
- A file's packed size is the sum over its blocks, each packed by itself. A block that wouldn't
  shrink is kept as it is.
- In a folder that has samples, a group with none is guessed to be like the rest of its kind on the
  drive, or to save nothing if that kind has no samples. The range allows for anything there.
  With clusters of more than a byte, it's also guessed to save nothing if each of its blocks fits in
  one.
- A block that can't be read, or whose file is gone or shorter than it was listed, uses up its part
  of the budget. It's guessed to save nothing, and no plan counts on it. The range and the verdict's
  high figure allow for it to save everything, so it can cause `Can't tell` at any budget. As much
  of its group's untried part is guessed to be unreadable as of the part that was tried.
- The total's `Use` is for one coder on all the known folders. Its range is wider if folders are
  unknown because their blocks couldn't be read.

**What's shown**
- Rows are in the order of their paths, unless `--top` ranks them. A folder that holds only other
  folders has no row. One with no bytes is unknown, even when the budget covers everything.
- Sizes are in powers of 1,000, as disks are sold. A percentage is of `Size`, and is rounded down.
- A partial `total of known` says just `partial` if its known folders were read whole, since the
  unknown folders' bytes aren't in it.
- If `--top` cuts only unknown folders, their line is called `other folders`.
