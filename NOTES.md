# Notes

## Open questions about the spec
None.

## Rules that must always hold
1. No file is ever changed.
2. The bytes read never exceed the budget.
3. When the budget covers everything, the figures are the real packed sizes, to the byte, or in
   whole clusters if there's a cluster size.
4. A folder with no samples is reported as unknown, and gets no recommendation.
5. A packed size is real: those bytes unpack to the original.
6. The uncertainty is honest: the truth is within the range at least 19 times in 20. That
   includes the total, and each place in the `--top` table by itself, even though the folders are
   ranked by how their samples looked.
7. Further samples go to the large groups whose results vary most.
8. Unless they're asked for, sparse files add nothing to a saving and use none of the budget, and the
   report says that they were left out. So does the verdict, whichever of the three it is.
9. Adding to the end of a file after it's listed changes nothing in the report.
10. A partial line always says `partial`, and never `exact`.
11. On any drive, `Enough` or `Not enough` is wrong at most 1 time in 20, even though the plan picks
    the folders whose samples looked best. `Enough` is right if the plan really frees the need.
12. If everything was read, the verdict is right and never `Can't tell`, and no folder can be
    dropped from the plan.
13. With the same cluster size, `--need` reads the same blocks and prints the same report above its
    verdict.
14. An unknown folder is never in a plan.
15. `--top` doesn't change which blocks are read, the total, the plan, the verdict or the exit code.
16. With `--top`, no folder is counted twice. If everything was read, the sizes and savings above
    the total add up to it, to the byte.

## Other rules that a user would notice
- A file's packed size is the sum over its 64 KiB blocks, each packed by itself as DEFLATE. A block
  that wouldn't shrink is kept as it is.
- A block saves its size less its packed size, each first rounded up to whole clusters. Every
  saving, range and `Use` goes by that. `Size`, `Read` and the budget are in file lengths, and a
  percentage is of `Size`.
- A file that's rewritten in place is measured as it's found.
- A row covers a folder's own files, unless `--depth` says otherwise.
- A folder with no bytes is unknown, even when the budget covers everything.
- The budget counts the contents that the program asks for. It doesn't count listing folders, or
  what the system adds by reading ahead or in whole pages.
- A file's kind comes from its extension, whatever its case. Unknown extensions are one kind.
- Each folder gets one sample first, largest groups first, until half the budget is spent.
- Between groups that are about as large and as varied, the seed decides which gets one more sample.
- A block is read whole or not at all. Unless the budget covers everything, a group gets no more
  samples once its longest block wouldn't fit. So up to 64 KiB of the budget may go unused.
- In a folder that has samples, a group with none is guessed to be like the rest of its kind on the
  drive, or to save nothing if that kind has no samples. The range allows for anything there.
  With clusters of more than a byte, it's also guessed to save nothing if each of its blocks fits in
  one.
- The total leaves out unknown folders, and says how much they hold. Its `Use` is for one coder on
  all the rest. Its range is wider if folders are unknown because their blocks couldn't be read.
- A folder that holds only other folders has no row. Without `--top`, rows are in the order of their
  paths.
- Links, pipes and devices are left out. A file with several names counts once, under the first.
  Hidden files, and disks that are mounted inside the folder, are included.
- A sparse file is in no row, no total and no share for a budget, including the default. It's no
  problem, however long it is, and makes nothing partial. With several names it counts once in the
  last line. A folder that holds nothing else is shown as if it were empty.
- A block that can't be read, or whose file is gone or shorter than it was listed, uses up its part
  of the budget. It's guessed to save nothing, and the range allows for it to save everything.
  As much of its group's untried part is guessed to be unreadable as of the part that was tried.
- A file that vanishes while its folder is being listed is left out, and isn't a problem.
- A partial `total of known` says just `partial` if its known folders were read whole, since the
  unknown folders' bytes aren't in it.
- Sizes are in powers of 1,000, as disks are sold. A percentage is rounded down, and a range
  outward.
- The verdict isn't shy. With `--depth 1` and the default budget, a drive of 1.4 GB whose five
  folders would free about 320 MB nearly always gets `Enough` for 200 MB and `Not enough` for 500 MB.
- `At least` allows for the luck of picking, so it can be below the low end of a folder's own range.
  It never falls from one line of a plan to the next, and counts on nothing from a group with no
  samples.
- Blocks that can't be read are never counted on to free anything, and the high figure allows for
  them to free everything. So they can cause `Can't tell` at any budget. It advises a larger one only
  if this one doesn't cover everything.
- `--top` ranks unknown folders, including empty ones, after all the others and in the order of
  their paths. If it cuts only unknown ones, the `other folders` line is unknown.
- A line for cut folders is partial if any of its own folders is.
- With `--top`, a folder that may owe its place to luck has wider ranges than in the full table,
  even if no folder is cut. The `other folders` allow for having been unlucky.
