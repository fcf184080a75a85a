# Notes

## Open questions about the spec
- **What is a file's "real packed size"?** The spec names no format. Here each 64 KiB block is
  packed by itself as DEFLATE, much as a compressing file system does, and a block that wouldn't
  shrink is kept as it is. A file's packed size is the sum over its blocks. Rounding to disk
  clusters isn't modeled, and a sparse file counts at its full length.
- **Does a folder include its subfolders?** Here it doesn't, so every byte is in exactly one row.
- **What about a folder that holds no bytes?** It can have no samples, so it's unknown, even when
  the budget covers everything.

## Rules that must always hold
1. No file is ever changed.
2. The bytes read never exceed the budget.
3. When the budget covers everything, the figures are the real packed sizes, to the byte.
4. A folder with no samples is reported as unknown, and gets no recommendation.
5. A packed size is real: those bytes unpack to the original.
6. The uncertainty is honest: the truth is within the range at least 19 times in 20.
7. Further samples go to the large groups whose results vary most.
