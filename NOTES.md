# Notes

## Open questions about the spec
- **What if the best next slice doesn't fit?** It's passed over, and the memory that's left goes to
  the best slice that does fit. Stopping there would leave memory idle.
- **What does the allowance cover?** Only the bytes of loaded slices, as the spec words it. The
  write buffer, each file's block index and the scratch space of a merge are outside it.
- **How often is "periodically"?** After a set number of lookups, and not by the clock, so that an
  idle store keeps what it has learned. Memory is also reassigned whenever the files change.

## Rules that must always hold
1. A filter never rules out a key that its file holds, however few slices are loaded.
2. Loaded slices never exceed the memory allowance.
3. Each next slice goes where it is expected to save the most reads per byte.
4. A lookup gives the value that I last wrote, or nothing if I deleted it, whatever has been merged.
5. A write that I was told is stored survives a crash or a power cut.
6. A damaged file gives me an error, and never a wrong answer.
7. Every fruitless read is counted against the file that it was made in, and no other read is.
