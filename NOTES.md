# Notes

## Open questions about the spec
- **What ranks one set above another?** The spec doesn't say. The limit decides which sets pass, and those are ranked by how near they are to the spacings and angles that were asked for.
- **May a set whose frequencies cancel exactly be recommended?** It is, with a warning, since it makes no bands while the inks are in register.
- **Which sums are "small"?** Those of up to three frequencies, from two inks or more. The user can ask for longer ones.
- **Are a printer's pixels always square?** The spec gives one resolution, so they're taken to be.

## Rules that must always hold
1. Every screen tiles its stated cell exactly, with no seam.
2. The overlap of a set's screens repeats exactly at the stated common cell, and at nothing smaller.
3. A set with a tested beat coarser than my limit is never recommended.
4. Frequencies that cancel exactly are reported apart from ones that nearly cancel, however nearly.
5. Every grid that I'm offered is as near to my spacing and angle as I asked it to be.
6. If a set passes, I get it, unless the list is full of sets that are at least as near.
