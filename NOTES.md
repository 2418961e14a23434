# Notes

## Open questions about the spec
- **What ranks one set above another?** The spec doesn't say. The limit decides which sets pass, and those are ranked by how near they are to the spacings and angles that were asked for.
- **May a set whose frequencies cancel exactly be recommended?** It is, with a warning, since it makes no bands while the inks are in register.
- **Which sums are "small"?** Those of up to three frequencies, from two inks or more. The user can ask for longer ones.
- **Are a printer's pixels always square?** The spec gives one resolution, so they're taken to be.
- **Should `--search-time` limit the whole run?** It only stops the search between sets. The rest usually takes a second or two, but can take 10 s for each ink with a spacing of 10,000 pixels and one tolerance wide and the other zero, and 20 s near the cap on sums. A limit on everything could end with no set judged.
- **Should the proof always show the bands that rejected a set?** It's kept small and on white, so it doesn't show bands that are wider than a patch, as in README.md's first example, or an ink whose given color is white. That would take a much larger image, and a choice of paper color.
- **Are `Cyan` and `cyan` one ink?** Names are compared exactly as they're typed, so they're two. Ignoring case would refuse `K` beside `k`.

## Rules that must always hold
1. Every screen tiles its stated cell exactly, with no seam.
2. The overlap of a set's screens repeats exactly at the stated common cell, and at nothing smaller.
3. A set with a tested beat coarser than my limit is never recommended.
4. Frequencies that cancel exactly are reported apart from ones that nearly cancel, however nearly.
5. Every grid that I'm offered is as near to my spacing and angle as I asked it to be.
6. If a set passes, I get it, unless the list is full of sets that are at least as near, or I'm told that the search left some out.

## Other rules
- A grid's drift is the distance from its step to the one that was asked for, as a share of that one's length. A set's "% from what you asked for" is its grids' average drift. Ties go to the smaller steps, by x and then y, in the order of the inks.
- A beat that's exactly at the limit passes, and so does a grid that's exactly at a tolerance. To allow for rounding, a grid may be past one by a billionth of a percent or of a degree.
- Every tested sum that doesn't cancel exactly is a beat, and the slowest are listed under "Nearly cancel" even if they're fine. That includes one whose other terms cancel and leave one ink's own dots, so a limit below the widest spacing may refuse a set for those.
- Two inks may get the same grid. That's reported as an exact cancellation.
- A request needs two inks or more, with different names, and with angles from -360° to 360°.
- A spacing has to be from 2 to 10,000 printer pixels. Tolerances have to be below 50% and 45°, and a limit has at most three decimal places.
- A request is refused if its sums, times its inks, would come to over 20 million, which would take too much memory. Eight inks can have an order of 6, and twelve an order of 4.
- The nearest set is judged even if the search has no time. The search time doesn't cover finding each ink's grids, the report or the image.
- The image is saved after the report is printed. If the report can't be written, as when a pipe closes early, an older image is left as it was.
- If no set passes, the report and the image still show the rejected one. If an ink has no grid within the tolerances, there's only a message.
- The proof shows round dots at a tint of about 40%, in transparent inks on white. Dots under 10 pixels apart are too few pixels for that, and give from 20% to 63%. A patch is from 200 to 2,000 pixels wide.
- An ink with no color takes the one that its name means, or a spare one if the name means none or one that's too pale to see. A color that's partly transparent is drawn that much fainter.
