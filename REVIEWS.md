# Reviews

## 2027-01-08, of aa485b2
**No bug was found.**

### What was tried, on the built program
- **Sets.** The 16 given cases match. So do about 22,800 random requests, about 8,000 of them with a passing set, against a new model that tries every set in whole numbers. They had kept inks, ties, dots 2 pixels apart, tolerances from zero to the widest, small `--grids` and orders 2 to 5.
- **Edges.** Extreme options, 14 spellings of `--keep`, odd ink names, 120 inks, eight inks at order 6, and films at and just over 40,000 pixels.
- **Separations.** A PNG and a P5 file cut at every byte, 3,000 random or damaged files, pixels that look like blanks or comments, unusual but valid PNGs, 100 million pixels, pipes, and a film given as a separation. Nothing panicked.
- **Lost files.** 29 odd names in eight arrangements of paths and links, a hard link, a full or closed standard output, four runs into one folder at once, and a kill during a film. No separation was replaced, and no film was left in part.

### For the owner to decide
Each of these follows a ticket, README.md or NOTES.md, but could cost a student a screen or a film. `CMYK` stands for `cyan:45lpi:15 magenta:45lpi:75 yellow:45lpi:0 black:45lpi:45`. `BURNED` stands for `--keep cyan:13,4 --keep magenta:3,15 --keep black:11,10`, with those inks at 40 lpi. Both are at 600 dpi.

1. **A folder can hold films from two sets, with no warning.** Make all four `CMYK` films, and then run again with `--use 2` and only cyan's separation. The folder now has cyan on (12, 3) beside three films from SET 1. Together they make bands 6.624 mm apart, against a limit of 2.822 mm. Should old films that were left in the folder be mentioned?
2. **Adding an ink can replace another ink's film.** Make films for cyan, magenta and black. Then give `BURNED`, the inks in the usual order of cyan, magenta, yellow and black, and only yellow's separation. Yellow's film replaces black's `film-3.png`, with exit code 0 and no word of it. README.md's example avoids that by putting yellow last, but doesn't say to.
3. **A lost film can be refused.** These are NOTES.md's two open questions. `BURNED` with `--limit 2.5` gets no films, and the report advises other angles or wider tolerances, which can't change a kept step. With cyan written as 39 lpi, it gets no report at all. Also, repeating a `--use 2` job with its steps kept gets no films until `--use` is dropped.
4. **A label doesn't give all that `--keep` needs.** It has no dpi or width. A step from a 2,400 dpi film, `--keep a:46,12` for `a:50lpi:15`, is accepted at `--dpi 2540`, so bands are tested for a screen 5.5% finer than the burned one. Under a picture 8 mm wide at 600 dpi, the label has no step.
5. **A search that runs out of time may number its sets differently in the next run.** At 2,880 dpi, `CMYK o:45lpi:30 g:45lpi:60` didn't finish in the default 30 s, and SET 1 had other steps after 1 s than after 4 s. The report warns that it stopped, but not that a later run with `--use` may get another set than the proof that the student chose from. Keeping every step avoids that.
6. **Fine lines in a separation can vanish,** since it's sampled and not averaged. A picture of 600 by 600 pixels whose columns are black and white in turn gives a blank picture at `--dpi 300 --width 25.4`, with no warning.
