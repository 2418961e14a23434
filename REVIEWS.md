# Reviews

## 2027-01-08, of aa485b2
**No bug was found.**

### What was tried, on the built program
- **Sets.** The 16 given cases match. So do about 22,800 random requests, about 8,000 of them with a passing set, against a new model that tries every set in whole numbers. They had kept inks, ties, dots 2 pixels apart, tolerances from zero to the widest, small `--grids` and orders 2 to 5.
- **Edges.** Extreme options, 14 spellings of `--keep`, odd ink names, 120 inks, eight inks at order 6, and films at and just over 40,000 pixels.
- **Separations.** A PNG and a P5 file cut at every byte, 3,000 random or damaged files, pixels that look like blanks or comments, unusual but valid PNGs, 100 million pixels, pipes, and a film given as a separation. Nothing panicked.
- **Lost files.** 29 odd names in eight arrangements of paths and links, a hard link, a full or closed standard output, four runs into one folder at once, and a kill during a film. No separation was replaced, and no film was left in part.

### For the owner to decide
Each of these follows a ticket, README.md or NOTES.md, but could cost a student a screen or a film. `CMYK` stands for `cyan:45lpi:15 magenta:45lpi:75 yellow:45lpi:0 black:45lpi:45`. `BURNED` stands for `--keep cyan:13,4 --keep magenta:3,15 --keep black:11,10`, with those inks at 40 lpi. Both are at 600 dpi.

1. **A folder can hold films from two sets, with no warning.** Make all four `CMYK` films, and then run again with `--use 2` and only cyan's separation. The folder now has cyan on (12, 3) beside three films from SET 1. Together they make bands 6.624 mm apart, against a limit of 2.822 mm. Should old films that were left in the folder be mentioned?
2. **Adding an ink can replace another ink's film.** Make films for cyan, magenta and black. Then give `BURNED`, the inks in the usual order of cyan, magenta, yellow and black, and only yellow's separation. Yellow's film replaces black's `film-3.png`, with exit code 0 and no word of it. README.md's example avoids that by putting yellow last, but doesn't say to.
3. **A lost film can be refused.** These are NOTES.md's two open questions. `BURNED` with `--limit 2.5` gets no films, and the report advises other angles or wider tolerances, which can't change a kept step. With cyan written as 39 lpi, it gets no report at all. Also, repeating a `--use 2` job with its steps kept gets no films until `--use` is dropped.
4. **A label doesn't give all that `--keep` needs.** It has no dpi or width. A step from a 2,400 dpi film, `--keep a:46,12` for `a:50lpi:15`, is accepted at `--dpi 2540`, so bands are tested for a screen 5.5% finer than the burned one. Under a picture 8 mm wide at 600 dpi, the label has no step.
5. **A search that runs out of time may number its sets differently in the next run.** At 2,880 dpi, `CMYK o:45lpi:30 g:45lpi:60` didn't finish in the default 30 s, and SET 1 had other steps after 1 s than after 4 s. The report warns that it stopped, but not that a later run with `--use` may get another set than the proof that the student chose from. Keeping every step avoids that.
6. **Fine lines in a separation can vanish,** since it's sampled and not averaged. A picture of 600 by 600 pixels whose columns are black and white in turn gives a blank picture at `--dpi 300 --width 25.4`, with no warning.

## 2027-01-08, a second review, of 45ca385
**One bug was found, and it's one of speed.** No wrong set, wrong film, lost file or panic was seen.

### The bug
**Four inks at the usual angles, with coarse dots on a fine printer, get no set after 15 minutes, where seconds would do.**

    tmp/main --dpi 2880 cyan:10lpi:15 magenta:10lpi:75 yellow:10lpi:0 black:10lpi:45

- **The right answer** is a recommended set, within seconds. Cyan (272, 68), magenta (84, 276), yellow (288, 0) and black (204, 204) pass, 1.7% from the request. The program finds that set itself in 6 s with `--grids 300`, so it's among the 2,000 grids that it tries by default. At `--dpi 1440` it finds the same screens, with their steps halved, in about 1 s.
- **What it did.** After 30 s it said "No set passed. Try other angles or spacings", and exited with 1. It did the same with `--search-time 2m` and with `--search-time 15m`, each time using all of that time.
- **The report does warn** that the search stopped, so NOTES.md's rule 6 holds. But it says both "raise --grids" and "lower --grids". With 50, 100, 200 or 1,000 grids there's no set, and with 300, 500 or 4,000 there are three. Doubling both tolerances, since it advises wider ones, gets none, while narrowing them to 3% and 2° gets three.
- **Other jobs.** Those angles also got no set in 30 s at 4,800 dpi with 10 or 15 lpi, or at 5,760 dpi with 15 or 20 lpi. That makes 5 of 36 jobs from 1,200 to 5,760 dpi and 10 to 45 lpi. Another 9 ran out of time with sets found. All 12 at 1,200 or 1,440 dpi finished.

### What else was tried, on the built program
- **One argument changed at a time.** 116 random jobs at orders 6 to 8 were compared with their inks reversed, their angles mirrored or turned by 90°, their dpi and lpi doubled, fewer `--sets`, a lower order and one ink kept. All agreed.
- **Searches.** About 80 more timed jobs, with up to 12 inks at one angle, orders up to 8, and huge `--sets` and `--grids`.
- **Full-size films.** Four A3 films of 16-bit noise with alpha took 5 s, and 1.2 million pixels of each match a new model. Pictures of 1 by 30,000 and 30,000 by 1 pixels have the right sizes.
- **Labels.** 490 labels, from 17 to 1,200 dpi, were read back from their films' pixels. None had a wrong number, name or step. A film and a proof were also looked at.
- **Failures.** About 65 odd options and paths, such as times near overflow, names that aren't UTF-8, and a folder or pipe in a film's place. A separation emptied during a run didn't change its films. A write that failed partway through a film left the old film whole, with exit code 3.

### For the owner to decide
These are in addition to the six above, and `CMYK` means the same.

7. **README.md's first example makes a visible 11 mm plaid, against a limit of 2.822 mm.** It's from a sum of four frequencies, cyan(1,0) + magenta(0,-1) + yellow(-2,0), which the default order of 3 doesn't test. With SET 1's four films at a 25% tone overlaid in black, it's plain to see in the dots' pattern, though the tone hardly changes. At 50%, bare paper varies from 6.1% to 7.4%. Yellow ink would hide much of that, but a dark ink wouldn't. Of 57 ordinary jobs, 14 had a SET 1 that fails at `--order 4`. That order still finds three sets for `CMYK`, but none at 55 lpi. Should the report mention the slowest beat of the next order?
8. **The default limit is rounded, so bands of exactly five spacings can fail.** `--dpi 720 a:30lpi:0 b:32lpi:10` rejects (24, 0) with (22, 4), whose bands are exactly 120 pixels apart. The report allows "at most 4.233 mm", and then calls 4.233 mm TOO COARSE. SET 1 is then 2.5% from the request, where `--limit 4.234` gets 0.4%. NOTES.md does say that a limit has three decimal places. Should the default be rounded up?
