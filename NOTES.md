# Notes

## Rules that must always hold
1. Every screen tiles its stated cell exactly, with no seam. A set's overlap repeats exactly at the stated common cell, and at nothing smaller.
2. A set with a tested beat coarser than my limit is never recommended. Bands exactly five times the widest spacing apart pass the default limit.
3. Frequencies that cancel exactly are reported apart from ones that nearly cancel, however nearly.
4. Every grid that I'm offered is as near to my spacing and angle as I asked it to be.
5. If a set passes, I get it, unless the list is full of sets that are at least as near, or I'm told that the search left some out.
6. A kept ink has exactly its step in every set that's shown. Keeping all of a recommended set's steps, in the same job, makes it SET 1 and gives its films again, pixel for pixel.
7. Films use exactly the chosen recommended set's screens, with no seam anywhere.
8. A flat tone inks exactly its rounded share of every dot's pixels, and a darker tone never loses a pixel that a lighter one inks.
9. A job's films register: they have one size, with the picture and crosses in the same places.
10. No mark on a film touches the picture or another mark.
11. No film has a side over 40,000 pixels, margins included.
12. No film replaces anything unless I give `--replace`. With or without it, no film or proof replaces a separation, or another of the job's films or its proof, however the paths are spelled.
13. A bad request prints no report and writes nothing.
14. A run that saves its films tells me of every other film in their folder.

## Other rules
### Requests
- A request needs two inks or more, with different names, and with angles from -360° to 360°. Names are compared exactly as they're typed, so `K` and `k` are two inks.
- A spacing has to be from 2 to 10,000 printer pixels, exactly as it's written, and both ends are allowed. Tolerances have to be below 50% and 45°, and a limit has at most three decimal places.
- A request is refused if its sums, times its inks, would come to over 20 million, which would take too much memory. Eight inks can have an order of 6, and twelve an order of 4.
- A kept step is taken as it's written. A quarter turn of it is the same grid, but counts as 90° away. Its numbers may have a plus sign or leading zeros.
- A printer's pixels are square.

### Sets and the report
- Sets that pass are ranked by their drift. A grid's drift is the distance from its step to the one that was asked for, as a share of that one's length. A set's "% from what you asked for" is its grids' average drift. Ties go to the smaller steps, by x and then y, in the order of the inks.
- A beat that's exactly at the limit passes, and so does a grid that's exactly at a tolerance. To allow for rounding, a grid may be past one by a billionth of a percent or of a degree.
- Every tested sum that doesn't cancel exactly is a beat, and the slowest are listed under "Nearly cancel" even if they're fine. That includes one whose other terms cancel and leave one ink's own dots, so a limit below the widest spacing may refuse a set for those.
- Two inks may get the same grid. That's reported as an exact cancellation.
- The nearest set is judged even if the search has no time. The search time doesn't cover finding each ink's grids, the report, the image or the films.
- If no set passes, the report and the image still show the rejected one. If an ink has no grid within the tolerances, there's only a message, which also says "no films" if there were separations.
- If beats over the limit involve only kept inks, the advice gives the first of them that the report would list, and there's no notice about `--grids` or the search time.
- If the search stopped, the report doesn't advise raising `--grids`.

### The proof image
- It's saved after the report is printed. If the report can't be written, as when a pipe closes early, an older image is left as it was.
- It shows round dots at a tint of about 40%, in transparent inks on white. Dots under 10 pixels apart are too few pixels for that, and give from 20% to 63%. A patch is from 200 to 2,000 pixels wide.
- An ink with no color takes the one that its name means, or a spare one if the name means none or one that's too pale to see. A color that's partly transparent is drawn that much fainter, and white doesn't show.

### Separations and films
- A PNG is colored if any pixel is, even a transparent one. One that names a transparent gray (tRNS) gets no ink there. Any chunk's wrong checksum is damage, and bytes after the last chunk are ignored.
- A PGM is damaged if a value is over its maximum, or if anything but blank space and comments follows its pixels, even a second picture.
- Of a dot's pixels that are equally near its center, the lower is inked first, and then the one on the left.
- A label stays under the picture, out of the margin's corners. To fit, its lettering shrinks from about 3.5 mm high to 1.5 mm, then the name is cut, then the step is left out, and then the number. A number or a step is never shown in part.
- Under 17 dpi the margin has no room for a label, and under 5 dpi none for crosses.

### Saving films
- The folder is only made if there are films to put in it, and the proof may go in it too. `--films a/../b` needs the folder `a` to exist.
- A film's name is taken by anything that has it, even a folder or a broken link, and the request is refused even if no set would have passed. If the name is only taken during the run, that film can't be saved, and the exit code is 3.
- Films are saved in the inks' order, each whole or not at all, and the first that can't be saved ends the run. Even with `--replace`, a symbolic link under a film's name isn't followed or replaced, so that film can't be saved.
- On a disk that ignores case, a new proof whose name differs from a film's only in case is noticed once it's saved. Then no film is saved, and the exit code is 3.
- Other films are found by their names alone, in lower case, and aren't opened. A link to the run's proof or a separation isn't one. If the folder can't be listed, a message says so, and the exit code is 0.
