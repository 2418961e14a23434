# halftone

This command chooses the dot screens for a screen print, and makes the films for burning them.

When the dot grids of several inks overlap, they can make unwanted bands (moiré). You give the command your printer's resolution, and the dot spacing and angle that you want for each ink. It finds nearby grids whose steps are whole numbers of printer pixels, tests them for bands, ranks the sets that pass and draws a proof image. Once you've chosen a set, you give it a gray picture for each ink, and it turns those into films.

Build it first. Run this, and the examples below, from the project's top folder.

    stet build -o tmp/halftone

## Choosing screens
This asks for four inks at 45 lines per inch, on a printer with 600 dots per inch:

    tmp/halftone --dpi 600 cyan:45lpi:15 magenta:45lpi:75 yellow:45lpi:0 black:45lpi:45

Write each ink as `NAME:SPACING:ANGLE`, and add `:COLOR` if you want to choose its color in the proof. The spacing is in `lpi` or `mm`, and the angle is in degrees, counterclockwise from level. This asks for two inks, allows bands up to 3.5 mm apart, and names the proof image:

    tmp/halftone --dpi 300 --limit 3.5 --proof duo.png teal:0.8mm:20 ochre:0.8mm:27:#cc7722

### Reading the report
The report lists the sets that pass, starting with the nearest to what you asked for. The first example's best set is:

    SET 1: recommended, 6.0% from what you asked for
      ink      step       tile    lpi   spacing          angle
      cyan     (12, 4)   40 px  47.43  0.535 mm  -5.1%  18.43°  +3.4°
      magenta  (4, 12)   40 px  47.43  0.535 mm  -5.1%  71.57°  -3.4°
      yellow   (13, 0)   13 px  46.15  0.550 mm  -2.5%   0.00°   0.0°
      black    (10, 10)  20 px  42.43  0.599 mm  +6.1%  45.00°   0.0°
      Common cell: a square on the step (260, 260), 15.566 mm wide
      Common tile: an upright square of 520 px, 22.013 mm wide
      Nearly cancel: the slowest 3 of 183 beats, 0 over the limit
        1.834 mm apart  at 90°  yellow(1,0) + black(-1,1)
        1.688 mm apart   at 4°  magenta(1,0) + yellow(-1,0) + black(0,-1)
        1.688 mm apart   at 4°  cyan(1,0) + yellow(-1,0)
      Cancel exactly: no bands in register, but a slip shifts the color and a twist makes bands
        cyan(1,0) + magenta(-1,0) + black(0,1)

- The **step** leads from one dot to the next. Cyan's goes 12 pixels right and 4 up. The **tile** is the smallest upright square that repeats that screen. Pixels are exact, and the other measures are rounded.
- The **common cell** is the smallest square, often tilted, in which the whole overlap repeats. The **common tile** is the smallest upright one. A large cell does no harm by itself.
- Each screen has a frequency along its step and another across it, and the command tests small sums of those from different inks.
- Frequencies that **nearly cancel** make a beat, which you see as bands. Each line says how far apart they are, which way they run and which inks make them. A second set of the same bands crosses them at a right angle.
- Frequencies that **cancel exactly** make no bands, as long as you register those inks carefully.
- A printer can't show a whole cycle for each pixel, so a sum that comes to one cancels exactly, and a sum that nearly does makes bands. That only matters when dots are a few pixels apart.

If the grids that are nearest to your request fail the test, they're shown last, as REJECTED, with the beats that are to blame.

**Bands from longer sums can still show.** The command only tests sums of up to three frequencies, unless you raise `--order`. The set above has bands 11 mm apart at `--order 4`. Longer sums make fainter bands, but try a higher order before you burn screens for dark inks. The command doesn't look for bands between the dots and the threads of your mesh.

### Looking at the proof
The proof image is saved as halftone-proof.png, unless you name another file with `--proof`. **`--proof` replaces the file that it names, even an old film, without `--replace`.**

The image has a patch for each of the first five sets and the rejected one, with each ink alone below it. It has one pixel for each of the printer's, so view or print it at 100%, since scaling adds bands of its own. A patch is usually about 36 dots wide, and bands that are further apart than that only show in the report.

## Making films
You need a **separation** for each film, which is a gray picture of where one ink goes. Black is solid ink, and white or transparent is bare paper. You'd usually export these from an image editor, but two tiny ones will do for a trial:

    echo "P2 4 2 255  0 85 170 255  255 170 85 0" > tmp/cyan.pgm
    echo "P2 4 2 255  128 128 128 128  0 0 255 255" > tmp/black.pgm

Now repeat the first example with those separations, the picture's width in millimeters and a folder for the films:

    tmp/halftone --dpi 600 cyan:45lpi:15 magenta:45lpi:75 yellow:45lpi:0 black:45lpi:45 \
      --separation cyan:tmp/cyan.pgm --separation black:tmp/black.pgm --width 50.8 --films tmp/films

After the usual report and proof, that prints:

    The film for cyan, from SET 1, is in tmp/films/film-1.png: 1800 by 1200 px.
    The film for black, from SET 1, is in tmp/films/film-4.png: 1800 by 1200 px.

An ink with no separation is still tested for bands, but gets no film. Four A3 films at 600 dpi take about 5 seconds on four cores.

The films use SET 1, unless you choose another set with an option such as `--use 2`. **If the report says that the search stopped, it may number its sets differently next time.** In that case, `--keep` the steps of the set that you chose rather than give `--use`. "Keeping screens", below, shows how.

### Your separations
A separation is a PGM (P2 or P5), or an 8- or 16-bit PNG with only gray pixels, no palette and no interlacing. A job's separations all have one size, of up to 100 million pixels.

**A separation is sampled, so lines that are thinner than a printer pixel can vanish.** If it has more pixels than the picture on the film will, scale it down in your editor first. In the example, 50.8 mm is two inches, so the picture is 1,200 printer pixels wide.

### Your films
A film is a black-and-white PNG with one pixel for each of the printer's, so print it at 100%. It's numbered by its ink's place among all the inks. Its half-inch margin has four registration crosses, and a label with the ink's number, name and step. The picture can be up to 30,000 pixels on a side, and the whole film up to 40,000.

**A label has no dpi or width, so note those down.** You'll need them to make a film again, or to add an ink that fits.

The command is careful with the files that you already have:
- It refuses a request, and writes nothing, if anything already has the name of one of its films. Choose another folder, or give `--replace` once you've checked the old film's label. If you've added or moved an ink, that film may be another ink's.
- Even with `--replace`, it refuses a request if a film or the proof would replace a separation, or each other. Nothing else is safe from `--proof`, so don't give it an old film's name.
- Once its films are saved, it warns you of each other `film-N.png` in their folder. Films from different sets may make bands together, so check that each one's label has the step that the report gives for its ink.

## Keeping screens
`--keep` holds an ink to one step. Take the step from the report or from a film's label, and write it with no brackets or spaces. This finds a yellow to go with three screens that you've already burned:

    tmp/halftone --dpi 600 --keep cyan:13,4 --keep magenta:3,15 --keep black:11,10 \
      cyan:40lpi:15 magenta:40lpi:75 black:40lpi:45 yellow:40lpi:0

- Every set then has those steps, including a REJECTED one. Only the other inks are searched, and `--grids` only limits those.
- A step is in printer pixels, so give the `--dpi` that its film was made at.
- A kept ink still has its spacing and angle, and the report measures its step against those. If the step is outside your tolerances, you get a message and no sets. Correct the ink or the step, or widen the tolerances.
- If kept screens make coarse bands with each other, no set can pass, and the report names them. Raise `--limit`, or drop a `--keep` and burn that screen again.

To get one exact set, keep every ink and leave out `--use`. That set is then SET 1 and the only one, though it still has to pass the test for bands. This is also how to make a lost film again. Give only that film's separation, since remaking one that's still there needs `--replace`. This loses the black film from above, and makes the same file again:

    rm tmp/films/film-4.png
    tmp/halftone --dpi 600 cyan:45lpi:15 magenta:45lpi:75 yellow:45lpi:0 black:45lpi:45 \
      --keep cyan:12,4 --keep magenta:4,12 --keep yellow:13,0 --keep black:10,10 \
      --separation black:tmp/black.pgm --width 50.8 --films tmp/films

## Options and exit codes
| Option | What it sets | Default |
|-|-|-|
| `--dpi N` | the printer's resolution | required |
| `--limit MM` | how far apart bands may be | 5 times the widest spacing that you asked for, rounded up to 0.001 mm |
| `--order N` | how many frequencies a tested sum may have, from 2 to 8. Longer sums make fainter bands | 3 |
| `--spacing-tolerance PERCENT` | how much a spacing may change | 10 |
| `--angle-tolerance DEGREES` | how much an angle may change | 5 |
| `--keep INK:X,Y` | the step of a screen that you've already burned. Repeat it for other inks | none kept |
| `--sets N` | how many sets to recommend | 3 |
| `--beats N` | how many beats, and exact cancellations, to list for a set | 3 |
| `--grids N` | how many of each ink's nearest grids to try | 2000 |
| `--search-time 2m` | when to settle for the best sets so far | 30s |
| `--proof FILE` | where to save the image, replacing what's there | halftone-proof.png |
| `--separation INK:FILE` | an ink's gray picture, to make a film of. Repeat it for other inks | no films |
| `--width MM` | how wide the picture is on the films | required for films |
| `--use N` | which recommended set the films use | 1 |
| `--films FOLDER` | where to save the films. It's made if it's missing | here |
| `--replace` | that the films may replace files that have their names | nothing replaced |

The command exits with 0 if it recommends a set, and with 1 if it found none or fewer than `--use`. It exits with 2 for a bad request, and with 3 if it couldn't write its output.

## What's proved, and what's tested
The compiler checks that a proved rule holds for every input. A tested rule has only been tried on examples. To check both kinds, run `stet prove --thorough` and then `stet test --thorough --scripts`.

The proofs begin once your options, inks and separations have been read. They end at the sets, cells and beats that the report and the image are made from, and at a film's pixels. So reading, printing and most of saving are only tested.

### Proved of sets
These hold whenever the program gives an answer.
- **No seam.** Every screen repeats at its own step, its tile, the common cell and the common tile. No cell or tile is empty, and a tile is upright.
- **Nothing smaller.** The screens don't all repeat at any shorter shift than the common cell's step, or in a narrower upright square than a tile. That's for dots of the size that the proof image shows. Other tones, or inks of one color, might look alike sooner.
- **No coarse bands.** A set passes exactly when no sum of two inks or more, up to `--order`, makes bands further apart than `--limit` on the printer's pixels. No such sum is skipped, and nothing is rounded. Every recommended set passes, and a rejected set does fail.
- **The default limit** is five times the widest spacing, rounded up to a thousandth of a millimeter. Bands that are exactly five spacings apart, or closer, always pass it.
- **Exact or near.** A sum counts as cancelling exactly if it comes to zero or to whole cycles for each pixel, and otherwise as nearly cancelling.
- **Your inks, your tolerances.** A recommended or rejected set has one screen for each ink, in your order. Each screen's spacing is within your tolerance, give or take a millionth of a pixel. Its angle has been checked too, but that the check measures angles correctly is only tested.
- **Kept steps.** An ink that you keep has exactly its step in every recommended or rejected set, and never causes the warning that grids were left out. If you keep every ink within its tolerances, and that set passes, it's SET 1 and the only set.
- **No needless refusal.** Once your options, inks and any films have been accepted, a request is only refused for too many sums, a repeated name or an ink with no grid, in that order. A kept ink has no grid only if its step is outside the tolerances. Counting the sums and finding the grids are only tested.

### Proved of films
- **Exact tones.** In every dot, a flat tone inks its rounded share of the pixels, from the center out. A darker tone never loses a pixel that a lighter one inks. Bare paper gets no specks, and solid ink no holes.
- **The chosen screens, with no seam.** Each film has its own ink's screen from the recommended set that you chose. For a kept ink, that's the step that you gave. Pixels of one tone that are whole steps apart are inked alike.
- **Register.** The films from one run have one size, with their pictures and crosses in the same places. Nothing compares them with films from an earlier run. No cross or label touches the picture, and no label touches a cross.
- **Nothing replaced unasked.** Without `--replace`, a film is only ever saved by a call that fails if its name is taken. The proof image is the only file that's saved any other way.
- **Sizes.** The picture's sides and the margin are rounded exactly, and no film has a side over 40,000 pixels. That sizes within the limits are accepted, and that it's your `--width` and `--dpi` that are used, are only tested.

### Only tested
- **You get the nearest sets that pass,** or a warning that the search left some out. Tests compare each ink's grids, and the search, with trying everything on small cases, at every order. test/process_angles.sh checks that the search finishes for the four usual angles, from 2,400 to 5,760 dpi.
- **Your options, inks and kept steps are read correctly.** That includes reading a spacing's exact value, and accepting one of exactly 2 or 10,000 pixels.
- **The report says what was found.** It lists each beat once, slowest first, and has the right rounded measures and advice. test/audit.py recomputes the built program's reports in Python, with their ranking and the inks behind each beat.
- **The proof image shows its sets,** and records your printer's resolution. A test compares every pixel of six patches and their swatches with their sets, and test/audit.py measures the bands in two.
- **Each film's file has the right picture.** That means reading each separation, matching it to its ink, finding the tone under each pixel, and saving every row of the film under its ink's number. test/films.py recomputes every pixel of the pictures of 60 random jobs in Python, and another test reads back a film that's 1,500 pixels tall.
- **A film's crosses have the right shape, and its label has the right words,** including the step that you copy for `--keep`.
- **A film that's made again is the same file.** Its screen is proved to be the same. test/films.py makes those 60 jobs' films again with every ink kept, and compares their bytes.
- **No film or proof replaces a separation, or each other,** even through links and other spellings. Such a request is refused before anything is printed or saved, and so is one for a film whose name is taken.
- **You're warned of every other film** in the folder.

### Checked on every run
The program checks that the options, spacings and angles are in range, and that each of a film's dots has x² + y² pixels. Wherever it isn't proved, it also checks that no arithmetic overflows.
