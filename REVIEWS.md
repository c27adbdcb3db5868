# Reviews

## 2027-01-08, at 32a658a

### Bug: identical rows get different verdicts on `dots stripes`

    { echo picture; for n in $(seq 200); do echo WWWWWWWW; echo ........; done
      printf '\nkeep 159-162 4-5 Higher\nkeep 199-202 4-5 Middle\n'
      printf 'set A\ndots stripes\nsharpness 100\nglow 0\nfill 50\n'; } > plan
    tvglow plan tower.ppm

**Right answer:** both parts are whole, as they are at `fill 92`. They have the same letters in the same columns, far from the top and the bottom. Stripes run unbroken down the screen, there's no glow, and the beam is measured in the picture's pixels. So nothing on this set merges these rows, or treats one unlike another. NOTES.md allows moiré for slots and triads alone, and the owner has called "identical stripes get different verdicts" a fault in an earlier ticket.

**What it did:** it says `blurs 1,244 details`, with `contrast 100 as typed, 0 at worst`. They lie in bands, at rows 1-17, 64-97, 144-177 and so on. Down one column, the contrast swings between 1 and 45, where `dots stripes 600` gives 70 to 72. The report ends:

    Keep Higher (10 details): whole on 0 of 1 set
      1. A: blurs 10, or 0 with dots stripes 180

    Keep Middle (10 details): whole on 1 of 1 set

It takes many rows for the count of dots, and a low fill makes it likelier. With the same alternating rows, `sharpness 100` and the default glow, bands are also flagged in:
- 480 rows on `dots stripes`, at fill 70, 65, 60 and 50
- 120 rows on `dots stripes 27`, at fill 50, where the rows vanish from the middle of the image too
- 720 rows on `dots stripes`, with no `fill` line

### For the owner to decide

Each of these follows the rules as they're written, and could still hurt.

1. **An invisible detail near the picture's edge is called kept.** Take `color a #fefefe`, six rows of `aWWWWWWW`, and `sharpness 20`. The set `keeps every detail`, since the picture's fade into black counts as contrast. With `aaaaWWWW`, all six are flagged at contrast 0. `beam 300` does the same for a top row of `a`. Should that fade count?
2. **Misalignment can push some of the picture off the screen.** A 16 by 12 frame of `R`, with `sharpness 100`, `fill 100` and `misalignment 1 0`, loses its whole right side. Those details are flagged. NOTES.md says that light past the rim is lost, but rule 5 says that every set shows the whole picture. Which wins?
3. **A detail that has only moved is called blurred.** One `R` in the middle of a black 9 by 7 picture, with `sharpness 100` and `misalignment 3 0`, has all four details flagged at contrast 0. The frame above, whole and crisp at `fill 80`, has four flagged. Should a plain shift count?
4. **Rows can still be dropped as comments.** Take the row `...`, a blank line, and then `#.#` and `###`, and forget to give `#` a color. The run exits with 0, on a 3 by 1 picture. If `#` has a color, a stray row is dropped when it also has a typo or the wrong width.
5. **A text file that begins with `P6` and a space is replaced.** `P6 is the gallery room` was lost as OUT. That's the test that the owner chose, but rule 9 promises more.

### Tried, with nothing found

- About 50 odd plans: the edges and spellings of `fill`, NaN, huge ranges, CRLF, a byte order mark, other encodings and scripts, and a plan typed twice.
- 438 random towers with settings at their limits. None panicked. In 285, a part's line was checked by typing each of the five trials into the set, and all agreed.
- At random fills, rule 7 on 968 gray screens (the worst tint was 4 of the 5 allowed), and rule 11 on 1,297 screens (41 of 50).
- A banner's width at fill 50, 75 and 100. It's exact on flat glass, and `curve 100` magnifies 50 to 54. The lighthouse, with and without `fill 92`, matches the build from before `fill` byte for byte.
- As OUT: links to the plan, a second plan, a dangling link, a loop, a cut image, a file that appears during the run, a full device, and three runs at once. Also the program piped into itself.
- Pictures of 20,000 by 5 and 2 by 20,000, and 2,001 sets, each in 6 s or less. 1920 by 1080 at `fill 100`, with 600 triads, `beam 300`, a part and `--pixels 10000`, took 28 s and 2.5 GB.

## 2027-01-08, second review, at 04aec56

The code is as it was for the review above, whose findings are still open.

### Bug 1: plain gray comes out in dark bands on a small screen

    { printf 'color g gray\npicture\n'; yes $(printf 'g%.0s' $(seq 256)) | head -192
      printf '\nset A\ndots stripes\nbeam 30\nglow 0\n'; } > plan
    tvglow plan tower.ppm --pixels 280

**Right answer:** an even gray, as at `--pixels 400` or 2,400, where it varies down the screen by 2 at most, out of 255, once the scan lines are blurred away. Every row is the same, and stripes run unbroken down the screen. NOTES.md allows moiré for slots and triads alone. The bands are gray, so they pass rule 7's test of tint. But like the rainbow rings of an earlier ticket, they come and go with the image's size, and the artist would blame a good set for them.

**What it did:** five broad, dark bands cross the screen. In column 121, green is 154 in row 117 and 135 in row 127, and that repeats every 18 rows.

The bands also show:
- with no options, if the plan goes on with `size 5` and then three more sets of `size 24`, stacked
- with no options and no settings, on 16 stacked sets, where they're 9 levels deep
- in a 128 by 96 picture, with `beam 20` and `glow 10` at `--pixels 280`, where they're 14 deep

### Bug 2, minor: a lost report exits with 0

    tvglow examples/lighthouse.txt - > tower.ppm 2> /dev/full

**Right answer:** exit code 2, for a bad file. That's what `tvglow examples/lighthouse.txt tower.ppm > /dev/full` gives when the same report can't be written.

**What it did:** it exits with 0, so a script can't tell that the report was lost.

### Bug 3, minor: very many parts take more than ten times as long

Take a 320 by 240 picture of random `W R G B .`, and ten stacked sets with `misalignment .5 0`. Give each 8 by 8 tile a `keep` line, which makes 1,200.

**Right answer:** 27 s at most, since it takes 2.7 s with no parts, and README.md says "up to ten times as long" with no limit on their number. The ticket asked for that "even with twenty of them", so the owner may be content with a limit in README.md.

**What it did:** it took 50 s. The first 20 parts took 10 s, and the first 300 took 19 s. A checkerboard went from 3.2 s to 34 s.

### For the owner to decide

NOTES.md says that the image rolls bright light off, and that this doesn't change what's flagged. Both of these follow from that, and could still hurt. Each is one set at the default `--pixels`, with the image's light averaged over the dots.

1. **The report's advice can make the preview worse.** Take `color a #e4e4e4`, twelve rows of `WWWWWWWWaaaaaaaa`, `keep 4-9 8-9 Edge` and `sharpness 100`. The report says `blurs 6, or 0 with glow 0`. Typing that in removes the marks, but the image's two halves go from 192 and 182 to 146 and 143, so their contrast falls from 4 to 1. With `#bbb` and `glow 0`, the report measures 24 where the image shows 4. Should the image agree better with the report, or README.md say which to trust?
2. **Where the dots show, bright colors change hue.** With `glow 0`, plain `orange` is (227, 174, 15) at `--pixels 200`, and an olive (145, 129, 15) at the default. `pink` goes from (227, 193, 200) to a gray (145, 137, 139). NOTES.md says only "dimmer" and "paler", and rule 7 says that the image's size never adds a color. Is olive an added color?

### Tried, with nothing found

- 40 spellings of a color, in CSS's notations and with odd numbers. Those that need working out (`calc`, `color-mix`, `currentcolor`) are refused with their line's number.
- 776 dashes around lone pixels, many at the picture's corners, across fills, curves and image sizes. Each showed where a separate calculation put it. A dash 8 image pixels or more from a crowd wasn't faded, and 45 crowded screens were all still marked.
- Rule 8 at six pixels to a group, on 96 sets, in the middle and near a corner. Rule 2 in the finished image, with `sharpness 0` and `misalignment 4 0`.
- 150 random pictures on `dots stripes`, turned upside down with their misalignment. The report's rows were mirrored exactly.
- Emoji, accents and a backslash as letters, a name of 100,000 characters, and 32,640 `blend` lines. The report is the same on standard error as on standard output.
- Odd options. As OUT: a name of 255 bytes, one that isn't UTF-8, a missing folder, a private file, and `/dev/fd/3` or `/dev/stderr` open on a text file. Also the plan as both standard input and OUT.
- One part on sets whose trials cost the most. They took up to 8.5 times as long, and 4.2 times the memory.
