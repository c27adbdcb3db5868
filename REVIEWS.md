# Reviews

## 2027-01-08, at 32a658a

### Bug: identical rows get different verdicts on `dots stripes`

    { echo picture; for n in $(seq 200); do echo WWWWWWWW; echo ........; done
      printf '\nkeep 159-162 4-5 Higher\nkeep 199-202 4-5 Middle\n'
      printf 'set A\ndots stripes\nsharpness 100\nglow 0\nfill 50\n'; } > plan
    tvglow plan tower.ppm

**Right answer:** both parts are whole, as they are at `fill 92`. They have the same letters in the same columns, far from the top and the bottom. Stripes run unbroken down the screen, there's no glow, and the beam is measured in the picture's pixels. So nothing on this set merges these rows, or treats one unlike another. NOTES.md allows moiré for slots and triads alone, and the owner has called "identical stripes get different verdicts" a fault in an earlier ticket.

**What it did:** it says `blurs 1,244 details`, with `contrast 100 as typed, 0 at worst`. They lie in bands, at rows 1-17, 64-97, 144-177 and so on. Down one column, the contrast swings between 1 and 45, where `dots stripes 600` gives 70 to 72. The report ends:

    Keep Higher (10 details): whole on 0 of 1 set
      1. A: blurs 10, or 0 with dots stripes 180

    Keep Middle (10 details): whole on 1 of 1 set

It takes many rows for the count of dots, and a low fill makes it likelier. With the same alternating rows, `sharpness 100` and the default glow, bands are also flagged in:
- 480 rows on `dots stripes`, at fill 70, 65, 60 and 50
- 120 rows on `dots stripes 27`, at fill 50, where the rows vanish from the middle of the image too
- 720 rows on `dots stripes`, with no `fill` line

### For the owner to decide

Each of these follows the rules as they're written, and could still hurt.

1. **An invisible detail near the picture's edge is called kept.** Take `color a #fefefe`, six rows of `aWWWWWWW`, and `sharpness 20`. The set `keeps every detail`, since the picture's fade into black counts as contrast. With `aaaaWWWW`, all six are flagged at contrast 0. `beam 300` does the same for a top row of `a`. Should that fade count?
2. **Misalignment can push some of the picture off the screen.** A 16 by 12 frame of `R`, with `sharpness 100`, `fill 100` and `misalignment 1 0`, loses its whole right side. Those details are flagged. NOTES.md says that light past the rim is lost, but rule 5 says that every set shows the whole picture. Which wins?
3. **A detail that has only moved is called blurred.** One `R` in the middle of a black 9 by 7 picture, with `sharpness 100` and `misalignment 3 0`, has all four details flagged at contrast 0. The frame above, whole and crisp at `fill 80`, has four flagged. Should a plain shift count?
4. **Rows can still be dropped as comments.** Take the row `...`, a blank line, and then `#.#` and `###`, and forget to give `#` a color. The run exits with 0, on a 3 by 1 picture. If `#` has a color, a stray row is dropped when it also has a typo or the wrong width.
5. **A text file that begins with `P6` and a space is replaced.** `P6 is the gallery room` was lost as OUT. That's the test that the owner chose, but rule 9 promises more.

### Tried, with nothing found

- About 50 odd plans: the edges and spellings of `fill`, NaN, huge ranges, CRLF, a byte order mark, other encodings and scripts, and a plan typed twice.
- 438 random towers with settings at their limits. None panicked. In 285, a part's line was checked by typing each of the five trials into the set, and all agreed.
- At random fills, rule 7 on 968 gray screens (the worst tint was 4 of the 5 allowed), and rule 11 on 1,297 screens (41 of 50).
- A banner's width at fill 50, 75 and 100. It's exact on flat glass, and `curve 100` magnifies 50 to 54. The lighthouse, with and without `fill 92`, matches the build from before `fill` byte for byte.
- As OUT: links to the plan, a second plan, a dangling link, a loop, a cut image, a file that appears during the run, a full device, and three runs at once. Also the program piped into itself.
- Pictures of 20,000 by 5 and 2 by 20,000, and 2,001 sets, each in 6 s or less. 1920 by 1080 at `fill 100`, with 600 triads, `beam 300`, a part and `--pixels 10000`, took 28 s and 2.5 GB.
