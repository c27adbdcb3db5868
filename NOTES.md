# Notes

## Open questions
- Should two shades that were *typed* closer than the chosen contrast be flagged? They differed, and they're below it afterward, so today they are, even on a perfect set. The report gives their typed contrast, to tell them from what the set did.
- SPEC.md doesn't define contrast. Here it's a distance between colors, and not just between brightnesses, so that red on an equally bright green counts as a detail that color bleed can destroy.

## Rules that must always hold
1. Each phosphor dot emits only its own color before glow is added.
2. Signal smear travels along a row, and never wraps into the next.
3. A detail is flagged only when it differed from its neighbor originally and falls below the chosen contrast afterward. Every such detail is flagged.
4. The beam widens with brightness.
5. Every set that I describe is in the tower and shows my whole picture, and no set covers another.
6. A mistake in my plan is pointed out and never guessed at, and a run never overwrites my plan.

## Other rules
- Contrast is √(0.3 Δr² + 0.6 Δg² + 0.1 Δb²) of the sRGB values, in percent and rounded down.
- A pixel's color on a set is measured after glow, from just far enough away for the dots to merge. So coarse dots cost contrast. A set's size and curve, the image's exposure and `--pixels` don't change what's flagged.
- Two letters of the same color aren't a detail, and nor are diagonal neighbors.
- Each row of the picture is one scan line. Smear, beam width and misalignment are measured in the picture's pixels.
- A wide beam, misalignment and glow do carry light into nearby rows. Rule 2 is about the signal.
- Screens are 4:3. The picture is centered, with square pixels and a margin. Light that's smeared or misaligned past the rim is lost.
- A beam that's thinner than the slots or triads makes moiré, which counts in what's measured.
- Each tier stands on a board, and a short set below the top tier stands on a crate. Nothing checks that the tower would balance.
- Labels are in capitals, with ? for a character that the font lacks. The report has the name as typed.
- Giving a set the same setting twice, or a letter two colors, is a mistake. A `color` line may replace a standard letter's color.
- An existing output file is replaced, but only once the new image is complete.
