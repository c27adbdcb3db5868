# Notes

## Rules that must always hold
1. Each phosphor dot emits only its own color before glow is added.
2. Signal smear travels along a row, and never wraps into the next. That's about the signal: a wide beam, misalignment and glow do carry light into nearby rows.
3. A detail is flagged only when it differed from its neighbor originally and falls below the chosen contrast afterward. Every such detail is flagged, unless one `blend` line has both its letters.
4. The beam widens with brightness.
5. Every set that I describe is in the tower and shows my whole picture, and no set covers another. The picture is never shrunk to fit the screen's round corners. Light that's smeared, misaligned or spread past the rim is lost, so at `fill 100` the outermost pixels may measure darker.
6. A mistake in my plan is pointed out and never guessed at.
7. The size of the image never adds a tint, bands or a change of hue that the set wouldn't show. The figures are levels of red, green and blue, out of 255.
   - **Tint.** Blur the image's light by a bell curve whose standard deviation is one group of dots, or two image pixels if that's more. Plain gray or white on a set with no misalignment then has its three levels within 5 of each other. The picture's edges and the gleam are exempt, but not the fade that smear makes further in.
   - **Bands.** Blur the light in the same way, or by one of the picture's rows if that's more. Plain gray on stripes then varies by 4 at most down the screen, away from the edges and the gleam, in pictures of up to 720 rows.
   - **Hue.** Average a plain color's light over the dots and scan lines, less the unlit screen's, at any two sizes, and scale the dimmer until their strongest primaries match. Their levels then agree within 10, for any dots and glow, at `beam 60` or wider.
8. I can still see the dots wherever the image has room for them, which is six pixels or more to a group. Smaller dots may fade or merge.
9. A run never overwrites my plan, and never replaces any other file of mine that holds something other than a PPM image.
10. Details are measured on the same light that the image is drawn from.
11. I can still see my picture's colors under the marks. In any square of a screen that's at least 16 image pixels and 4 picture pixels across, they move the average red, green or blue by 50 at most, out of 255.
12. The count given for a trial is exactly what I get for that part when I type that setting into that set and run again.
13. Neither `blend` nor `keep` changes the light. With `--no-marks` the image is the same with or without them, and `keep` lines change no mark and no set's section.
14. One set's fill changes no other set's section, and moves no set in the tower.
15. On stripes, identical rows measure alike wherever they fall. Details in one column with identical surroundings measure within 3 of each other, away from the top and the bottom, in pictures of up to 720 rows.

## Other rules
- Contrast is a distance between colors, so red on an equally bright green has some. It's √(0.3 Δr² + 0.6 Δg² + 0.1 Δb²) of the sRGB values, in percent and rounded down.
- Shades typed closer than the chosen contrast are flagged if they end below it, even on a perfect set. The report gives their typed contrast too.
- A pixel's color on a set is measured after glow and before the image's exposure, from just far enough away for the dots to merge. So coarse dots cost contrast.
- The report lists the commonest pair of letters first. Pairs that tie are in the reading order of their first blurred detail, with the one to a pixel's right before the one below it.
- A crowd of marks is faded until it moves the file's values by about 27 on average, counting darker and lighter alike. A mark within about ten image pixels of a crowd may fade with it.
- A row's glow doesn't depend on how far down the screen it falls. Along a row, each color's glow spreads from its own place in each group of dots, so a shifted row of triads shares its glow between two groups.
- Screens are 4:3, and the picture is centered, with square pixels. Each of its rows is one scan line, and smear is measured in its pixels, as beam width and misalignment are.
- A beam that's thinner than the slots or triads makes moiré, which counts in what's measured. Those bands are the set's own (rule 7), though the roll-off makes them deeper at some image sizes than at others.
- The image's roll-off makes bright colors paler than they were typed, alike at every size.
- Each tier stands on a board, and a short set below the top tier stands on a crate. Nothing checks that the tower would balance.
- Labels are in capitals, with ? for a character that the font lacks. The report has the name as typed.
- Giving a set the same setting twice, or a letter two colors, is a mistake. A `color` line may replace a standard letter's color.
- A comment that could be a row is pointed out only once every other line can be read, since its colors may come later.
- A `blend` line may name a standard letter, a letter that the picture doesn't use, or a pair that another line has.
- A range is written in plain digits, so `+3` is malformed. Parts' names that differ only in their spacing are the same, and those that differ in case aren't.
- What depends on the whole plan is checked once every line can be read: first the picture and the comments below it, then that the letters of `blend` lines have colors, and then each part's place and details.
- Each part gets its own best trial, which may blur more of another part. A trial stands in place of the set's own line for that setting.
- If standard error is redirected to the plan, the run stops with no message, since that would land in the plan. Only a complaint about the command line itself still does.
- What OUT holds is looked at just before it's replaced, so a mistake in the plan is reported first.
- A P6 header has a width and a height of 1 or more, and a greatest level from 1 to 65,535, which takes two bytes a level above 255. One byte of white space ends it, and a comment's own newline won't do. The pixels are counted, and not read.
- Standard output is written in place by any of its names, so `tvglow plan out >> out` adds to the file, as `-` does.
