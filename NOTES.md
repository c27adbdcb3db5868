# Notes

## Open questions
- Should two shades that were *typed* closer than the chosen contrast be flagged? They differed, and they're below it afterward, so today they are, even on a perfect set. The report gives their typed contrast, to tell them from what the set did.
- SPEC.md doesn't define contrast. Here it's a distance between colors, and not just between brightnesses, so that red on an equally bright green counts as a detail that color bleed can destroy.

## Rules that must always hold
1. Each phosphor dot emits only its own color before glow is added.
2. Signal smear travels along a row, and never wraps into the next.
3. A detail is flagged only when it differed from its neighbor originally and falls below the chosen contrast afterward. Every such detail is flagged.
4. The beam widens with brightness.
5. Every set that I describe is in the tower and shows my whole picture, and no set covers another.
6. A mistake in my plan is pointed out and never guessed at, and a run never overwrites my plan.
