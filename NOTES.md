# Notes

## Open questions
None.

## Rules that must always hold
1. No soil appears or vanishes: what's dug plus what's brought in weighs exactly as much as what's
   placed plus what's hauled away.
2. Carrying out the plan leaves every cell at its proposed elevation, with any shift that I asked
   for, and no cell is both dug and filled.
3. Shortage or surplus is decided by mass, and I never pay to bring soil in while I haul soil away.
4. A move's bank, loose and compacted volumes are the same soil, and one kind is never taken for
   another.
5. A missing elevation is never guessed, and its cell is never left out unless I ask. I never get a
   plan for a site whose cells were all left out.
6. Soil isn't hauled much further than it has to be.
7. A number below -900 m or above 9000 m in a CSV grid never moves any soil.
8. I never get a plan for soil that's heavier loose than in the bank or compacted.
9. Every distance that I'm given is measured on the site that was planned.
10. No allowed shift leaves less soil to bring in or haul away than the one that I'm given.
11. A fixed cell's grade never changes, and all the movable ones shift alike, within my limits.
12. Planning the saved grade, without balancing, gives the same moves and masses.
13. Every elevation in the saved grade has exactly the decimals that I asked for.
14. Saving the grade never destroys a grid that I gave, nor the moves or the totals.

## Other rules

### Reading grids
- An elevation is rounded from about its first 15 digits, and a tie goes to the even millimetre. A
  movable grid's numbers are rounded in the same way, so `1.0` and `1.0004` are both 1.
- A number outside the limits is a missing elevation however large it is, even `1e999`. `inf` isn't
  a number, and is refused. A movable grid with a missing number is refused even with
  `--missing skip`.
- A blank line between rows, or after the last, is spacing, and so isn't a row below a header. But
  before a grid's first row, or in a grid of one column, it's a row with one missing elevation.
- A header's numbers may have quotes, spaces, signs or leading zeros. A line that ends in a blank
  cell, as `0,1,2,` does, isn't one.

### Options
- A cell's width or a limit is refused, and not rounded, if it isn't a whole number of millimetres,
  or is too large to hold (over about 9 × 10¹⁵ m).
- A density is at least 1 kg/m³, and has no upper limit.
- If `--loose` is greater than both of the other densities, the message names `--bank`.

### Planning
- A trip on or off the site counts the same for every cell, so only hauls within the site are
  shortened. Imported soil has the site's densities.
- A haul may cross a skipped cell.
- Hauls are listed first, and then imports or exports. Their order isn't a schedule.

### Balancing
- A limit of 0 turns balancing on too.
- The limit on mass plays no part in choosing the shift.
- A skipped cell counts for nothing in the balance. If it's movable and only its existing elevation
  is missing, its grade still shifts, and so it can stop the shift at -900 m or 9000 m.
- A library caller's grade that's already above 9000 m may be kept or lowered, and one that's below
  -900 m may be kept or raised.
- A library caller's step only chooses the shift. Proposed elevations that are finer are accepted.

### Saving the grade
- `--save-grade` is checked before the grids are read. The grade is saved before the hauls are
  planned, and stays saved if the moves can't be written.
- A link to `/dev/stdout` or `/dev/stderr` counts as that stream. A longer chain of links counts as a
  name for the file that the stream is redirected to, if there is one, and so is refused. Even
  `/dev/stdout` itself is refused if it's redirected to one of the grids.
