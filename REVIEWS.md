# Reviews

## 2027-01-07, at f7527e3
One bug, which is about time. I found no wrong move, mass, shift or saved grade.

### Bug: one plain slope of a million cells takes 2½ minutes
The site is a square kilometre that rises 2% from its first row to its last, and is to be level:

    grid() { awk "BEGIN { for (r = 0; r < 1000; r++) for (c = 0; c < 1000; c++)
      printf \"%.3f%s\", $1, c == 999 ? \"\n\" : \",\" }"; }
    grid '100 + 0.02 * r' > existing.csv
    grid 110 > proposed.csv
    time tmp/main existing.csv proposed.csv --cell-size 1 --bank 1800 --loose 1440 \
      --compacted 2000 --max-raise 1 --max-lower 1 > /dev/null

**The right answer** is a plan in seconds. For one slope of a million cells that nearly balances,
README.md gives about 10 s, and a second more for balancing. slow/times.sh fails at three times that.

**The program** took 155 s on an idle machine, and exited with 0. The same ground, laid another way
on the grid, shows that seconds would do:

| Existing ground | Time |
|-|-|
| `100 + 0.02 * r` | 155 s |
| `100 + 0.02 * c`, which is the same site transposed, and has the same totals | 25 s |
| `100 + 0.01 * (r + c)`, a diagonal slope like the one in slow/times.sh | 4 s |

It's as slow without balancing: with `grid 109.727` as the proposed grid and no limits, it took
174 s. A level field with a ditch every 20 rows, `110 + (r % 20 < 2 ? -0.5 : 0.06)`, took 213 s, and
81 s transposed. Those three runs shared four cores. At 300 by 300, the slope takes under 2 s.

### For the owner to decide
None of these is counted as a bug, but each could hurt a user. I saw each one. Unless it says
otherwise, the options are `--cell-size 10 --bank 1800 --loose 1440 --compacted 2000`.

1. **`--grade-decimals 2` refuses most balanced sites,** even if every level is in whole centimetres.
   `11,9` against `10,10`, with `--max-lower 0.5`, exits with 1, since the best shift is -0.053 m. So
   the ticket's job usually takes a second run. This is the open question in NOTES.md.
2. **`--save-grade` may replace one of the run's own grids, with no warning.** Naming the existing
   grid destroys the survey. Naming the proposed one makes a repeat shift it again: two runs of the
   site above with `--max-lower 0.02` leave it 0.04 m lower.
3. **`--save-grade out.csv > out.csv` loses the moves, and exits with 0.** The file holds just the
   grade. `2> out.csv` loses the totals in the same way.
4. **A header of column numbers is read as ground,** and pandas writes one by default. `11,10.5`
   against `10,10`, with `--max-raise 1`, is raised by 0.737 m. With a first line of `0,1` in both
   files, it's raised by 0.355 m, and soil is hauled into the header.
5. **A no-data marker of 0 is read as ground, and now moves the whole grade.** `11,0` against `10,10`,
   with `--max-lower 10`, is lowered by 4.789 m. And a library caller's -9999 is ground to
   `Grid.of_rows`: one such cell asks for 1.4 million loose m³. README.md names both gaps.
6. **A file that's cut short inside its last number is planned.** If `100.25` becomes `10`, that cell
   gets 90 m of fill. The only sign in the file is that its last line has no line ending.
7. **Swapping `--bank` and `--compacted` can reverse the verdict.** `11,9` against `10,10` goes from a
   shortage of 13.889 loose m³ to a surplus of as much. README.md names this gap.

### What else I tried
- 4,000 random balanced runs of up to 30 by 30, against a separate model in exact arithmetic. They had
  fixed and skipped cells, ties, grades at -900 m and 9000 m, and each number of decimals. Shifts,
  refusals, saved files, masses, volumes and distances all agreed, and planning the saved grade gave
  the same moves. Hauls were at most 0.9% above an exact solver's.
- About 60 timed sites of 200,000 to a million cells: slopes, ponds, stockpiles, roads, benches and
  long strips. All ended without a panic.
- Odd CSV: blank lines, quotes, CR and CRLF, semicolons, decimal commas, UTF-16, exponents and ties in
  rounding. Odd and extreme options, and library elevations at the ends of their type.
- Saving through a link, to a folder, a device and standard output. Full and closed outputs, grids
  from pipes, and the program's moves as its own input.

## 2027-01-07, second review, at a5c478d
I looked where the review above didn't, and found no new bug. The code hasn't changed since then, so
its slow slope and its seven gaps still stand.

### For the owner to decide
None of these is counted as a bug, but each could hurt a user. I saw each one, and each run with a
plan exited with 0. The options are as above, and a `/` separates a grid's lines.

1. **README.md's way to stake a balanced site can miss the best grade that fits.** A limit can only
   stop the shift short, so the next centimetre or decimetre beyond it is out of reach, even if it's
   nearer. `10.99,10.99` against `10,10`, with `--grade-decimals 1`, is refused with `--max-raise 1`.
   With `--max-raise 0.9` it leaves 22.5 loose m³ to haul away, where a grade of 11.0 would need only
   2.778 brought in. README.md's own example is like that: -0.04 m leaves 4.444, and -0.05 m would
   leave 3.472. This bears on the open question in NOTES.md.
2. **A list of x,y,z points is read as a grid of three columns.** Surveys often come that way.
   `0,0,11 / 10,0,10.5` against `0,0,10 / 10,0,10`, with `--max-raise 1`, is raised by 0.233 m, where
   the same two cells as a grid get 0.737 m. Soil is hauled into the x and y columns, and the saved
   grade has its coordinates shifted. With map coordinates such as `500000,4100000`, `--missing skip`
   leaves those columns out, and hauls are then measured down the list. A first column of row numbers
   is read as ground too.
3. **A skipped cell's grade is shifted and saved, though no soil is planned for it.** `11,NA` against
   `10,10`, with `--missing skip --max-raise 2`, saves `11.000,11.000` and says that the site balances.
   The totals count the cell as left out, but nothing in the surveyor's file marks it. NOTES.md names
   this gap.
4. **A row that's left blank is dropped, and the rows below it move up.** If each grid has one in a
   different place, different rows are compared, with no word of a missing elevation.
   `11,11 / (blank) / 9,9` against `11,11 / 10,10 / (blank)` asks for 277.778 loose m³, though no cell
   that's known in both needs any. NOTES.md calls such lines spacing.
5. **Hauls go straight across skipped cells,** which may be a pond or a building. With
   `--missing skip`, `11,NA,9 / 10,NA,10 / 10,NA,10 / 10,10,10` against a level 10 has a haul of 20 m,
   though the way round is over three times that. NOTES.md names this gap.

### What else I tried
- 3,000 sparse sites of up to 260 by 260, with many ties or very unequal masses, against a separate
  exact solver. Every cell got its cut or fill, and hauls were at most 1.3% above the best. On 600 by
  600, small hauls stayed as short as they could be beside a huge one.
- 700 sites of about 40,000 cells that repeat a pattern, from one row to 20,000, to look for a search
  that never ends. The slowest took 7 s.
- About 50 timed sites of up to 9 million cells: round and winding outlines in a field of no-data,
  holes in the survey, building pads, lone piles, trenches, and noisy or cambered roads. The slowest
  took 53 s. Memory was about 250 MB for each million cells.
- SIGINT, SIGTERM and SIGKILL during a save, four runs saving to one name, and a limit on file size.
  The grade was always whole, though a signal in mid-save leaves a temporary file beside it. A grid
  that was replaced during a run didn't change the totals.
- Saving through a hard link, a dangling link and a pipe, over a private file, and to long or
  non-UTF-8 names. Repeated, empty and `--option=value` arguments, and about 30 odd spellings of a cell.
- README.md's two library examples, from another package, and about 20 more ways to mix the kinds of
  volume or to alter a grid, a site or a plan. The examples ran, and the compiler refused the rest.
