# cutfill

A Stet library, and a small command, that plans the soil moves that grade a building site. It
compares grids of existing and proposed elevations, says which cells send soil to which, and gives
each move as a mass and as bank, loose and compacted volumes. It can also raise or lower the
grade until the site balances.

## The command

`stet build` writes it to tmp/main. This site has 260 m³ of cut and 260 m³ of fill, and is still short:

    $ tmp/main example/existing.csv example/proposed.csv \
        --cell-size 10 --bank 1800 --loose 1440 --compacted 2000
    kind,from_row,from_column,to_row,to_column,distance_m,mass_kg,bank_m3,loose_m3,compacted_m3
    haul,1,2,2,3,14.14,120000,66.667,83.333,60.000
    haul,1,2,3,3,22.36,24000,13.333,16.667,12.000
    haul,2,1,3,2,14.14,108000,60.000,75.000,54.000
    haul,1,1,3,2,22.36,32000,17.778,22.222,16.000
    haul,1,1,3,3,28.28,184000,102.222,127.778,92.000
    import,,,3,3,,52000,28.889,36.111,26.000
                 mass kg  bank m³  loose m³  compacted m³
    dug           468000  260.000   325.000       234.000
    brought in     52000   28.889    36.111        26.000
    placed        520000  288.889   361.111       260.000
    hauled away        0    0.000     0.000         0.000

    The site is short: bring in 36.111 loose m³.
    The average haul within the site is 20.69 m.

- **Grids** are CSV files of the same shape, with no header. Each number is the elevation of a whole
  square cell, in metres, and is rounded to the millimetre.
- **A header** of column numbers is refused: a first line that counts `0,1,2` and so on to its end,
  with three numbers or more, no decimal points and a row below it. One blank cell may come first. If
  that line is ground, write `0.0,1.0,2.0`. Other numbered headers, such as `1,2,3` or `0,1`, row
  numbers and lists of x,y,z points are still read as ground, so take them out first.
- **Densities** are whole kg/m³. Soil is never heavier in the truck than in the ground, so `--loose`
  is refused if it's greater than `--bank` or `--compacted`. Compacted may be lighter than bank, as
  it is for rock, so swapping those two can't be caught. The densities may be equal.
- **The limit on mass** is 9 trillion tonnes of cut, and as much fill. A site with more is refused,
  since its volumes might not fit. When a site is balanced, the limit applies to the shifted grade
  alone.
- **A missing elevation** is a blank, `NA`, `NaN`, or a number that's below -900 m or above 9000 m
  once it's rounded. That covers no-data markers such as -9999 and 32767, but a marker within those
  limits, such as 0 or -99, is read as ground. A grid with a missing elevation is refused. With
  `--missing skip`, its cell is left as it is, and the totals say how many were. A site is still
  refused if every cell would be skipped.
- **Moves** go to standard output and totals to standard error, so `> moves.csv` saves just the moves.
  Rows and columns count from 1. Masses are exact. Each volume is rounded to the litre, so a column of
  them may not add up to exactly its total.
- **Hauls** are straight lines between cells' centres. Mass times distance, over the whole site, is
  within 3% of the least possible.
- **The exit code** is 1 for a bad grid or a grade that doesn't fit `--grade-decimals`, 2 for a bad
  option or an unreadable file, and 3 if the moves, the totals or the saved grade couldn't all be
  written. It's 141 if the moves' reader leaves, as `head` does.

The time depends on the ground. These are rough figures, for sites that nearly balance:

| Ground | 300 by 300 | A million cells |
|-|-|-|
| One even slope, whichever way it runs, or a terrace | under 1 s | 2 to 10 s |
| Rolling | 1 s | 20 s |
| A road along a hillside, 10 cells wide | | 5 s |
| A level field with straight ditches, such as two rows in every 20 | 1 to 5 s | 2 to 4 minutes or more |
| Scattered at random, or furrows one cell wide | 4 to 12 s | 3 to 6 minutes or more |

## Balancing a site

Give a limit, and the grade is shifted to leave the least mass to bring in or haul away. Here the
first column is a road, which stays put:

    $ tmp/main example/existing.csv example/proposed.csv \
        --cell-size 10 --bank 1800 --loose 1440 --compacted 2000 \
        --max-raise 0.5 --max-lower 0.5 --movable example/movable.csv \
        --save-grade tmp/grade.csv > tmp/moves.csv
                 mass kg  bank m³  loose m³  compacted m³
    dug           492840  273.800   342.250       246.420
    brought in         0    0.000     0.000         0.000
    placed        492400  273.556   341.944       246.200
    hauled away      440    0.244     0.306         0.220

    The site has a surplus: haul away 0.306 loose m³.
    The average haul within the site is 20.82 m.
    Lowered the grade by 0.046 m.
    $ cat tmp/grade.csv
    100.000,99.954,99.954
    100.000,99.954,99.954
    100.000,99.954,99.954

- **`--max-raise` and `--max-lower`** are in metres, to the millimetre. Either turns balancing on, and
  one that's left out is 0. `--movable` and `--save-grade` need one of them.
- **The shift** is a whole number of steps, which are millimetres unless you ask for fewer decimals.
  It's the same for every movable cell. It raises none to above 9000 m, and lowers none to below
  -900 m. Of two that tie, the one nearer 0 is taken. If one in the same steps that isn't allowed
  would leave less, the last line is `A limit keeps the site from balancing.`
- **`--movable`** is a grid of the same shape, with 1 where the grade may move and 0 where it's fixed.
  Without it, every cell may move. It's refused if it holds anything else, or if it has no movable
  cell that isn't skipped.
- **`--save-grade`** writes the grade that was planned, with `NA` where the proposed elevation is
  missing. It replaces any file of that name, unless the run is refused. If it can't be written, no
  moves or totals are printed. It's refused, as a bad option, if by any path or link it names one of
  the run's grids, or the file that the moves or the totals are redirected to. `/dev/stdout`,
  `/dev/stderr`, a pipe or a device can take the grade.
- **`--grade-decimals`** is 1, 2 or 3, and needs `--save-grade`. Each saved elevation has exactly that
  many decimals, as in `10.00` and `-0.50`, or 3 if it's left out. With 2, the shift is the best of
  whole centimetres, and with 1, of whole decimetres. Nothing is rounded, since the stakes would then
  mark a grade that the moves don't make. If any proposed elevation needs more decimals, even in a
  fixed or a skipped cell, the run is refused, and the first such cell is named. The existing
  elevations may be finer.

To stake the site above to the centimetre:

    $ tmp/main example/existing.csv example/proposed.csv \
        --cell-size 10 --bank 1800 --loose 1440 --compacted 2000 \
        --max-raise 0.5 --max-lower 0.5 --movable example/movable.csv \
        --save-grade tmp/grade.csv --grade-decimals 2 > tmp/moves.csv 2> tmp/totals.txt
    $ cat tmp/grade.csv
    100.00,99.95,99.95
    100.00,99.95,99.95
    100.00,99.95,99.95

Balancing adds about a second on a million cells, however wide the limits. The times above then go by
the ground at the shifted grade.

## The library

Add it with `stet add THIS_FOLDER local/cutfill`. cutfill.stet lists its types.

```stet
import local/cutfill { Grid, Loose, Plan, Site, Soil }

fn main() {
  clay = Soil { bank: 1800, loose: 1440, compacted: 2000 }
  site = Site.new(Grid.from_csv("11,9"), Grid.from_csv("10,10"), cell_size: 10, soil: clay)
  plan = Plan.new(site)
  for move in plan.moves { Console.print("{move.from} to {move.to}: {move.quantity.loose} m³") }

  truck: Loose = 12
  if plan.imported.loose > truck { Console.print("The shortage is more than one truckload.") }
}
```

`Bank`, `Loose` and `Compacted` are separate types, so `plan.imported.bank > truck` doesn't compile.
`Grid.of_rows` takes elevations that you already hold, and doesn't apply the limits of a CSV grid.
`site.shape.position(cell)` gives a cell's row and column.

`move.distance` and `plan.average_haul()` are in metres, on the site that was planned. Neither takes
a site, and only `Plan.new` can make a plan or a move, which callers can read but not change.

To balance a site, get it from `Regrade.new`, which also takes `missing:` and a `movable:` grid:

```stet
import local/cutfill { Grid, Limits, Plan, Regrade, Soil }

fn main() {
  clay = Soil { bank: 1800, loose: 1440, compacted: 2000 }
  limits = Limits { max_raise: 0.5, max_lower: 0.5 }
  regrade = Regrade.new(Grid.from_csv("11,9"), Grid.from_csv("10,10"), 10, clay, limits)
  Console.print("Shifted by {regrade.shift} m.")  // -0.053, and regrade.grade is the new grid.
  if regrade.is_limited { Console.print("A limit keeps the site from balancing.") }

  plan = Plan.new(regrade.site)
  Console.print("That leaves {plan.exported.loose} m³ to haul away.")
}
```

The shift is whole millimetres, unless the limits have `step: :centimetre` or `step: :decimetre`.

## What's proved

The library's proofs start at rows of elevations, and stop at the values that it returns. No proof
shows that the command hands it your files and options as you gave them, or that what's printed or
saved matches its answer. Those jobs, most of reading CSV, and keeping hauls short are only tested.
The proofs assume that memory doesn't run out.

Grids and sites:

- `Grid.of_rows` accepts every rectangle that has a cell, and nothing else. It keeps each elevation
  in its own row and column, and a cell's number gives back that row and column.
- A grid that's read from CSV holds no elevation below -900 m or above 9000 m. That such a number
  becomes a missing elevation, and that the others are kept, is only tested.
- `Site.new` refuses a site if its soil is heavier loose than in the bank or compacted, if the grids
  differ in shape, if an elevation is missing and you didn't ask to skip such cells, if every cell
  has a missing elevation, or if the cut or the fill is over the limit on mass. It accepts every
  other site, never panics, and gives a reason that's true.
- Each cell's cut weighs what lies above its proposed elevation at bank density, and its fill weighs
  what's lacking at compacted density. No cell has both.
- A skipped cell is neither cut nor filled, and is counted once.

Balancing, by `Regrade.new`:

- The shift is an allowed one: whole steps, within your limits, that raise no cell to above
  9000 m and lower none to below -900 m. That the steps are 1, 10 and 100 mm is only tested.
- No other allowed shift leaves less mass to bring in or haul away. Of two that tie, you get the one
  nearer 0.
- `is_limited` is true just when a shift of whole steps that isn't allowed would leave less.
- A fixed cell's grade doesn't change, and every movable one's changes by the shift. A missing
  elevation stays missing.
- The site that you get is the one that `Site.new` makes of the shifted grade.
- A movable grid is accepted only if it has the site's shape and holds only 1s and 0s.
- It always ends, and never panics. That it accepts every site that it should is only tested.

Every plan that `Plan.new` returns:

- The moves take exactly its cut from each cell and bring it exactly its fill, and so leave it at its
  proposed elevation.
- What's dug plus what's brought in weighs exactly as much as what's placed plus what's hauled away.
- Shortage or surplus goes by mass, and no plan both imports and exports.
- The three volumes of each move and each total match its mass, to the nearest litre.

Distances in those plans:

- A haul's distance is the straight line between its cells' centres on the site that was planned, to
  about 12 digits. An import or an export has none.
- The average haul is the sum of each haul's mass times its distance, over the mass that's hauled, as
  floating point works that out. Imports and exports don't count, and it's none just when nothing is
  hauled within the site.

The command:

- A run fails if the moves or the totals can't be written. The exit code for that is only tested.
- A grade is saved only once `Regrade.new` has accepted the site. If saving fails, the run fails and
  plans nothing.
- A run with `--save-grade` succeeds only if a file was saved. That it's the file you named, and
  holds the planned grade, is only tested.
- A grade is saved only if every elevation can be written exactly with the decimals that you asked
  for. With 3, every grade can. The shifted grade fits just when the proposed one does. That a run
  whose grade fits always goes on to save it is only tested.

## What's only tested

- **That planning ends without a panic,** on sites of up to a million cells. The search's indexes and
  sums are checked as it runs, and whatever routes it picks, the proofs above hold.
- **The 3% bound on hauls.** src/flow.stet argues that it holds at any size. It's compared with an
  exact solver on dense sites of up to 11 by 11, and on sparse ones up to 1,500 cells long.
  test/hauls_within_3_percent.sh compares it with sites that are built around a known best plan, up to 1,000 by 1,000
  and 200,000 cells long.
- **Speed.** test/slopes.sh allows 30 s for each of its even slopes, test/strips_in_a_minute.sh allows a minute for
  each of its long strips, and slow/times.sh times the kinds of ground in the table above. No bound is
  known for every site.
- **That the kinds of volume can't be mixed.** The compiler enforces it, and test/volumes.sh checks
  that it refuses to pass, add, compare or cast one as another. A caller can still convert on purpose,
  as with `.units` or `from_decimal`.
- **That a plan can't be mixed with another site.** The compiler enforces it, and test/plan_keeps_its_site.sh checks
  that it refuses to measure a plan on one, or to give a plan its moves or distances.
- **Reading CSV:** that each number lands in its own row and column, how it's rounded, which
  cells count as missing, and which first lines are refused as headers.
- **All that the command prints.** Each move, volume, distance and total is read back and checked, on
  generated sites of up to 5 by 5, and on one of a million cells.
- **That planning the saved grade gives the same moves and masses.** That's compared on generated sites
  of up to 5 by 5, along with the file's text and the lines about the shift, and test/balance.sh
  compares it on a million cells. That script also allows balancing to add 10 s.
- **That each saved elevation has exactly the decimals that you asked for,** and that the shift is
  the best in their steps. That's checked on generated sites of up to 5 by 5, and test/decimals.sh
  checks the file on a million cells.
- **That saving the grade never destroys a grid, the moves or the totals.** That's tried with paths,
  links and hard links, and test/saving.sh tries redirected streams. The command can't see past a
  pipe, so `--save-grade out.csv | tee out.csv` isn't caught.
- That the limit on mass applies to the shifted grade alone, and that a crash leaves the older saved
  grade or the new one.
- That the limit on mass is 9 trillion tonnes, and that rounding leaves the average haul between the
  shortest and the longest.
