# cutfill

cutfill plans the soil moves that grade a building site. You give it a grid of the ground's existing
elevations, and a grid of the proposed ones, which are called the *grade*. It says which cells send
soil to which, and how much soil has to be brought in or hauled away. It can also raise or lower the
grade until the site balances, so that it needs neither. It's a Stet library, with a small command.

Soil that's dug from ground above the grade is *cut*, and soil that's packed onto ground below it is
*fill*. The same soil has three volumes on its way from one to the other:

- Its *bank* volume is the room that it takes as it lies undisturbed. Cut is measured this way.
- Its *loose* volume is the room that it takes in the truck, once it's been dug.
- Its *compacted* volume is the room that it takes once it's placed. Fill is measured this way.

Only the soil's mass stays the same. So you give a density for each of the three, and cutfill
balances the site by mass, and reports each move as a mass and as all three volumes.

## Planning a site

Run `stet build` in this folder, which writes the command to tmp/main. The example is a slope of
three cells by three, each 10 m wide, that's to be level at 100 m:

    $ cat example/existing.csv
    101.2,100.8,100.0
    100.6,100.0,99.4
    100.0,99.3,98.7
    $ cat example/proposed.csv
    100,100,100
    100,100,100
    100,100,100
    $ tmp/main example/existing.csv example/proposed.csv \
        --cell-size 10 --bank 1800 --loose 1440 --compacted 2000
    kind,from_row,from_column,to_row,to_column,distance_m,mass_kg,bank_m3,loose_m3,compacted_m3
    haul,1,2,2,3,14.14,120000,66.667,83.333,60.000
    haul,1,2,3,3,22.36,24000,13.333,16.667,12.000
    haul,2,1,3,2,14.14,108000,60.000,75.000,54.000
    haul,1,1,3,2,22.36,32000,17.778,22.222,16.000
    haul,1,1,3,3,28.28,184000,102.222,127.778,92.000
    import,,,3,3,,52000,28.889,36.111,26.000
                 mass kg  bank m³  loose m³  compacted m³
    dug           468000  260.000   325.000       234.000
    brought in     52000   28.889    36.111        26.000
    placed        520000  288.889   361.111       260.000
    hauled away        0    0.000     0.000         0.000

    The site is short: bring in 36.111 loose m³.
    The average haul within the site is 20.69 m.

The first move hauls 120,000 kg from row 1, column 2 to row 2, column 3, which is 14.14 m away. An
`import` brings soil onto the site, and an `export` takes it away. This site has 260 m³ of cut and
260 m³ of fill, and is still short, since its soil packs more tightly than it lay.

- **Grids** are CSV files of the same shape, with no header. Each number is the elevation of a whole
  square cell, in metres, and is rounded to the millimetre. `--cell-size` is a cell's width in metres.
- **A header** of column numbers is refused: a first line that counts `0,1,2` and so on to its end,
  with three numbers or more, no decimal points and a row below it. One blank cell may come first. If
  that line is ground, write `0.0,1.0,2.0`. Other numbered headers, such as `1,2,3` or `0,1`, row
  numbers and lists of x,y,z points are still read as ground, so take them out first.
- **Densities** are whole kg/m³. Soil is never heavier in the truck than in the ground, so `--loose`
  is refused if it's greater than `--bank` or `--compacted`. Compacted may be lighter than bank, as
  it is for rock, so swapping those two can't be caught. The densities may be equal.
- **The limit on mass** is 9 trillion tonnes of cut, and as much fill. A site with more is refused,
  since its volumes might not fit. When a site is balanced, the limit applies to the shifted grade
  alone.
- **A missing elevation** is a blank, `NA`, `NaN`, or a number that's below -900 m or above 9000 m
  once it's rounded. That covers no-data markers such as -9999 and 32767, but a marker within those
  limits, such as 0 or -99, is read as ground. A grid with a missing elevation is refused. With
  `--missing skip`, its cell is left as it is, and the totals say how many were. A site is still
  refused if every cell would be skipped.
- **Moves** go to standard output and totals to standard error, so `> moves.csv` saves just the moves.
  Rows and columns count from 1. Masses are exact. Each volume is rounded to the litre, so a column of
  them may not add up to exactly its total.
- **Hauls** are straight lines between cells' centres. Mass times distance, over the whole site, is
  within 3% of the least possible.
- **The exit code** is 1 for a bad grid or a grade that doesn't fit `--grade-decimals`, 2 for a bad
  option or an unreadable file, and 3 if the moves, the totals or the saved grade couldn't all be
  written. It's 141 if the moves' reader leaves, as `head` does.

The time depends on the ground. These are rough figures, for sites that nearly balance:

| Ground | 300 by 300 | A million cells |
|-|-|-|
| One even slope, whichever way it runs, or a terrace | under 1 s | 2 to 10 s |
| Rolling | 1 s | 20 s |
| A road along a hillside, 10 cells wide | | 5 s |
| A level field with straight ditches, such as two rows in every 20 | 1 to 5 s | 2 to 4 minutes or more |
| Scattered at random, or furrows one cell wide | 4 to 12 s | 3 to 6 minutes or more |

## Balancing a site

If you say how far the grade may be raised or lowered, it's shifted to leave the least mass to bring
in or haul away. Here the first column is a road, which stays put, so a third grid marks it with 0:

    $ cat example/movable.csv
    0,1,1
    0,1,1
    0,1,1
    $ tmp/main example/existing.csv example/proposed.csv \
        --cell-size 10 --bank 1800 --loose 1440 --compacted 2000 \
        --max-raise 0.5 --max-lower 0.5 --movable example/movable.csv \
        --save-grade tmp/grade.csv > tmp/moves.csv
                 mass kg  bank m³  loose m³  compacted m³
    dug           492840  273.800   342.250       246.420
    brought in         0    0.000     0.000         0.000
    placed        492400  273.556   341.944       246.200
    hauled away      440    0.244     0.306         0.220

    The site has a surplus: haul away 0.306 loose m³.
    The average haul within the site is 20.82 m.
    Lowered the grade by 0.046 m.
    $ cat tmp/grade.csv
    100.000,99.954,99.954
    100.000,99.954,99.954
    100.000,99.954,99.954

- **`--max-raise` and `--max-lower`** are in metres, to the millimetre. Either turns balancing on, and
  one that's left out is 0. `--movable` and `--save-grade` need one of them.
- **The shift** is a whole number of steps, which are millimetres unless you ask for fewer decimals.
  It's the same for every movable cell. It raises none to above 9000 m, and lowers none to below
  -900 m. Of two that tie, the one nearer 0 is taken. If one in the same steps that isn't allowed
  would leave less, the last line is `A limit keeps the site from balancing.`
- **`--movable`** is a grid of the same shape, with 1 where the grade may move and 0 where it's fixed.
  Without it, every cell may move. It's refused if it holds anything else, or if it has no movable
  cell that isn't skipped.
- **`--save-grade`** writes the grade that was planned, with `NA` where the proposed elevation is
  missing. It replaces any file of that name, unless the run is refused. If it can't be written, no
  moves or totals are printed. It's refused, as a bad option, if by any path or link it names one of
  the run's grids, or the file that the moves or the totals are redirected to. `/dev/stdout`,
  `/dev/stderr`, a pipe or a device can take the grade.
- **`--grade-decimals`** is 1, 2 or 3, and needs `--save-grade`. Each saved elevation has exactly that
  many decimals, as in `10.00` and `-0.50`, or 3 if it's left out. With 2, the shift is the best of
  whole centimetres, and with 1, of whole decimetres. Nothing is rounded, since the stakes would then
  mark a grade that the moves don't make. If any proposed elevation needs more decimals, even in a
  fixed or a skipped cell, the run is refused, and the first such cell is named. The existing
  elevations may be finer.

This saves the same site's grade for a surveyor who stakes it to the centimetre:

    $ tmp/main example/existing.csv example/proposed.csv \
        --cell-size 10 --bank 1800 --loose 1440 --compacted 2000 \
        --max-raise 0.5 --max-lower 0.5 --movable example/movable.csv \
        --save-grade tmp/grade.csv --grade-decimals 2 > tmp/moves.csv 2> tmp/totals.txt
    $ cat tmp/grade.csv
    100.00,99.95,99.95
    100.00,99.95,99.95
    100.00,99.95,99.95

Balancing adds about a second on a million cells, however wide the limits. The times above then go by
the ground at the shifted grade.

## The library

In your own Stet project, run `stet add FOLDER local/cutfill`, where FOLDER is the path of this one.
cutfill.stet lists the library's types. This program plans a site of two cells:

```stet
import local/cutfill { Grid, Loose, Plan, Site, Soil }

fn main() {
  clay = Soil { bank: 1800, loose: 1440, compacted: 2000 }
  site = Site.new(Grid.from_csv("11,9"), Grid.from_csv("10,10"), cell_size: 10, soil: clay)
  plan = Plan.new(site)
  for move in plan.moves { Console.print("{move.from} to {move.to}: {move.quantity.loose} m³") }

  truck: Loose = 12
  if plan.imported.loose > truck { Console.print("The shortage is more than one truckload.") }
}
```

`Bank`, `Loose` and `Compacted` are separate types, so `plan.imported.bank > truck` doesn't compile.
`Grid.of_rows` takes elevations that you already hold, and doesn't apply the limits of a CSV grid.
`site.shape.position(cell)` gives a cell's row and column.

`move.distance` and `plan.average_haul()` are in metres, on the site that was planned. Neither takes
a site, and only `Plan.new` can make a plan or a move, which callers can read but not change.

To balance a site, get it from `Regrade.new`, which also takes `missing:` and a `movable:` grid:

```stet
import local/cutfill { Grid, Limits, Plan, Regrade, Soil }

fn main() {
  clay = Soil { bank: 1800, loose: 1440, compacted: 2000 }
  limits = Limits { max_raise: 0.5, max_lower: 0.5 }
  regrade = Regrade.new(Grid.from_csv("11,9"), Grid.from_csv("10,10"), 10, clay, limits)
  Console.print("Shifted by {regrade.shift} m.")  // -0.053, and regrade.grade is the new grid.
  if regrade.is_limited { Console.print("A limit keeps the site from balancing.") }

  plan = Plan.new(regrade.site)
  Console.print("That leaves {plan.exported.loose} m³ to haul away.")
}
```

The shift is whole millimetres, unless the limits have `step: :centimetre` or `step: :decimetre`.

## What's proved

`stet prove` proves what's listed here for every input, assuming that memory doesn't run out. The
library's proofs start at rows of elevations, and stop at the values that it returns.

### Grids and sites

- `Grid.of_rows` accepts every rectangle that has a cell, and nothing else. It keeps each elevation
  in its own row and column, and a cell's number gives back that row and column.
- A grid that's read from CSV holds no elevation below -900 m or above 9000 m.
- `Site.new` refuses a site if its soil is heavier loose than in the bank or compacted, if the grids
  differ in shape, if an elevation is missing and you didn't ask to skip such cells, if every cell
  has a missing elevation, or if the cut or the fill is over the limit on mass. It accepts every
  other site, never panics, and gives a reason that's true.
- Each cell's cut weighs what lies above its proposed elevation at bank density, and its fill weighs
  what's lacking at compacted density. No cell has both.
- A skipped cell is neither cut nor filled, and is counted once.

### Balancing, by `Regrade.new`

- The shift is an allowed one. It's whole steps, is within your limits, raises no cell to above
  9000 m and lowers none to below -900 m.
- No other allowed shift leaves less mass to bring in or haul away. Of two that tie, you get the one
  nearer 0.
- `is_limited` is true just when a shift of whole steps that isn't allowed would leave less.
- A fixed cell's grade doesn't change, and every movable one's changes by the shift. A missing
  elevation stays missing.
- The site that you get is the one that `Site.new` makes of the shifted grade.
- A movable grid is accepted only if it has the site's shape and holds only 1s and 0s.
- It always ends, and never panics.

### Every plan that `Plan.new` returns

- The moves take exactly its cut from each cell and bring it exactly its fill, and so leave it at its
  proposed elevation.
- What's dug plus what's brought in weighs exactly as much as what's placed plus what's hauled away.
- Shortage or surplus goes by mass, and no plan both imports and exports.
- The three volumes of each move and each total match its mass, to the nearest litre.

### Distances in those plans

- A haul's distance is the straight line between its cells' centres on the site that was planned, to
  about 12 digits. An import or an export has none.
- The average haul is the sum of each haul's mass times its distance, over the mass that's hauled, as
  floating point works that out. Imports and exports don't count, and it's none just when nothing is
  hauled within the site.

### The command

- A run fails if the moves or the totals can't be written.
- A grade is saved only once `Regrade.new` has accepted the site. If saving fails, the run fails and
  plans nothing.
- A run with `--save-grade` succeeds only if a file was saved.
- A grade is saved only if every elevation can be written exactly with the decimals that you asked
  for. With 3, every grade can. The shifted grade fits just when the proposed one does.

## What's only tested

`stet test --scripts` runs the tests of what's listed here. No proof covers these.

### The library

- **Planning ends without a panic.** That's tried on sites of up to a million cells. The search's
  indexes and sums are checked as it runs, and no proof depends on which routes it picks.
- **Hauls are within 3% of the least possible.** The top of src/flow.stet argues that this holds at
  any size. Plans are compared with an exact solver's on dense sites of up to 11 by 11, and on sparse
  ones up to 1,500 cells long. test/hauls_within_3_percent.sh tries sites that are built around a
  known best plan, up to 1,000 by 1,000 and 200,000 cells long.
- **Planning takes about as long as the table says.** test/slopes.sh allows 30 s for each of its even
  slopes, and test/strips_in_a_minute.sh allows a minute for each of its long strips. slow/times.sh,
  which is run by hand, times the kinds of ground in the table. No bound is known for every site.
- **The kinds of volume can't be mixed.** The compiler enforces it, and test/volumes.sh checks that
  it refuses to pass, add, compare or cast one as another. A caller can still convert on purpose, as
  with `.units` or `from_decimal`.
- **A plan can't be mixed with another site.** The compiler enforces it, and
  test/plan_keeps_its_site.sh checks that it refuses to measure a plan on one, or to give a plan its
  moves or distances.
- **CSV is read as described above.** Each number lands in its own row and column, and is rounded to
  the millimetre. One that's outside the limits becomes a missing elevation, and the others are kept.
  The tests also cover the other ways to write a missing elevation, and which first lines are headers.
- **`Regrade.new` accepts every site that it should,** and its steps are 1, 10 and 100 mm.
- **The limit on mass is 9 trillion tonnes,** and applies to the shifted grade alone.
- **The average haul is between the shortest and the longest,** despite rounding.

### The command

- **It hands the library your files and options as you gave them, and prints its answer.** Each move,
  volume, distance and total is read back and checked, on generated sites of up to 5 by 5, and on one
  of a million cells.
- **It exits with the codes that are given above.**
- **A grade that fits its decimals is saved, in the file that you named, and is the one that was
  planned.** Planning that file gives the same moves and masses. That's compared on generated sites of
  up to 5 by 5, along with the file's text and the lines about the shift, and test/balance.sh compares
  it on a million cells. That script also allows balancing to add 10 s.
- **Each saved elevation has exactly the decimals that you asked for,** and the shift is the best in
  their steps. That's checked on generated sites of up to 5 by 5, and test/decimals.sh checks the file
  on a million cells.
- **Saving the grade never destroys a grid, the moves or the totals.** That's tried with paths, links
  and hard links, and test/saving.sh tries redirected streams. The command can't see past a pipe, so
  `--save-grade out.csv | tee out.csv` isn't caught.
- **A crash leaves the older saved grade or the new one.**
