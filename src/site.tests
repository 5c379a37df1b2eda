import ./grid { Grid, Metres, Position, Shape }
import ./soil { Soil }

const clay = Soil { bank: 1800, loose: 1440, compacted: 2000 }
const kilogram: i128 = 1_000_000_000

fn site(existing: Str, proposed: Str, missing: Missing = :refuse) -> Site {
  Site.new(Grid.from_csv(existing), Grid.from_csv(proposed), 2, clay, missing)
}

test "cut is weighed as bank soil, and fill as compacted" {
  compared = site("10.5,10,-0.5", "10,10,0")
  expect compared.cut == [3600 * kilogram, 0, 0]
  expect compared.fill == [0, 0, 4000 * kilogram]
  expect compared.skipped_cells == 0
}

test "grids of different shapes are refused, even with as many cells" {
  expect site("1,2", "1\n2") fails SiteError.different_shapes(
    Shape { rows: 1, columns: 2 },
    Shape { rows: 2, columns: 1 },
  )
}

test "a missing elevation is refused, and named" {
  expect site("1,\n1,1", "1,1\n1,1") fails SiteError.missing_elevation(:existing, Position {
    row: 1,
    column: 2,
  })

  expect site("1,1\n1,1", "1,1\nNA,1") fails SiteError.missing_elevation(:proposed, Position {
    row: 2,
    column: 1,
  })
}

test "a skipped cell is counted, and neither cut nor filled" {
  compared = site("NA,5,NA,1", "5,NA,NA,0", :skip)
  expect compared.cut == [0, 0, 0, 7200 * kilogram]
  expect compared.fill == [0, 0, 0, 0]
  expect compared.skipped_cells == 3
}

test "a site needs one cell that has both elevations" {
  expect site("NA,5,NA", "5,NA,NA", :skip) fails SiteError.every_cell_missing
  expect site("NA,5,5", "5,NA,5", :skip).skipped_cells == 2
}

test "a soil is refused just when it's heavier loose than in the bank or compacted" {
  level = Grid.from_csv("0")
  soil = Soil { bank: each(1799, 1800, 1801), loose: 1800, compacted: each(1799, 1800, 1801) }
  if soil.bank == 1799 or soil.compacted == 1799 {
    expect Site.new(level, level, 1, soil) fails SiteError.loose_too_heavy
  } else {
    expect Site.new(level, level, 1, soil).soil == soil
  }
}

// Unlike those in CSV, these elevations have no limits.
fn strip(existing: List<Metres?>, proposed: List<Metres?>, cell_size: CellSize = 1) -> Site {
  Site.new(Grid.of_rows([existing]), Grid.of_rows([proposed]), cell_size, clay)
}

// The claims share `max_micrograms` with the code, so this is what holds it at 9 trillion tonnes.
test "more soil than can be counted is refused" {
  expect strip([5_000_000_000_000], [0]).cut == [max_micrograms]
  expect strip([5_000_000_000_000, 0.001], [0, 0]) fails SiteError.too_much_soil
  expect strip([0], [4_500_000_000_000]).fill == [max_micrograms]
  expect strip([0, 0], [4_500_000_000_000, 0.001]) fails SiteError.too_much_soil
  vast: CellSize = 9_000_000_000_000_000
  expect strip([-vast], [vast], cell_size: vast) fails SiteError.too_much_soil
}
