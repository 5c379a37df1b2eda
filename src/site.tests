import ./grid { Grid, Position, Shape }
import ./soil { Soil }

const clay = Soil { bank: 1800, loose: 1440, compacted: 2000 }
const kilogram: i128 = 1_000_000_000

fn site(existing: Str, proposed: Str, missing: Missing = :refuse, cell_size: CellSize = 2) -> Site {
  Site.new(Grid.from_csv(existing), Grid.from_csv(proposed), cell_size, clay, missing)
}

test "cut is weighed as bank soil, and fill as compacted" {
  compared = site("10.5,10,-0.5", "10,10,0")
  expect compared.cut == [3600 * kilogram, 0, 0]
  expect compared.fill == [0, 0, 4000 * kilogram]
  expect compared.skipped_cells == 0
}

test "grids of different shapes are refused, even with as many cells" {
  expect site("1,2", "1\n2") fails SiteError.different_shapes(
    Shape { rows: 1, columns: 2 },
    Shape { rows: 2, columns: 1 },
  )
}

test "a missing elevation is refused, and named" {
  expect site("1,\n1,1", "1,1\n1,1") fails SiteError.missing_elevation(:existing, Position {
    row: 1,
    column: 2,
  })

  expect site("1,1\n1,1", "1,1\nNA,1") fails SiteError.missing_elevation(:proposed, Position {
    row: 2,
    column: 1,
  })
}

test "a skipped cell is counted, and neither cut nor filled" {
  compared = site("NA,5,NA,1", "5,NA,NA,0", :skip)
  expect compared.cut == [0, 0, 0, 7200 * kilogram]
  expect compared.fill == [0, 0, 0, 0]
  expect compared.skipped_cells == 3
}

// The claims share `max_micrograms` with the code, so this is what holds it at 9 trillion tonnes.
test "more soil than can be counted is refused" {
  expect site("5000000000000", "0", cell_size: 1).cut == [max_micrograms]
  expect site("5000000000000,0.001", "0,0", cell_size: 1) fails SiteError.too_much_soil
  expect site("0", "4500000000000", cell_size: 1).fill == [max_micrograms]
  expect site("0,0", "4500000000000,0.001", cell_size: 1) fails SiteError.too_much_soil
  expect site("-9e15", "9e15", cell_size: 9_000_000_000_000_000) fails SiteError.too_much_soil
}
