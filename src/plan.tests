import ./grid { Grid, Metres }
import ./soil { Soil }

const clay = Soil { bank: 1800, loose: 1440, compacted: 2000 }

fn plan_for(existing: Str, proposed: Str, soil: Soil = clay) -> Plan {
  Plan.new(Site.new(Grid.from_csv(existing), Grid.from_csv(proposed), 10, soil))
}

fn listed(plan: Plan) -> List<Text> {
  plan.moves.map(move => "{move.from} to {move.to}: {move.quantity.mass}")
}

test "equal cut and fill volumes leave a shortage" {
  plan = plan_for("11,9", "10,10")
  expect plan.dug.bank == 100 and plan.placed.compacted == 100
  expect listed(plan) == ["cell(0) to cell(1): 180000", "off_site to cell(1): 20000"]
  expect plan.imported.loose == 13.889 and plan.exported.mass.micrograms == 0
}

test "with rock, which never packs as tightly again, they leave a surplus" {
  plan = plan_for("11,9", "10,10", Soil { bank: 2600, loose: 1600, compacted: 2000 })
  expect listed(plan) == ["cell(0) to cell(1): 200000", "cell(0) to off_site: 60000"]
  expect plan.exported.loose == 37.5 and plan.imported.mass.micrograms == 0
}

test "equal masses need nothing from outside" {
  expect listed(plan_for("11,9.1", "10,10")) == ["cell(0) to cell(1): 180000"]
}

test "a site that's all cut, all fill or already at grade" {
  expect listed(plan_for("1", "0")) == ["cell(0) to off_site: 180000"]
  expect listed(plan_for("0", "1")) == ["off_site to cell(0): 200000"]
  expect plan_for("1,2", "1,2").moves.is_empty()
}

fn average_for(existing: Str, proposed: Str) -> F64? { plan_for(existing, proposed).average_haul() }

test "the average haul goes by mass, and leaves out imports and exports" {
  // Three parts go 10 m, and one goes 30 m.
  expect average_for("-3.6,3,0,1", "0,0,0,0") == 15.0
  expect average_for(each("-9,3,0,1", "-3.6,3,0,9"), "0,0,0,0") == 15.0
  expect average_for(each("1,2", "-1,-2", "0,0"), "0,0") is none
}

type Height = Int where -5000 <= it <= 5000  // In millimetres.
type Density = Int where 1 <= it <= 3000
type Width = Int where 1 <= it <= 5

// Lays the heights out in rows. Any gap in the last row is missing.
fn grid_of(heights: [Height], columns: Width) -> Grid {
  Grid.of_rows(List.filled_by(heights.size / columns + 1, row => {
    List<Metres?>.filled_by(
      columns,
      column => heights.get(row * columns + column).map(mm => Metres.units(mm)),
    )
  }))
}

// This works from the elevations, as a crew would, and not from the site's cut and fill.
test "carrying out the moves brings every cell to its proposed elevation" (
  cells: List<(Height, Height)>,
  columns: Width,
  side: Width,
  bank: Density,
  compacted: Density,
) {
  existing = cells.map(cell => cell.0)
  proposed = cells.map(cell => cell.1)
  soil = Soil { bank, loose: min(bank, compacted), compacted }
  (before, after) = (grid_of(existing, columns), grid_of(proposed, columns))
  site = Site.new(before, after, Metres(side), soil, :skip) catch :every_cell_missing {
    expect cells.is_empty()
    return
  }

  var dug = List.filled(cells.size, i128(0)), placed = List.filled(cells.size, i128(0))
  for move in Plan.new(site).moves {
    if move.from is :cell(cell) { dug[cell] += move.quantity.mass.micrograms }
    if move.to is :cell(cell) { placed[cell] += move.quantity.mass.micrograms }
  }

  area = side * side * 1_000_000
  for cell in 0..cells.size {
    expect dug[cell] == 0 or placed[cell] == 0
    expect dug[cell] % (area * bank) == 0 and placed[cell] % (area * compacted) == 0
    expect existing[cell] - dug[cell] / (area * bank) + placed[cell] / (area * compacted)
      == proposed[cell]
  }
}

// This isn't a claim, since the prover doesn't follow the rounding of masses too large for an Int.
test "the average haul is between the shortest and the longest" (
  heights: List<Height>,
  columns: Width,
) {
  level = grid_of(heights.map(_ => 0), columns)
  site = Site.new(grid_of(heights, columns), level, 10, clay, :skip) catch :every_cell_missing {
    expect heights.is_empty()
    return
  }

  plan = Plan.new(site)
  distances = plan.moves.filter_map(move => move.distance)
  average = plan.average_haul() else {
    expect distances.is_empty()
    return
  }

  expect distances.any(metres => metres <= average + 1e-9)
  expect distances.any(metres => metres >= average - 1e-9)
}
