// Words a plan: its moves and its grade as CSV, and its totals as a table.
import unicode
import /cutfill { Grid, Metres, Move, Place, Plan, Position, Quantity, Regrade, Site, Step }

pub const moves_header =
  "kind,from_row,from_column,to_row,to_column,distance_m,mass_kg,bank_m3,loose_m3,compacted_m3\n"

// An import or an export leaves blank its distance, and the end that's off the site.
pub fn move_line(site: Site, move: Move) -> Text {
  kind = if move.from is :off_site {
    "import"
  } else if move.to is :off_site {
    "export"
  } else {
    "haul"
  }

  distance = move.distance.map(metres => metres.to_fixed(2)) else ""
  Quantity { mass, bank, loose, compacted } = move.quantity
  ends = "{place_fields(site, move.from)},{place_fields(site, move.to)}"
  "{kind},{ends},{distance},{mass},{bank},{loose},{compacted}\n"
}

fn place_fields(site: Site, place: Place) -> Text {
  :cell(cell) = place else return ","
  position = site.shape.position(cell)
  "{position.row},{position.column}"
}

pub fn summary(site: Site, plan: Plan) -> Text {
  rows: List<List<Text>> = [
    ["", "mass kg", "bank m³", "loose m³", "compacted m³"],
    total_row("dug", plan.dug),
    total_row("brought in", plan.imported),
    total_row("placed", plan.placed),
    total_row("hauled away", plan.exported),
  ]

  var text = unicode.format_table(rows, [:left, :right, :right, :right, :right])
  text.add("\n{verdict(plan)}\n")
  if plan.average_haul() is some(metres) {
    text.add("The average haul within the site is {metres.to_fixed(2)} m.\n")
  }

  if site.skipped_cells > 0 {
    text.add("Left out {site.skipped_cells.with_noun("cell", "cells")} with a missing elevation.\n")
  }

  text
}

fn total_row(name: Str, total: Quantity) -> List<Text> {
  [name, "{total.mass}", "{total.bank}", "{total.loose}", "{total.compacted}"]
}

fn verdict(plan: Plan) -> Text {
  match plan.balance() {
    :shortage => "The site is short: bring in {plan.imported.loose} loose m³."
    :surplus => "The site has a surplus: haul away {plan.exported.loose} loose m³."
    :balanced => "The site balances."
  }
}

pub fn shift_lines(regrade: Regrade) -> Text {
  var text = if regrade.shift > 0 {
    "Raised the grade by {regrade.shift} m.\n"
  } else if regrade.shift < 0 {
    "Lowered the grade by {-regrade.shift} m.\n"
  } else {
    "Kept the grade as proposed.\n"
  }

  if regrade.is_limited { text.add("A limit keeps the site from balancing.\n") }
  text
}

pub type Decimals = Int where 1 <= it <= 3

// Whether moving the point that many places leaves each elevation a whole number.
pub spec fn fits_decimals(grid: Grid, decimals: Decimals) -> Bool {
  every elevation in grid.elevations {
    if elevation is some(metres) { metres.units * 10.pow(decimals) % 1000 == 0 }
  }
}

// Returns the first elevation that can't be written exactly with that many decimals, and its cell.
pub fn first_too_fine(grid: Grid, decimals: Decimals) -> (Metres, Position)? {
  claim (result is none) == fits_decimals(grid, decimals)
  claim if decimals == 3 { result is none }

  for cell, elevation in grid.elevations {
    if elevation is some(metres) and metres.units % step_of(decimals).millimetres != 0 {
      return (metres, grid.shape.position(cell))
    }
  }

  none
}

// The smallest step that can be written with that many decimals.
pub table step_of(decimals: Decimals) -> Step {
  1    => :decimetre
  2    => :centimetre
  else => :millimetre
}

// A missing elevation is `NA`, since a blank line could be taken for spacing.
pub fn grid_csv(grid: Grid, decimals: Decimals) -> Text {
  proved require fits_decimals(grid, decimals)

  var text = ""
  for cell, elevation in grid.elevations {
    if elevation is some(metres) {
      text.add("{metres}")
      text.truncate(text.size - (Metres.places - decimals))  // Only zeros are dropped.
    } else {
      text.add("NA")
    }

    text.push(if (cell + 1) % grid.shape.columns == 0 { '\n' } else { ',' })
  }

  text
}
