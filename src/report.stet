// Words a plan: its moves as CSV, and its totals as a table.
import unicode
import /cutfill { Move, Place, Plan, Quantity, Regrade, Site }

pub const moves_header =
  "kind,from_row,from_column,to_row,to_column,distance_m,mass_kg,bank_m3,loose_m3,compacted_m3\n"

// An import or an export leaves blank its distance, and the end that's off the site.
pub fn move_line(site: Site, move: Move) -> Text {
  kind = if move.from is :off_site {
    "import"
  } else if move.to is :off_site {
    "export"
  } else {
    "haul"
  }

  distance = move.distance.map(metres => metres.to_fixed(2)) else ""
  Quantity { mass, bank, loose, compacted } = move.quantity
  ends = "{place_fields(site, move.from)},{place_fields(site, move.to)}"
  "{kind},{ends},{distance},{mass},{bank},{loose},{compacted}\n"
}

fn place_fields(site: Site, place: Place) -> Text {
  :cell(cell) = place else return ","
  position = site.shape.position(cell)
  "{position.row},{position.column}"
}

pub fn summary(site: Site, plan: Plan) -> Text {
  rows: List<List<Text>> = [
    ["", "mass kg", "bank m³", "loose m³", "compacted m³"],
    total_row("dug", plan.dug),
    total_row("brought in", plan.imported),
    total_row("placed", plan.placed),
    total_row("hauled away", plan.exported),
  ]

  var text = unicode.format_table(rows, [:left, :right, :right, :right, :right])
  text.add("\n{verdict(plan)}\n")
  if plan.average_haul() is some(metres) {
    text.add("The average haul within the site is {metres.to_fixed(2)} m.\n")
  }

  if site.skipped_cells > 0 {
    text.add("Left out {site.skipped_cells.with_noun("cell", "cells")} with a missing elevation.\n")
  }

  text
}

fn total_row(name: Str, total: Quantity) -> List<Text> {
  [name, "{total.mass}", "{total.bank}", "{total.loose}", "{total.compacted}"]
}

fn verdict(plan: Plan) -> Text {
  match plan.balance() {
    :shortage => "The site is short: bring in {plan.imported.loose} loose m³."
    :surplus => "The site has a surplus: haul away {plan.exported.loose} loose m³."
    :balanced => "The site balances."
  }
}

pub fn shift_lines(regrade: Regrade) -> Text {
  var text = if regrade.shift > 0 {
    "Raised the grade by {regrade.shift} m.\n"
  } else if regrade.shift < 0 {
    "Lowered the grade by {-regrade.shift} m.\n"
  } else {
    "Kept the grade as proposed.\n"
  }

  if regrade.is_limited { text.add("A limit keeps the site from balancing.\n") }
  text
}
