import csv
import random

fn printed(text: Str) -> Text {
  grid = Grid.from_csv(text)
  cells = grid.elevations.map(cell => if cell is some(metres) { "{metres}" } else { "?" })
  "{grid.shape}: {cells.join(" ")}"
}

test "a grid is read a row at a time" {
  expect printed("1,2.5,-3\n4,5,6.125\n") == "2 rows of 3: 1.000 2.500 -3.000 4.000 5.000 6.125"
  expect Shape { rows: 2, columns: 3 }.position(3) == Position { row: 2, column: 1 }
}

test "a spreadsheet's export is read" {
  expect printed("\u{feff}\"1\", 2\r\n3 ,4e1\r\n\r\n") == "2 rows of 2: 1.000 2.000 3.000 40.000"
}

test "elevations are rounded to the millimetre" {
  expect printed("100.33333333,101.23400115966796875,-0.0006")
    == "1 row of 3: 100.333 101.234 -0.001"
}

test "half a millimetre is rounded to the even one" {
  expect printed("1.0005,1.0015,8.3455,-2.0025") == "1 row of 4: 1.000 1.002 8.346 -2.002"
}

test "each way to write a missing elevation" {
  missing = each("", " ", "NA", "NaN", "nan", "-9999", "-9999.000", "1e30", "-1e999")
  expect printed("0,{missing}") == "1 row of 2: 0.000 ?"
}

type Digits = Int where 0 <= it <= 9_999_999_999
type Exponent = Int where -4 <= it <= 400

// `tenths` is the text's value in tenths of a millimetre. A tie rounds onto a limit, which is even.
fn expect_ground_only_within_limits(text: Str, tenths: F64) {
  elevation = Grid.from_csv(text).elevations[0]
  expect (elevation is not none) == (-9_000_005.0 <= tenths <= 90_000_005.0)
  if elevation is some(metres) { expect (F64(metres.units * 10) - tenths).abs() <= 5.0 }
}

test "a number of any size is ground if it's within the limits, and otherwise missing" (
  digits: Digits,
  exponent: Exponent,
) {
  signed = each(1, -1) * digits
  for power in [-4, -3, 0, exponent] {
    tenths = if digits == 0 { 0.0 } else { F64(signed) * 10.0.powi(power + 4) }
    expect_ground_only_within_limits("{signed}e{power}", tenths)
  }
}

type TenthsOfMillimetres = Decimal(4)

test "a number is rounded before it's compared with the limits" {
  tenths = each(-9_000_000, 90_000_000) + each(-20..=20)
  expect_ground_only_within_limits("{TenthsOfMillimetres.units(tenths)}", F64(tenths))
}

test "a blank line in a single column is a missing elevation" {
  expect printed("\n1\n\n2\n") == "4 rows of 1: ? 1.000 ? 2.000"
}

test "what isn't a grid is refused" {
  expect printed("") fails GridError.empty
  expect Grid.of_rows([[], []]) fails GridError.empty
  expect printed("1,2\n3\n") fails GridError.ragged(2, 1, 2)
  expect printed("\n1,2\n") fails GridError.ragged(2, 2, 1)
  expect printed("1,\"2") fails csv.ParseError { line: 1, .. }
  expect printed("1,2\n{each("x", "inf", "1e30m", "3 m")},4") fails GridError.not_an_elevation(
    Position { row: 2, column: 1 }
  )
}

type Side = Int where 1 <= it <= 6

// The proofs start at `Grid.of_rows`, so this covers the way from the text to there.
test "each elevation in a CSV file is read into its own row and column" (
  rows: Side,
  columns: Side,
  seed: u32,
) {
  var rng = random.new(seed), text = "", written = List<(Position, Metres?)>()
  for row in 1..=rows {
    for column in 1..=columns {
      metres = Metres.units(rng.between(-900_000, 9_000_000))
      spellings: List<(Text, Metres?)> = [
        ("{metres}", metres),
        (" {metres} ", metres),
        ("\"{metres}\"", metres),
        ("{metres.units}e-3", metres),
        ("{metres}49", metres),
        ("", none),
        ("NA", none),
        ("-9999", none),
      ]
      (spelling, elevation) = spellings[rng.below(spellings.size)]
      text.add(if column == 1 { spelling } else { ",{spelling}" })
      written.push((Position { row, column }, elevation))
    }

    text.add(if rng.chance(0.5) { "\n" } else { "\r\n" })
    if columns > 1 and rng.chance(0.2) { text.add("\n") }
  }

  grid = Grid.from_csv(text)
  expect grid.shape == Shape { rows, columns } and grid.elevations.size == written.size
  for cell, elevation in grid.elevations {
    expect (grid.shape.position(cell), elevation) == written[cell]
  }
}

test "damaged input is read or refused, and never panics" (position: u16, new_byte: Ascii?) {
  var input = copy "1.5,\"-2\",NA\r\n\n4e1,,-9999\n".bytes
  at = Int(position) % input.size
  if new_byte is some(byte) { input[at] = byte } else { input.truncate(at) }
  _ = Grid.from_csv(input.utf8_lossy()) catch _ { return }
}

type Flaw = no_flaw | one_row | two_numbers | decimal_point | miscount | from_one | two_blanks | gap

// A header is written in any of the ways that an export might, and each flaw makes it ground.
test "a first line is refused just if it numbers the columns, and is otherwise kept" (
  side: Side,
  has_corner: Bool,
  seed: u32,
) {
  var rng = random.new(seed)
  flaw = each(Flaw.all)
  count = if flaw is :two_numbers { 2 } else { side + 2 }
  var cells = List.filled_by(count, at => "{if flaw is :from_one { at + 1 } else { at }}")
  at = rng.below(count)
  match flaw {
    :decimal_point => cells[at].add(".0")
    :miscount => cells[at] = "{at + 1}"
    :two_blanks => cells = ["", ""] + cells
    :gap => cells.insert(at + 1, "")
    else => {}
  }

  if has_corner { cells.insert(0, "") }
  line = cells.map(cell => [cell, " {cell} ", "\"{cell}\""][rng.below(3)]).join(",")
  ending = ["\n", "\r\n", "\n\n"][rng.below(3)]
  var text = "{if rng.chance(0.5) { byte_order_mark } else { "" }}{line}{ending}"
  if flaw is not :one_row {
    text.add("{List.filled(cells.size, "10").join(",")}{ending}".repeat(rng.between(1, 3)))
  }

  grid = Grid.from_csv(text) catch e {
    expect flaw is :no_flaw and "{e}".contains("header")
    return
  }

  expect flaw is not :no_flaw
  expect grid.elevations[..cells.size] == cells.map(cell => Metres.read(cell))
}
