// Reads a grid from CSV.
part of grid

import csv

const byte_order_mark = "\u{feff}"

// Reads a line of elevations for each row, with no header, and rounds them to the millimetre. One
// that's then below -900 m or above 9000 m is missing. A header that counts 0,1,2 is refused.
pub fn Grid.from_csv(text: Str) -> Grid fails GridError | csv.ParseError {
  // However it's written, no number outside the limits is taken for ground.
  claim if succeeds { is_all_ground(result.elevations) }

  var reader = csv.reader_with_blank_lines(text.trim_prefix(byte_order_mark), ',')
  if not reader.next() { fail :empty }
  columns = reader.row.size
  var rows = List<List<Metres?>>()
  rows.push(read_row(reader.row, 1))

  // Only a line with a row below it can be a header.
  if is_column_numbers(reader.row) and next_row(edit reader, columns) { fail :header }

  while next_row(edit reader, columns) {
    invariant every earlier in rows { is_all_ground(earlier) }

    rows.push(read_row(reader.row, rows.size + 1))
  }

  Grid.of_rows(rows)
}

// Moves to the next row, and returns whether there is one. In a grid with one column, a blank line
// is a missing elevation. In any other, it's spacing.
fn next_row(edit reader: csv.Reader, columns: Size) -> Bool {
  while reader.next() {
    is_spacing = columns > 1 and reader.row.size == 1 and reader.row[0].is_blank()
    if not is_spacing { return true }
  }

  false
}

// Whether a line counts 0,1,2 and so on, as an export's header does. That has a blank corner if the
// rows are numbered too.
fn is_column_numbers(line: [Text]) -> Bool {
  numbers = if line.first() is some(corner) and corner.is_blank() { line[1..] } else { line }
  for at, cell in numbers {
    if cell.has('.') or cell.trim().to_float() != F64(at) { return false }
  }

  numbers.size >= 3
}

fn read_row(line: [Text], row: Ordinal) -> List<Metres?> fails GridError {
  claim if succeeds { is_all_ground(result) }

  var elevations = List<Metres?>()
  for at, cell in line {
    elevations.push(read_elevation(cell.trim(), Position { row, column: at + 1 }))
  }

  elevations
}

// Where it has no data, survey software writes a number that no ground could have. No list of those
// markers is complete, so any number outside the limits of ground is taken for one.
type Ground = Metres where lowest_ground <= it <= highest_ground

fn read_elevation(text: Str, position: Position) -> Ground? fails GridError {
  if text.lower_ascii() is "" | "na" | "nan" { return none }
  if Metres.read(text) is some(exact) { return Ground.of(exact) }

  // A number that's too large for a float, or for Metres, is outside the limits too.
  number = text.parse_float() catch e {
    match e {
      :too_large => return none
      :malformed => fail :not_an_elevation(position)
    }
  }

  Ground.of(try Metres.from_float(number, :half_even))
}
