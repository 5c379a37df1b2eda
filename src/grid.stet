// A rectangular grid of elevations, and how to read one from CSV.
import csv

// A length or an elevation, to the millimetre.
pub type Metres = Decimal(3)

// Rows and columns count from 1, as in a spreadsheet, and so go one further than a `Size`.
pub type Ordinal = Int where 1 <= it <= (1 << 56) + 1

pub data Position { row: Ordinal, column: Ordinal }

pub Position is Shown {
  fn text(self) -> Text { "row {@row}, column {@column}" }
}

// By Pythagoras, the square of the straight-line distance, in cell widths.
pub spec fn Position.squared_cells_to(self, other: Position) -> F64 {
  rows = F64(other.row - @row)
  columns = F64(other.column - @column)
  rows * rows + columns * columns
}

// The straight-line distance, in cell widths.
pub fn Position.cells_to(self, other: Position) -> F64 {
  spec squared = @squared_cells_to(other)
  claim 0.0 <= result <= 1e18 and (result * result - squared).abs() <= squared * 1e-14 + 1e-30

  down = F64(other.row - @row)
  across = F64(other.column - @column)
  (down * down + across * across).sqrt()
}

pub data Shape { rows: Size, columns: Size } where rows >= 1 and columns >= 1

pub Shape is Shown {
  fn text(self) -> Text { "{@rows.with_noun("row", "rows")} of {@columns}" }
}

// Cells are numbered from 0, a row at a time.
pub spec fn Shape.cell_at(self, position: Position) -> Int {
  (position.row - 1) * @columns + (position.column - 1)
}

pub fn Shape.position(self, cell: Size) -> Position {
  claim result.column <= @columns and @cell_at(result) == cell
  claim (result.row <= @rows) == (cell < @rows * @columns)
  claim never panics

  Position { row: cell / @columns + 1, column: cell % @columns + 1 }
}

// There's an elevation for each cell, which is none if it's missing.
pub type Grid { pub readonly shape: Shape, pub readonly elevations: List<Metres?> }
  claim @elevations.size == @shape.rows * @shape.columns

pub type GridError =
  | empty
  | ragged(row: Int, cells: Size, expected: Size)
  | not_an_elevation(Position)
  | header

pub GridError is Shown {
  fn text(self) -> Text {
    match self {
      :empty => "the grid has no cells"
      :ragged(row, cells, expected) =>
        "row {row} has {cells.with_noun("cell", "cells")}, but row 1 has {expected}"
      :not_an_elevation(position) => "{position} isn't an elevation in metres"
      :header => "the first line looks like a header of column numbers "
        + "(remove it, or if it's ground, write 0.0 for 0)"
    }
  }
}

pub fn Grid.of_rows(rows: [List<Metres?>]) -> Grid fails GridError {
  // Every rectangle with a cell in it is accepted, and nothing else is.
  claim succeeds
    == (rows.size > 0 and rows[0].size > 0 and rows.all(row => row.size == rows[0].size))
  claim if fails :ragged(row, cells, expected) {
    1 <= row <= rows.size
      and cells == rows[row - 1].size
      and expected == rows[0].size
      and cells != expected
  }

  claim if succeeds {
    result.shape.rows == rows.size and result.shape.columns == rows[0].size
  }

  // Each elevation is kept, and its cell's number gives back the row and column that it came from.
  claim if succeeds {
    every row in 0..rows.size {
      every column in 0..rows[row].size {
        result.elevations[row * result.shape.columns + column] == rows[row][column]
      }
    }
  }

  claim if succeeds {
    every cell in 0..result.elevations.size {
      position = result.shape.position(cell)
      result.elevations[cell] == rows[position.row - 1][position.column - 1]
    }
  }

  claim never panics

  columns = rows.first()?.size else fail :empty
  var elevations = List<Metres?>()
  for at, row in rows {
    if row.size != columns { fail :ragged(at + 1, row.size, columns) }
    elevations.extend(row)
  }

  if columns == 0 { fail :empty }
  Grid { shape: Shape { rows: rows.size, columns }, elevations }
}

// A grid of the same shape, with other elevations.
internal fn Grid.with_elevations(self, take elevations: List<Metres?>) -> Grid {
  proved require elevations.size == @elevations.size

  Grid { shape: @shape, elevations }
}

internal spec fn is_all_ground(elevations: [Metres?]) -> Bool {
  every elevation in elevations {
    if elevation is some(metres) { -900 <= metres <= 9000 }
  }
}

const byte_order_mark = "\u{feff}"

// Reads a line of elevations for each row, with no header, and rounds them to the millimetre. One
// that's then below -900 m or above 9000 m is missing. A header that counts 0,1,2 is refused.
pub fn Grid.from_csv(text: Str) -> Grid fails GridError | csv.ParseError {
  // However it's written, no number outside the limits is taken for ground.
  claim if succeeds { is_all_ground(result.elevations) }

  var reader = csv.reader_with_blank_lines(text.trim_prefix(byte_order_mark), ',')
  var rows = List<List<Metres?>>(), has_header = false
  while reader.next() {
    invariant every earlier in rows { is_all_ground(earlier) }

    // In a grid with one column, a blank line is a missing elevation. In any other, it's spacing.
    is_blank = reader.row.size == 1 and reader.row[0].is_blank()
    if is_blank and rows.first() is some(first) and first.size > 1 { continue }

    // Only a line with a row below it can be a header.
    if has_header { fail :header }
    has_header = rows.is_empty() and numbers_columns(reader.row)

    var row = List<Metres?>()
    for at, cell in reader.row {
      row.push(read_elevation(cell.trim(), Position { row: rows.size + 1, column: at + 1 }))
    }

    rows.push(row)
  }

  Grid.of_rows(rows)
}

// Whether a line counts 0,1,2 and so on, as an export's header does. That has a blank corner if the
// rows are numbered too.
fn numbers_columns(line: [Text]) -> Bool {
  numbers = if line.first() is some(corner) and corner.is_blank() { line[1..] } else { line }
  for at, cell in numbers {
    if cell.has('.') or cell.trim().to_float() != F64(at) { return false }
  }

  numbers.size >= 3
}

// Where it has no data, survey software writes a number that no ground could have. No list of those
// markers is complete, so any number outside these limits is taken for one.
type Ground = Metres where lowest_ground <= it <= highest_ground

internal const lowest_ground: Metres = -900
internal const highest_ground: Metres = 9000

fn read_elevation(text: Str, position: Position) -> Ground? fails GridError {
  if text.lower_ascii() is "" | "na" | "nan" { return none }
  if Metres.read(text) is some(exact) { return Ground.of(exact) }

  // A number that's too large for a float, or for Metres, is outside the limits too.
  number = text.parse_float() catch e {
    match e {
      :too_large => return none
      :malformed => fail :not_an_elevation(position)
    }
  }

  Ground.of(try Metres.from_float(number, :half_even))
}
