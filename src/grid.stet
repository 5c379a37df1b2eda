// A rectangular grid of elevations. grid_from_csv.stet reads one from CSV.
part grid_from_csv

// A length or an elevation, to the millimetre.
pub type Metres = Decimal(3)

// Rows and columns count from 1, as in a spreadsheet, and so go one further than a `Size`.
pub type Ordinal = Int where 1 <= it <= (1 << 56) + 1

pub data Position { row: Ordinal, column: Ordinal }

pub Position is Shown {
  fn text(self) -> Text { "row {@row}, column {@column}" }
}

// By Pythagoras, the square of the straight-line distance, in cell widths.
pub spec fn Position.squared_cells_to(self, other: Position) -> F64 {
  rows = F64(other.row - @row)
  columns = F64(other.column - @column)
  rows * rows + columns * columns
}

// The straight-line distance, in cell widths.
pub fn Position.cells_to(self, other: Position) -> F64 {
  spec squared = @squared_cells_to(other)
  claim 0.0 <= result <= 1e18 and (result * result - squared).abs() <= squared * 1e-14 + 1e-30

  down = F64(other.row - @row)
  across = F64(other.column - @column)
  (down * down + across * across).sqrt()
}

pub data Shape { rows: Size, columns: Size } where rows >= 1 and columns >= 1

pub Shape is Shown {
  fn text(self) -> Text { "{@rows.with_noun("row", "rows")} of {@columns}" }
}

// Cells are numbered from 0, a row at a time.
pub spec fn Shape.cell_at(self, position: Position) -> Int {
  (position.row - 1) * @columns + (position.column - 1)
}

pub fn Shape.position(self, cell: Size) -> Position {
  claim result.column <= @columns and @cell_at(result) == cell
  claim (result.row <= @rows) == (cell < @rows * @columns)
  claim never panics

  Position { row: cell / @columns + 1, column: cell % @columns + 1 }
}

// There's an elevation for each cell, which is none if it's missing.
pub type Grid { pub readonly shape: Shape, pub readonly elevations: List<Metres?> }
  claim @elevations.size == @shape.rows * @shape.columns

pub type GridError =
  | empty
  | ragged(row: Int, cells: Size, expected: Size)
  | not_an_elevation(Position)
  | header

pub GridError is Shown {
  fn text(self) -> Text {
    match self {
      :empty => "the grid has no cells"
      :ragged(row, cells, expected) =>
        "row {row} has {cells.with_noun("cell", "cells")}, but row 1 has {expected}"
      :not_an_elevation(position) => "{position} isn't an elevation in metres"
      :header => "the first line looks like a header of column numbers "
        + "(remove it, or if it's ground, write 0.0 for 0)"
    }
  }
}

pub fn Grid.of_rows(rows: [List<Metres?>]) -> Grid fails GridError {
  // Every rectangle with a cell in it is accepted, and nothing else is.
  claim succeeds
    == (rows.size > 0 and rows[0].size > 0 and rows.all(row => row.size == rows[0].size))
  claim if fails :ragged(row, cells, expected) {
    1 <= row <= rows.size
      and cells == rows[row - 1].size
      and expected == rows[0].size
      and cells != expected
  }

  claim if succeeds {
    result.shape.rows == rows.size and result.shape.columns == rows[0].size
  }

  // Each elevation is kept, and its cell's number gives back the row and column that it came from.
  claim if succeeds {
    every row in 0..rows.size {
      every column in 0..rows[row].size {
        result.elevations[row * result.shape.columns + column] == rows[row][column]
      }
    }
  }

  claim if succeeds {
    every cell in 0..result.elevations.size {
      position = result.shape.position(cell)
      result.elevations[cell] == rows[position.row - 1][position.column - 1]
    }
  }

  claim never panics

  columns = rows.first()?.size else fail :empty
  var elevations = List<Metres?>()
  for at, row in rows {
    if row.size != columns { fail :ragged(at + 1, row.size, columns) }
    elevations.extend(row)
  }

  if columns == 0 { fail :empty }
  Grid { shape: Shape { rows: rows.size, columns }, elevations }
}

// A grid of the same shape, with other elevations.
internal fn Grid.with_elevations(self, take elevations: List<Metres?>) -> Grid {
  proved require elevations.size == @elevations.size

  Grid { shape: @shape, elevations }
}

// No real ground lies outside these limits.
internal const lowest_ground: Metres = -900
internal const highest_ground: Metres = 9000

internal spec fn is_all_ground(elevations: [Metres?]) -> Bool {
  every elevation in elevations {
    if elevation is some(metres) { -900 <= metres <= 9000 }
  }
}
