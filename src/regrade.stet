// Raises or lowers a proposed grade until the site balances, or as near as it may.
part proofs/regrade

import ./grid { Grid, Metres, Position, Shape, is_all_ground }
import ./shift { Cell, Choice, Limits, best_shift, is_best, is_held_back, surplus }
import ./site { CellSize, Missing, Site, SiteError, check_site }
import ./soil { Micrograms, Soil }

// Made by `Regrade.new`.
pub type Regrade {
  pub readonly shift: Metres,     // It's negative if the grade was lowered.
  pub readonly is_limited: Bool,  // Whole steps that aren't allowed would balance it better.
  pub readonly grade: Grid,       // The proposed grid, with the shift.
  pub readonly site: Site,        // The site at that grade, for `Plan.new`.
}

pub type MovableError =
  | different_shape(movable: Shape, site: Shape)
  | not_one_or_zero(Position)
  | nothing_to_move

pub MovableError is Shown {
  fn text(self) -> Text {
    match self {
      :different_shape(movable, site) =>
        "the movable grid has {movable}, but the other grids have {site}"
      :not_one_or_zero(position) => "the movable grid has neither 1 nor 0 at {position}"
      :nothing_to_move => "no cell is movable, or every movable cell has a missing elevation"
    }
  }
}

spec fn may_move(movable: Grid?, cell: Int) -> Bool {
  match movable {
    some(grid) => 0 <= cell < grid.elevations.size and grid.elevations[cell] == 1
    none => true
  }
}

spec fn cells_of(existing: Grid, proposed: Grid, movable: Grid?) -> [Cell] {
  range_list(0, min(existing.elevations.size, proposed.elevations.size)).map(at => {
    Cell {
      existing: existing.elevations[at],
      proposed: proposed.elevations[at],
      is_movable: may_move(movable, at),
    }
  })
}

// Whether `after` is that many millimetres above `before`, or both are missing.
spec fn is_shifted(before: Metres?, after: Metres?, millimetres: Int) -> Bool {
  match before {
    some(metres) => after is some(shifted) and shifted.units == metres.units + millimetres
    none => after is none
  }
}

// Shifts the grade by the whole steps that leave the least mass to bring in or haul away. It
// stays within `limits`, and raises no cell to above 9000 m and lowers none to below -900 m.
//
// `movable` has 1 where the grade may move, and 0 where it's fixed. Without it, all of it may move.
pub fn Regrade.new(
  existing: Grid,
  proposed: Grid,
  cell_size: CellSize,
  soil: Soil,
  limits: Limits,
  missing: Missing = :refuse,
  movable: Grid? = none,
) -> Regrade fails SiteError | MovableError {
  spec given = cells_of(existing, proposed, movable)

  claim if succeeds { is_best(given, soil, limits, result.shift.units) }
  claim if succeeds {
    result.is_limited == is_held_back(given, soil, limits, result.shift.units)
  }

  // What those two weigh is the surplus or the shortage that `Plan.new` will find in the site.
  claim if succeeds {
    result.site.cut.sum() - result.site.fill.sum()
      == surplus(given, soil, result.shift.units) * (cell_size.units * cell_size.units)
  }

  // A fixed cell's grade never changes, and all the movable ones shift alike, within the limits.
  claim if succeeds { -limits.max_lower <= result.shift <= limits.max_raise }
  claim if succeeds {
    result.grade.shape == proposed.shape and every cell in 0..proposed.elevations.size {
      is_shifted(
        proposed.elevations[cell],
        result.grade.elevations[cell],
        if may_move(movable, cell) { result.shift.units } else { 0 },
      )
    }
  }

  // No ground is shifted to where it would be read back from CSV as a missing elevation.
  claim if succeeds and is_all_ground(proposed.elevations) {
    is_all_ground(result.grade.elevations)
  }

  // The site is the one that a caller would get by proposing that grade.
  claim if succeeds {
    result.site == Site.new(existing, result.grade, cell_size, soil, missing)
  }

  // No cell is taken to be fixed on a guess.
  claim if succeeds and movable is some(grid) {
    grid.shape == proposed.shape and every mark in grid.elevations { mark == 0 or mark == 1 }
  }

  claim never panics
  claim terminates

  // `Site.new` checks this again, but can't be called until the shift is known, since the limit on
  // mass goes by the shifted grade. The steps before it need grids of one shape, and a fault in the
  // site is named before one in `movable`. The count of skipped cells isn't needed here.
  _ = check_site(existing, proposed, soil, missing)

  is_movable = movable_cells(movable, existing)
  cells = list_cells(existing, proposed, is_movable)
  if not cells.any(cell => cell.can_balance()) { fail MovableError.nothing_to_move }

  Choice { shift, is_limited } = best_shift(cells, soil, limits)
  grade = shift_grade(proposed, is_movable, shift)
  site = Site.new(existing, grade, cell_size, soil, missing)

  // The shift was chosen for the cells that the claims name, and the site has their surplus.
  spec area = cell_size.units * cell_size.units
  prove cells == given
  proof surplus_by_cells(cells, soil, shift.units, site.cut, site.fill, area)

  Regrade { shift, is_limited, grade, site }
}

// Whether each of the site's cells may move.
fn movable_cells(movable: Grid?, existing: Grid) -> List<Bool> fails MovableError {
  marks = movable else return List.filled(existing.elevations.size, true)
  if marks.shape != existing.shape { fail :different_shape(marks.shape, existing.shape) }
  if marks.elevations.find_where(mark => mark != 0 and mark != 1) is some(cell) {
    fail :not_one_or_zero(marks.shape.position(cell))
  }

  marks.elevations.map(mark => mark == 1)
}

fn list_cells(existing: Grid, proposed: Grid, is_movable: [Bool]) -> List<Cell> {
  List.filled_by(existing.elevations.size, at => {
    Cell {
      existing: existing.elevations[at],
      proposed: proposed.elevations[at],
      is_movable: is_movable[at],
    }
  })
}

// Adds `shift` to the elevation of each movable cell that has one.
fn shift_grade(grade: Grid, is_movable: [Bool], shift: Metres) -> Grid {
  claim result.shape == grade.shape
  claim every cell in 0..grade.elevations.size {
    is_shifted(
      grade.elevations[cell],
      result.elevations[cell],
      if is_movable[cell] { shift.units } else { 0 },
    )
  }

  var elevations = copy grade.elevations
  for cell, elevation in grade.elevations {
    if is_movable[cell] and elevation is some(metres) { elevations[cell] = metres + shift }
  }

  grade.with_elevations(elevations)
}
