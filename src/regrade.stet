// Raises or lowers a proposed grade until the site balances, or as near as it may.
import ./grid { Grid, Metres, Position, Shape }
import ./shift { Cell, Choice, Limits, best_shift }
import ./site { CellSize, Missing, Site, SiteError, check_site }
import ./soil { Soil }

// Made by `Regrade.new`.
pub type Regrade {
  pub readonly shift: Metres,     // It's negative if the grade was lowered.
  pub readonly is_limited: Bool,  // A shift that isn't allowed would balance the site better.
  pub readonly grade: Grid,       // The proposed grid, with the shift.
  pub readonly site: Site,        // The site at that grade, for `Plan.new`.
}

pub type MovableError =
  | different_shape(movable: Shape, site: Shape)
  | not_one_or_zero(Position)
  | nothing_to_move

pub MovableError is Shown {
  fn text(self) -> Text {
    match self {
      :different_shape(movable, site) =>
        "the movable grid has {movable}, but the other grids have {site}"
      :not_one_or_zero(position) => "the movable grid has neither 1 nor 0 at {position}"
      :nothing_to_move => "no cell is movable, or every movable cell has a missing elevation"
    }
  }
}

// Shifts the grade by the whole millimetres that leave the least mass to bring in or haul away. It
// stays within `limits`, and raises no cell to above 9000 m and lowers none to below -900 m.
//
// `movable` has 1 where the grade may move, and 0 where it's fixed. Without it, all of it may move.
pub fn Regrade.new(
  existing: Grid,
  proposed: Grid,
  cell_size: CellSize,
  soil: Soil,
  limits: Limits,
  missing: Missing = :refuse,
  movable: Grid? = none,
) -> Regrade fails SiteError | MovableError {
  _ = check_site(existing, proposed, soil, missing)
  is_movable = match movable {
    some(grid) => movable_cells(grid, existing.shape)
    none => List.filled(existing.elevations.size, true)
  }

  cells = List.filled_by(existing.elevations.size, at => {
    Cell {
      existing: existing.elevations[at],
      proposed: proposed.elevations[at],
      is_movable: is_movable[at],
    }
  })

  if not cells.any(
    cell => cell.is_movable and cell.existing is not none and cell.proposed is not none
  ) {
    fail MovableError.nothing_to_move
  }

  Choice { shift, is_limited } = best_shift(cells, soil, limits)
  grade = proposed.shifted(is_movable, shift)
  site = Site.new(existing, grade, cell_size, soil, missing)
  Regrade { shift, is_limited, grade, site }
}

fn movable_cells(movable: Grid, shape: Shape) -> List<Bool> fails MovableError {
  if movable.shape != shape { fail :different_shape(movable.shape, shape) }
  if movable.elevations.find_where(mark => mark != 0 and mark != 1) is some(cell) {
    fail :not_one_or_zero(shape.position(cell))
  }

  movable.elevations.map(mark => mark == 1)
}
