// Raises or lowers a proposed grade until the site balances, or as near as it may.
import ./grid { Grid, Metres }
import ./shift { Cell, Choice, Limits, best_shift }
import ./site { CellSize, Missing, Site, SiteError, check_site }
import ./soil { Soil }

// Made by `Regrade.new`.
pub type Regrade {
  pub readonly shift: Metres,     // It's negative if the grade was lowered.
  pub readonly is_limited: Bool,  // A shift that isn't allowed would balance the site better.
  pub readonly grade: Grid,       // The proposed grid, with the shift.
  pub readonly site: Site,        // The site at that grade, for `Plan.new`.
}

// Shifts the grade by the whole millimetres that leave the least mass to bring in or haul away. It
// stays within `limits`, and raises no cell to above 9000 m and lowers none to below -900 m.
pub fn Regrade.new(
  existing: Grid,
  proposed: Grid,
  cell_size: CellSize,
  soil: Soil,
  limits: Limits,
  missing: Missing = :refuse,
) -> Regrade fails SiteError {
  _ = check_site(existing, proposed, soil, missing)
  cells = List.filled_by(existing.elevations.size, at => {
    Cell { existing: existing.elevations[at], proposed: proposed.elevations[at] }
  })

  Choice { shift, is_limited } = best_shift(cells, soil, limits)
  grade = proposed.shifted(shift)
  site = Site.new(existing, grade, cell_size, soil, missing)
  Regrade { shift, is_limited, grade, site }
}
