// Chooses how far to shift a grade. Shifts and depths here are in millimetres, and a shift is
// negative if it lowers the grade.
import ./grid { Metres, highest_ground, lowest_ground }
import ./soil { Soil }

pub type Limit = Metres where it >= 0, "must be 0 or more"

// How far the grade may move.
pub data Limits { max_raise: Limit = 0, max_lower: Limit = 0 }

internal data Cell { existing: Metres?, proposed: Metres?, is_movable: Bool }

// `is_limited` says that a shift which isn't allowed would leave less to bring in or haul away.
internal data Choice { shift: Metres, is_limited: Bool }

// Returns the allowed shift that leaves the least mass to bring in or haul away, or of two that
// tie, the one nearer 0. Some movable cell has to have both of its elevations.
internal fn best_shift(cells: [Cell], soil: Soil, limits: Limits) -> Choice {
  (lowest, highest) = allowed_shifts(cells, limits)

  // Each millimetre up leaves less surplus or more shortage, so this can be a binary search.
  var low = lowest, high = highest
  while low < high {
    middle = Int(low + (i128(high) - low) / 2)
    is_higher_best = match compare_with_next(cells, soil, middle) {
      :higher_is_better => true
      :lower_is_better => false
      :tie => middle < 0
    }

    if is_higher_best { low = middle + 1 } else { high = middle }
  }

  Choice {
    shift: Metres.units(low),
    is_limited: compare_with_next(cells, soil, low) is :higher_is_better
      or compare_with_next(cells, soil, low - 1) is :lower_is_better,
  }
}

// Returns the lowest and the highest. No shift at all is always allowed, even for a grade that's
// already outside the limits of real ground.
fn allowed_shifts(cells: [Cell], limits: Limits) -> (Int, Int) {
  var lowest = -limits.max_lower.units, highest = limits.max_raise.units
  for cell in cells {
    if not cell.is_movable { continue }
    grade = cell.proposed else continue
    lowest = Int(max(lowest, min(i128(lowest_ground.units) - grade.units, 0)))
    highest = Int(min(highest, max(i128(highest_ground.units) - grade.units, 0)))
  }

  (lowest, highest)
}

type Comparison = lower_is_better | tie | higher_is_better

// Says which of `shift` and the one a millimetre higher leaves less to bring in or haul away.
fn compare_with_next(cells: [Cell], soil: Soil, shift: Int) -> Comparison {
  // The higher one has the smaller surplus, so it's nearer to none just if the two add up to a
  // surplus. All cells have the same area, so that can be left out.
  (lower_cut, lower_fill) = total_depths(cells, shift)
  (higher_cut, higher_fill) = total_depths(cells, i128(shift) + 1)
  (cut, fill) = (lower_cut + higher_cut, lower_fill + higher_fill)

  // A shift that's tried may be far over the limit on mass, so `cut * bank` and `fill * compacted`
  // might overflow. Here each is a number of `bank * compacted`, and what's left over.
  dug = (cut / soil.compacted, cut % soil.compacted * soil.bank)
  placed = (fill / soil.bank, fill % soil.bank * soil.compacted)
  if dug > placed { :higher_is_better } else if dug < placed { :lower_is_better } else { :tie }
}

// Adds up the depths of cut, and those of fill.
fn total_depths(cells: [Cell], shift: i128) -> (i128, i128) {
  var cut: i128 = 0, fill: i128 = 0
  for cell in cells {
    (some(ground), some(grade)) = (cell.existing, cell.proposed) else continue
    depth = i128(ground.units) - grade.units - (if cell.is_movable { shift } else { 0 })
    cut += max(depth, 0)
    fill += max(-depth, 0)
  }

  (cut, fill)
}
