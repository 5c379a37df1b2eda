import random
import ./shift { Limit, Step }

const clay = Soil { bank: 1800, loose: 1440, compacted: 2000 }
const sand = Soil { bank: 2000, loose: 1600, compacted: 2000 }
const vast: Limit = 9_223_372_036_854_775.807
const wide = Limits { max_raise: vast, max_lower: vast }

fn regrade(existing: Str, proposed: Str, limits: Limits = wide, soil: Soil = clay) -> Regrade {
  Regrade.new(Grid.from_csv(existing), Grid.from_csv(proposed), 10, soil, limits, :skip)
}

fn Regrade.outcome(self) -> (Metres, Bool) { (@shift, @is_limited) }

test "a site that's short is lowered, and one with a surplus is raised" {
  lowered = regrade("11,9", "10,10")
  expect lowered.outcome() == (-0.053, false) and lowered.grade.elevations == [9.947, 9.947]
  expect lowered.site.cut.sum() - lowered.site.fill.sum() == 140_000_000_000
  expect regrade("12,13", "10,11").outcome() == (2, false)
  expect regrade("11,9.1", "10,10").outcome() == (0, false)
}

test "a tie goes to the shift that's nearer 0, and isn't blamed on a limit" {
  limits = each(wide, Limits { max_raise: 0.001, max_lower: 0.001 })
  expect regrade("10.003,10", "10,10", limits, sand).outcome() == (0.001, false)
  expect regrade("9.997,10", "10,10", limits, sand).outcome() == (-0.001, false)
  expect regrade(each("10.001,10", "9.999,10"), "10,10", limits, sand).outcome() == (0, false)
}

test "a limit is blamed only if going past it would help" {
  expect regrade("11,9", "10,10", Limits { max_lower: 0.052 }).outcome() == (-0.052, true)
  expect regrade("11,9", "10,10", Limits { max_lower: 0.053 }).outcome() == (-0.053, false)
  expect regrade("11,9", "10,10", Limits { max_raise: 1 }).outcome() == (0, true)
}

test "no cell is shifted out of the limits of real ground, even one that's skipped" {
  expect regrade("9000,9000", "8999.9,8999").outcome() == (0.1, true)
  expect regrade("-900,-900", "-899.9,-899").outcome() == (-0.1, true)
  expect regrade("NA,11", "8999.9,10").outcome() == (0.1, true)
  expect regrade("9000", "-900").outcome() == (9900, false)
}

test "a skipped cell counts for nothing, but its grade shifts" {
  raised = regrade("11,NA,10,10", "10,10,NA,10")
  expect raised.grade.elevations == [10.474, 10.474, none, 10.474]
  expect raised.site.skipped_cells == 2
}

// Unlike those in CSV, these elevations have no limits.
fn strip(existing: List<Metres?>, proposed: List<Metres?>, soil: Soil = clay) -> Regrade {
  Regrade.new(Grid.of_rows([existing]), Grid.of_rows([proposed]), 10, soil, wide)
}

test "a grade that's outside the limits of real ground may stay, or move toward them" {
  expect strip([9600], [9500]).outcome() == (0, true)
  expect strip([9400], [9500]).outcome() == (-100, false)
  expect strip([-1100], [-1000]).outcome() == (0, true)
  expect strip([-950], [-1000]).outcome() == (50, false)
}

test "the limit on mass applies to the shifted grade alone" {
  heaviest = Soil { bank: Int.max_value(), loose: 1, compacted: Int.max_value() }
  expect strip([0, 0, 0], [-vast, -vast, -vast], heaviest).outcome() == (vast, false)
  expect strip([1, -1], [0, 0], heaviest) fails SiteError.too_much_soil
}

test "whole steps stop short of the limits of real ground, and of the widest limits" {
  limits = Limits { ..wide, step: :decimetre }
  expect regrade("9000,9000", "8999.85,8999", limits).outcome() == (0.1, true)
  expect regrade("-900,-900", "-899.85,-899", limits).outcome() == (-0.1, true)

  (top, bottom) = (Grid.of_rows([[vast]]), Grid.of_rows([[-vast]]))
  light = Soil { bank: 1, loose: 1, compacted: 1 }
  expect Regrade.new(bottom, top, 0.001, light, limits).outcome() == (0.007 - vast, true)
  expect Regrade.new(top, bottom, 0.001, light, limits).outcome() == (vast - 0.007, true)
}

test "a site is refused as it is without balancing" {
  expect regrade("1,2", "1\n2") fails SiteError.different_shapes(_, _)
  expect regrade("NA,1", "1,NA") fails SiteError.every_cell_missing
  expect regrade("1", "1", soil: Soil { ..clay, loose: 1801 }) fails SiteError.loose_too_heavy
  expect strip([1, none], [1, 1]) fails SiteError.missing_elevation(:existing, Position {
    row: 1,
    column: 2,
  })
}

fn partly(existing: Str, proposed: Str, movable: Str) -> Regrade {
  (before, after) = (Grid.from_csv(existing), Grid.from_csv(proposed))
  Regrade.new(before, after, 10, clay, wide, :skip, Grid.from_csv(movable))
}

test "a fixed cell counts in the balance, but neither shifts nor stops the others" {
  expect partly("12,10.1,10", "10,10,10", "0,1,1").grade.elevations == [10, 10.95, 10.95]
  expect partly("9000,11", "9000,10", "0,1").grade.elevations == [9000, 11]
  expect partly("-900,9", "-900,10", "0,1").grade.elevations == [-900, 9]
}

test "a movable grid of another shape is refused, even with as many cells" {
  expect partly("1,2", "1,2", "1\n1") fails MovableError.different_shape(
    Shape { rows: 2, columns: 1 },
    Shape { rows: 1, columns: 2 },
  )
}

test "a mark that isn't 1 or 0 is refused and named, even in a skipped cell" {
  mark = each("2", "-1", "0.5", "0.999", "", "NA", "-9999")
  expect partly(each("1,2", "1,NA"), "1,2", "1,{mark}") fails MovableError.not_one_or_zero(
    Position { row: 1, column: 2 }
  )
}

test "a site is refused if no movable cell counts in the balance" {
  expect partly("1,2", "1,2", "0,0") fails MovableError.nothing_to_move
  expect partly("NA,2,3", "1,NA,3", "1,1,0") fails MovableError.nothing_to_move
}

type Length = Int where 1 <= it <= 6
type Reach = Int where 0 <= it <= 30
type Density = Int where 1 <= it <= 4  // So few make ties common.

// The model tries each shift in turn, and has `Site.new` weigh the site at that grade.
test "the shift is the best of all that are allowed" (
  length: Length,
  steps_up: Reach,
  steps_down: Reach,
  bank: Density,
  compacted: Density,
  seed: u32,
) {
  var rng = random.new(seed)
  (step, size) = each((Step.millimetre, 1), (Step.centimetre, 10), (Step.decimetre, 100))
  level = each(-900_000, 0, 9_000_000) + rng.between(-15 * size, 15 * size)
  elevations = List<Metres?>.filled_by(2 * length, _ => {
    if rng.chance(0.1) { none } else { Metres.units(level + rng.between(-10 * size, 10 * size)) }
  })

  (before, after) = (elevations[..length], elevations[length..])
  moves = List.filled_by(length, _ => rng.chance(0.7))
  existing = Grid.of_rows([copy before])
  movable = Grid.of_rows([List<Metres?>.filled_by(length, at => if moves[at] { 1 } else { 0 })])
  soil = Soil { bank, loose: 1, compacted }
  (max_raise, max_lower) = (steps_up * size + rng.below(size), steps_down * size + rng.below(size))
  limits = Limits { max_raise: Metres.units(max_raise), max_lower: Metres.units(max_lower), step }
  found = Regrade.new(
    existing,
    Grid.of_rows([copy after]),
    2,
    soil,
    limits,
    :skip,
    movable,
  ) catch e {
    expect e is MovableError(:nothing_to_move) | SiteError(:every_cell_missing)
    for at in 0..length {
      expect not moves[at] or before[at] is none or after[at] is none
    }

    return
  }

  // For each shift, the mass that it leaves, its distance from 0, and itself.
  var allowed = List<(i128, Int, Int)>(), others = List<i128>()
  for steps in -150..=150 {
    shift = steps * size
    var grade = copy after, is_allowed = -max_lower <= shift <= max_raise
    for at in 0..length {
      if moves[at] and after[at] is some(metres) {
        shifted = metres + Metres.units(shift)
        grade[at] = shifted
        if (shift > 0 and shifted > 9000) or (shift < 0 and shifted < -900) { is_allowed = false }
      }
    }

    site = Site.new(existing, Grid.of_rows([grade]), 2, soil, :skip)
    left = (site.cut.sum() - site.fill.sum()).abs()
    if is_allowed { allowed.push((left, shift.abs(), shift)) } else { others.push(left) }
    if shift == found.shift.units {
      expect found.grade.elevations == grade
      expect found.site.cut == site.cut and found.site.fill == site.fill
    }
  }

  (least, _, best) = allowed.sorted()[0]
  expect found.outcome() == (Metres.units(best), others.any(left => left < least))
}
