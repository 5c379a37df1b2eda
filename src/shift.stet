// Chooses how far to shift a grade. Shifts and depths here are in millimetres, and a shift is
// negative if it lowers the grade.
part proofs/shift

import ./grid { Metres, highest_ground, lowest_ground }
import ./soil { Soil }

pub type Limit = Metres where it >= 0, "must be 0 or more"

pub table Step | millimetres: Int {
  millimetre   | 1
  centimetre   | 10
  decimetre    | 100
}

// How far the grade may move. It moves by whole steps, though the limits needn't be.
pub data Limits { max_raise: Limit = 0, max_lower: Limit = 0, step: Step = :millimetre }

internal data Cell { existing: Metres?, proposed: Metres?, is_movable: Bool }

// How far the ground lies above the shifted grade. A skipped cell counts for nothing.
spec fn Cell.depth(self, shift: Int) -> Int {
  (some(ground), some(grade)) = (@existing, @proposed) else return 0
  ground.units - (if @is_movable { grade.units + shift } else { grade.units })
}

// The micrograms that are dug less those that are placed, for each mm² of the cell.
internal spec fn Cell.surplus(self, soil: Soil, shift: Int) -> Int {
  depth = @depth(shift)
  if depth > 0 { depth * soil.bank } else { depth * soil.compacted }
}

// The same, over all the cells. It's negative for a shortage.
internal spec fn surplus(cells: [Cell], soil: Soil, shift: Int) -> Int {
  cells.sum(cell => cell.surplus(soil, shift))
}

// What's left to bring in or haul away.
internal spec fn imbalance(cells: [Cell], soil: Soil, shift: Int) -> Int {
  surplus(cells, soil, shift).abs()
}

internal spec fn is_whole(shift: Int, step: Step) -> Bool { shift % step.millimetres == 0 }

internal spec fn is_allowed(cells: [Cell], limits: Limits, shift: Int) -> Bool {
  is_whole(shift, limits.step) and is_in_range(cells, limits, shift)
}

spec fn is_in_range(cells: [Cell], limits: Limits, shift: Int) -> Bool {
  -limits.max_lower.units <= shift <= limits.max_raise.units and every cell in cells {
    if cell.is_movable and cell.proposed is some(grade) {
      (shift <= 0 or grade.units + shift <= 9_000_000)
        and (shift >= 0 or grade.units + shift >= -900_000)
    }
  }
}

// No allowed shift leaves less, and any other that leaves the same is further from 0.
internal spec fn is_best(cells: [Cell], soil: Soil, limits: Limits, shift: Int) -> Bool {
  is_allowed(cells, limits, shift) and every other: Int {
    if other != shift and is_allowed(cells, limits, other) {
      imbalance(cells, soil, shift) < imbalance(cells, soil, other)
        or (imbalance(cells, soil, shift) == imbalance(cells, soil, other)
          and shift.abs() < other.abs())
    }
  }
}

// Whether a shift of whole steps that isn't allowed would leave less.
internal spec fn is_held_back(cells: [Cell], soil: Soil, limits: Limits, shift: Int) -> Bool {
  any other: i128 {
    is_whole(other, limits.step)
      and not is_allowed(cells, limits, other)
      and imbalance(cells, soil, other) < imbalance(cells, soil, shift)
  }
}

// Whether shifting this cell changes the balance.
internal fn Cell.can_balance(self) -> Bool {
  @is_movable and @existing is not none and @proposed is not none
}

// `is_limited` says that a shift of whole steps which isn't allowed would leave less.
internal data Choice { shift: Metres, is_limited: Bool }

// Returns the allowed shift that leaves the least mass to bring in or haul away, or of two that
// tie, the one nearer 0.
internal fn best_shift(cells: [Cell], soil: Soil, limits: Limits) -> Choice {
  proved require cells.any(cell => cell.can_balance())
  claim is_best(cells, soil, limits, result.shift.units)
  claim result.is_limited == is_held_back(cells, soil, limits, result.shift.units)
  claim never panics
  claim terminates

  step = limits.step
  (lowest, highest) = allowed_shifts(cells, limits)

  // Each step up leaves less surplus or more shortage, so this can be a binary search.
  var low = lowest, high = highest
  while low < high {
    invariant lowest <= low <= high <= highest and is_whole(low, step) and is_whole(high, step)
    decreases high - low

    // The best shift is neither below `low` nor above `high`.
    invariant low == lowest or prefers_next(cells, soil, step, low - step.millimetres)
    invariant high == highest or not prefers_next(cells, soil, step, high)

    middle = Int(low + step.round_toward_zero((i128(high) - low) / 2))
    is_higher_best = match compare_with_next(cells, soil, step, middle) {
      :higher_is_better => true
      :lower_is_better => false
      :tie => middle < 0
    }

    if is_higher_best { low = middle + step.millimetres } else { high = middle }
  }

  proof best_of_neighbours_is_best(cells, soil, limits, lowest, highest, low)

  Choice {
    shift: Metres.units(low),
    is_limited: compare_with_next(cells, soil, step, low) is :higher_is_better
      or compare_with_next(cells, soil, step, i128(low) - step.millimetres) is :lower_is_better,
  }
}

// It's positive if the next shift up leaves less than this one, and negative if it leaves more.
spec fn pair_surplus(cells: [Cell], soil: Soil, step: Step, shift: Int) -> Int {
  surplus(cells, soil, shift) + surplus(cells, soil, shift + step.millimetres)
}

spec fn prefers_next(cells: [Cell], soil: Soil, step: Step, shift: Int) -> Bool {
  pair_surplus(cells, soil, step, shift) > 0
    or (pair_surplus(cells, soil, step, shift) == 0 and shift < 0)
}

fn Step.round_toward_zero(self, shift: i128) -> i128 { shift - shift % @millimetres }

// Returns the lowest and the highest. No shift at all is always allowed, even for a grade that's
// already outside the limits of real ground.
fn allowed_shifts(cells: [Cell], limits: Limits) -> (Int, Int) {
  claim -limits.max_lower.units <= result.0 <= 0 <= result.1
  claim is_whole(result.0, limits.step) and is_whole(result.1, limits.step)
  claim every shift: i128 {
    is_allowed(cells, limits, shift)
      == (is_whole(shift, limits.step) and result.0 <= shift <= result.1)
  }

  var lowest = -limits.max_lower.units, highest = limits.max_raise.units
  for cell in cells {
    if not cell.is_movable { continue }
    grade = cell.proposed else continue
    lowest = Int(max(lowest, min(i128(lowest_ground.units) - grade.units, 0)))
    highest = Int(min(highest, max(i128(highest_ground.units) - grade.units, 0)))
  }

  (Int(limits.step.round_toward_zero(lowest)), Int(limits.step.round_toward_zero(highest)))
}

type Comparison = lower_is_better | tie | higher_is_better

// Says which of `shift` and the one a step higher leaves less to bring in or haul away.
fn compare_with_next(cells: [Cell], soil: Soil, step: Step, shift: i128) -> Comparison {
  require -(1 << 64) <= shift <= Int.max_value()
  claim (result is :higher_is_better) == (pair_surplus(cells, soil, step, shift) > 0)
  claim (result is :lower_is_better) == (pair_surplus(cells, soil, step, shift) < 0)

  // The higher one has the smaller surplus, so it's nearer to none just if the two add up to a
  // surplus. All cells have the same area, so that can be left out.
  (lower_cut, lower_fill) = total_depths(cells, shift)
  (higher_cut, higher_fill) = total_depths(cells, shift + step.millimetres)
  (cut, fill) = (lower_cut + higher_cut, lower_fill + higher_fill)

  // That makes their two surpluses `cut * bank - fill * compacted` in all.
  proof surplus_by_depths(cells, soil, shift)
  proof surplus_by_depths(cells, soil, shift + step.millimetres)

  // A shift that's tried may be far over the limit on mass, so `cut * bank` and `fill * compacted`
  // might overflow. Here each is a number of `bank * compacted`, and what's left over.
  dug = (cut / soil.compacted, cut % soil.compacted * soil.bank)
  placed = (fill / soil.bank, fill % soil.bank * soil.compacted)
  proof compare_products(cut, soil.bank, fill, soil.compacted)
  proof compare_products(fill, soil.compacted, cut, soil.bank)
  if dug > placed { :higher_is_better } else if dug < placed { :lower_is_better } else { :tie }
}

spec fn cut_depth(cells: [Cell], shift: Int) -> Int { cells.sum(cell => max(cell.depth(shift), 0)) }

spec fn fill_depth(cells: [Cell], shift: Int) -> Int {
  cells.sum(cell => max(-cell.depth(shift), 0))
}

// Adds up the depths of cut, and those of fill.
fn total_depths(cells: [Cell], shift: i128) -> (i128, i128) {
  require -(1 << 64) <= shift <= 1 << 64
  claim result.0 == cut_depth(cells, shift) and result.1 == fill_depth(cells, shift)
  claim 0 <= result.0 <= cells.size * (1 << 65) and 0 <= result.1 <= cells.size * (1 << 65)

  var cut: i128 = 0, fill: i128 = 0
  for at, cell in cells {
    invariant cut == cut_depth(cells[..at], shift) and fill == fill_depth(cells[..at], shift)
    invariant 0 <= cut <= at * (1 << 65) and 0 <= fill <= at * (1 << 65)

    (some(ground), some(grade)) = (cell.existing, cell.proposed) else continue
    depth = i128(ground.units) - grade.units - (if cell.is_movable { shift } else { 0 })
    cut += max(depth, 0)
    fill += max(-depth, 0)
  }

  (cut, fill)
}
