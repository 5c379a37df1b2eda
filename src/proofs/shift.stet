// The lemmas that show why the search in shift.stet finds the best shift.
part of shift

// Raising the grade always leaves less surplus, or more shortage.
proof fn surplus_falls(cells: [Cell], soil: Soil, lower: Int, higher: Int) {
  require lower < higher
  claim surplus(cells, soil, lower) >= surplus(cells, soil, higher)
  claim if cells.any(cell => cell.can_balance()) {
    surplus(cells, soil, lower) > surplus(cells, soil, higher)
  }

  if cells.last() is some(last) { surplus_falls(cells[..cells.size - 1], soil, lower, higher) }
}

// So a shift that's preferred to the allowed ones beside it is the best of all.
proof fn best_of_neighbours_is_best(
  cells: [Cell],
  soil: Soil,
  limits: Limits,
  lowest: Int,
  highest: Int,
  shift: Int,
) {
  spec step = limits.step
  spec below = shift - step.millimetres
  spec above = shift + step.millimetres

  require cells.any(cell => cell.can_balance())
  require every other: i128 {
    is_allowed(cells, limits, other) == (is_whole(other, step) and lowest <= other <= highest)
  }

  require Int.min_value() <= lowest <= shift <= highest <= Int.max_value()
  require is_whole(shift, step)
  require shift == lowest or prefers_next(cells, soil, step, below)
  require shift == highest or not prefers_next(cells, soil, step, shift)

  claim is_best(cells, soil, limits, shift)
  claim is_held_back(cells, soil, limits, shift)
    == (pair_surplus(cells, soil, step, shift) > 0 or pair_surplus(cells, soil, step, below) < 0)

  surplus_falls(cells, soil, below, shift)
  surplus_falls(cells, soil, shift, above)
  prove every other: i128 {
    if other > above { surplus(cells, soil, other) < surplus(cells, soil, above) }
  } by {
    // Further up, as further down, a shift only goes on the way that its neighbour went.
    if other > above { surplus_falls(cells, soil, above, other) }
  }

  prove every other: i128 {
    if other < below { surplus(cells, soil, other) > surplus(cells, soil, below) }
  } by {
    if other < below { surplus_falls(cells, soil, other, below) }
  }
}

// The depths can be added up before they're weighed.
proof fn surplus_by_depths(cells: [Cell], soil: Soil, shift: Int) {
  claim surplus(cells, soil, shift)
    == cut_depth(cells, shift) * soil.bank - fill_depth(cells, shift) * soil.compacted

  if cells.size > 0 { surplus_by_depths(cells[..cells.size - 1], soil, shift) }
}

// Two products compare as their quotients by `x * y` do, and then as their remainders do.
proof fn compare_products(a: Int, x: Int, b: Int, y: Int) {
  require a >= 0 and b >= 0 and x >= 1 and y >= 1
  claim (a * x > b * y) == (a / y > b / x or (a / y == b / x and a % y * x > b % x * y))
}
