import random

type Side = Int where 1 <= it <= 24

// Mass times length, over all the edges.
fn FlowTree.cost(self) -> F64 {
  var total = 0.0
  for cell, flow in @flow { total += F64(flow.abs()) * F64(@length[cell]) }
  total
}

// The search only stops early on sites that take many passes, so this tries the bound at every one.
test "the lower bound is never above the least cost, and meets it in the end" (
  rows: Side,
  columns: Side,
  seed: u32,
) {
  var rng = random.new(seed)
  var excess = List.filled_by(rows * columns, _ => i128(rng.between(-1000, 1000)))
  if excess.sum() < 0 { excess = excess.map(mass => -mass) }

  shape = Shape { rows, columns }
  var tree = FlowTree.new(shape, first_parents(shape, excess), excess), bounds = List<F64>()
  loop {
    bounds.push(tree.lower_bound(excess))
    if not tree.improve() { break }
  }

  least = tree.cost()
  expect bounds.all(bound => bound <= least) and bounds.last() == least
  expect FlowTree.cheap(shape, excess).haul_cost(excess) <= least * 1.002
}

// The lower bound rests on this.
test "two sweeps leave no shortcut, whatever the costs" (rows: Side, columns: Side, seed: u32) {
  var rng = random.new(seed)
  shape = Shape { rows, columns }
  var costs = List.filled(rows * columns + 1, 0)
  for _ in 0..rng.between(1, 20) {
    costs[rng.below(rows * columns)] = rng.between(-1 << 22, 1 << 20)
  }

  remove_shortcuts(shape, edit costs)
  for cell in 0..rows * columns { expect costs[cell] <= best_shortcut(shape, costs, cell).cost }
}

// This is the first point of the argument in flow.stet, and its last sum.
test "in any direction, the detour of the hops and an early stop come to under 3%" {
  side = 81
  shape = Shape { rows: side, columns: side }
  centre = side * side / 2

  // The centre's cost starts so low that every cell's cheapest way leads there.
  head_start = 1 << 40
  var costs = List.filled(side * side + 1, 0)
  costs[centre] = -head_start
  for cell in 0..side * side {
    costs[cell] = min(costs[cell], best_shortcut(shape, costs, cell).cost)
  }

  for cell in reverse 0..side * side {
    costs[cell] = min(costs[cell], best_shortcut(shape, costs, cell).cost)
  }

  for cell in 0..side * side {
    straight = F64(cell / side - side / 2).hypot(F64(cell % side - side / 2))
    by_hops = F64(costs[cell] + head_start) / length_scale
    expect straight <= by_hops and by_hops * near_enough <= straight * 1.03
  }
}
