import random

type Side = Int where 1 <= it <= 24

// The search only stops early on sites that take many passes, so this tries the bound at every one.
test "the lower bound is never above the least cost, and meets it in the end" (
  rows: Side,
  columns: Side,
  seed: u32,
) {
  var rng = random.new(seed)
  var excess = List.filled_by(rows * columns, _ => i128(rng.between(-1000, 1000)))
  if excess.sum() < 0 { excess = excess.map(mass => -mass) }

  shape = Shape { rows, columns }
  var tree = FlowTree.new(shape, first_parents(shape, excess), excess), bounds = List<F64>()
  loop {
    bounds.push(tree.lower_bound(excess))
    if not tree.improve() { break }
  }

  least = tree.cost()
  expect bounds.all(bound => bound <= least) and bounds.last() == least
  expect FlowTree.cheap(shape, excess).cost() <= least * 1.002
}
