// Finds a cheap way for soil to flow from cut to fill, by the network simplex method.
//
// The flow runs along a tree. Its nodes are the cells, and its root is everywhere off the site.
// Whatever a branch has over goes up to its parent, and whatever it lacks comes down, so any tree
// is a plan. Swapping one edge at a time for a better one makes it a cheap plan.
//
// - A cell's *excess* is its cut less its fill.
// - A flow's *cost* is mass times length, added up. A trip off the site is free.
// - A *hop* is a move of a chess king or knight. The search looks for better edges among those.
// - The search also gives each cell a cost: what it takes to send a little more soil to the root. A
//   *shortcut* is a hop, or a trip off the site, that's shorter than the drop in cost along it.
// - A *pass* tries a shortcut from each cell that has one.
// - A *check*, between passes, asks whether the hauls are short enough to stop.
//
// Why the hauls are within 3% of the least possible, on a site of any size:
//
// 1. The best flow made of hops costs at most 2.75% more than the best straight hauls. Every
//    direction is within about 13.28° of a hop's, so each of those hauls could follow a path of
//    hops that's at most 1 / cos(13.28°) times as long.
// 2. Any costs for the cells that leave no shortcut give a lower bound on every flow made of hops.
//    All soil goes at least as far as the drop in cost between its ends. Whichever way it flows,
//    those drops add up to the sum of each cell's excess times its cost, so that sum is the bound.
// 3. The straight hauls that a tree stands for cost no more than its flow. `routes_along` pairs the
//    cells so that each edge is crossed by just that flow, and a straight line is never longer than
//    the way through the tree.
// 4. The search stops in one of two ways. Either a check finds that those hauls are within 0.2% of
//    a lower bound, or a pass finds no shortcut. In the second case, the tree's own costs give a
//    bound by 2. It's just what the tree's flow costs, so by 3 the hauls are no more than that.
//
// Either way, the hauls are at most 1.002 × 1.0275 times the least possible, which is under 1.03.
// flow.tests tries 1, 2 and 4, and routes.tests compares the hauls with an exact solver's.
import random
import ./grid { Shape }
import ./pairing { leaves_first, routes_along }

internal type FlowTree {
  shape: Shape,
  // The root is the node after the last cell, and has no entry in these three lists.
  pub readonly parent: List<Size>,
  // What goes from a cell to its parent, or if it's negative, the other way. Nothing comes down
  // from the root.
  flow: List<i128>,
  length: List<Int>,
  // How many nodes `meeting_point` may visit in this pass.
  reach: Int = 64,
  // Orders each pass. The seed is fixed, so that a site always gets the same plan.
  rng: random.Rng,
  // Scratch space for `meeting_point`.
  last_visit: List<Int>,
  visit: Int = 0,
}

// Lengths are whole numbers of this fraction of a cell's width, so that rounding can't make the
// search go around in circles.
const length_scale = 65536.0

fn length_of(down: Int, across: Int) -> Int {
  (F64(down * down + across * across).sqrt() * length_scale).ceil().to_int()
    else panic("a grid that fits in memory isn't that wide")
}

fn length_between(shape: Shape, first: Size, second: Size) -> Int {
  (from, to) = (shape.position(first), shape.position(second))
  length_of(to.row - from.row, to.column - from.column)
}

data Hop { down: Int, across: Int, length: Int }

// The 16 moves of a chess king and knight.
const hops: List<Hop> = list_hops()

// Those that lead to an earlier cell, and those that lead to a later one.
const backward_hops: List<Hop> = hops.filter(hop => (hop.down, hop.across) < (0, 0))
const forward_hops: List<Hop> = hops.filter(hop => (hop.down, hop.across) > (0, 0))

fn list_hops() -> List<Hop> {
  var found = List<Hop>()
  for down in -2..=2 {
    for across in -2..=2 {
      if down.gcd(across) == 1 {
        found.push(Hop { down, across, length: length_of(down, across) })
      }
    }
  }

  found
}

// How far above the lower bound a check lets the hauls be. On a large site, nearly all of the
// passes would go on that last 0.2%.
const near_enough = 1.002

// A check takes about as long as two passes.
const passes_per_check = 8

// A grid this large gets a check before its first pass, since a coarser grid's answer is often near
// enough already. A smaller one gets some passes anyway, which leave a finer one a better start.
const cells_to_check_first = 500_000

// Whatever `excess` adds up to leaves the site.
internal fn FlowTree.cheap(shape: Shape, excess: [i128]) -> FlowTree {
  require excess.size == shape.rows * shape.columns and excess.sum() >= 0

  var tree = FlowTree.new(shape, first_parents(shape, excess), excess)
  var passes = 0, bound = 0.0
  loop {
    if passes % passes_per_check == 0 and (passes > 0 or excess.size >= cells_to_check_first) {
      bound = max(bound, tree.lower_bound(excess))
      if tree.haul_cost(excess) <= bound * near_enough { break }
    }

    if not tree.improve() { break }
    passes += 1
  }

  tree
}

// Solves a coarser grid, whose cells are blocks of 2 by 2, and joins the blocks' top left corners
// in the same way. That settles where soil goes over long distances, which is slow to find cell by
// cell.
fn first_parents(shape: Shape, excess: [i128]) -> List<Size> {
  root = excess.size
  if root == 1 { return [root] }

  coarse = Shape { rows: shape.rows.ceil_div(2), columns: shape.columns.ceil_div(2) }
  blocks = List<Size>.filled_by(
    root,
    cell => cell / shape.columns / 2 * coarse.columns + cell % shape.columns / 2,
  )
  var block_excess = List.filled(coarse.rows * coarse.columns, i128(0))
  for cell, block in blocks { block_excess[block] += excess[cell] }
  block_parents = FlowTree.cheap(coarse, block_excess).parent

  var corners = List<Size>.filled_by(
    block_excess.size,
    block => 2 * (block / coarse.columns * shape.columns + block % coarse.columns),
  )
  corners.push(root)
  List.filled_by(root, cell => {
    block = blocks[cell]
    if cell == corners[block] { corners[block_parents[block]] } else { corners[block] }
  })
}

fn FlowTree.new(shape: Shape, take parent: List<Size>, excess: [i128]) -> FlowTree {
  root = parent.size
  length = List.filled_by(root, cell => {
    if parent[cell] == root { 0 } else { length_between(shape, cell, parent[cell]) }
  })

  var flow = copy excess
  for cell in leaves_first(parent) {
    if parent[cell] != root { flow[parent[cell]] += flow[cell] }
  }

  FlowTree { shape, parent, flow, length, rng: random.new(0), last_visit: List.filled(root, 0) }
}

// What it costs to send a little more soil from a cell to its parent. Against the flow, that's a
// saving.
fn FlowTree.cost_up(self, cell: Size) -> Int {
  direction = if @flow[cell] >= 0 { 1 } else { -1 }  // Multiplying is quicker than branching.
  direction * @length[cell]
}

// What it costs to send a little more soil from each node to the root, along the tree.
fn FlowTree.costs_to_root(self) -> List<Int> {
  var costs = List.filled(@parent.size + 1, 0)
  for cell in reverse leaves_first(@parent) { costs[cell] = costs[@parent[cell]] + @cost_up(cell) }

  costs
}

// Tries the most promising shortcut from each cell, and returns whether another pass is needed.
//
// The costs go stale as the tree changes, but they only pick what to try. A pass that finds nothing
// to try has changed nothing, and so has seen the true ones.
//
// On a long site, it's easy to link the rows into one chain, and then walk it for every cell. So
// the cells are taken in shuffled runs, and long walks wait for a later pass, when few are still
// needed.
fn FlowTree.improve(edit self) -> Bool {
  cells = @parent.size
  costs = @costs_to_root()

  // Otherwise row order is quicker, so a run has as many cells as a square piece of the site.
  run_size = max(min(@shape.rows, @shape.columns).pow(2), 64)
  var starts = List.filled_by(cells.ceil_div(run_size), run => run * run_size)
  @rng.shuffle(edit starts)

  var has_shortcut = false
  for start in starts {
    for cell in start..min(start + run_size, cells) {
      shortcut = best_shortcut(@shape, costs, cell)
      if shortcut.cost >= costs[cell] { continue }
      has_shortcut = true
      @try_shortcut(Edge { from: cell, to: shortcut.to, length: shortcut.length })
    }
  }

  if @reach <= cells { @reach *= 2 }
  has_shortcut
}

data Shortcut { to: Size, length: Int, cost: Int }

// The cheapest way to the root that starts with one hop, or that leaves the site at once for free.
inline fn best_shortcut(shape: Shape, costs: [Int], cell: Size, tried: [Hop] = hops) -> Shortcut {
  row = cell / shape.columns
  column = cell % shape.columns
  var best = Shortcut { to: costs.size - 1, length: 0, cost: 0 }
  is_inside = 2 <= row < shape.rows - 2 and 2 <= column < shape.columns - 2
  for hop in tried {
    if is_inside
        or (0 <= row + hop.down < shape.rows and 0 <= column + hop.across < shape.columns) {
      to = cell + hop.down * shape.columns + hop.across
      cost = hop.length + costs[to]
      if cost < best.cost { best = Shortcut { to, length: hop.length, cost } }
    }
  }

  best
}

// Mass times length, over the straight hauls that the tree stands for. Its own edges cost more, as
// they may gather a slope's soil into a few streams, and those detours take many passes to undo.
fn FlowTree.haul_cost(self, excess: [i128]) -> F64 {
  var total = 0.0
  for route in routes_along(@parent, excess) {
    total += F64(route.mass) * F64(length_between(@shape, route.from, route.to))
  }

  total
}

// No flow made of hops costs less than this.
fn FlowTree.lower_bound(self, excess: [i128]) -> F64 {
  var costs = @costs_to_root()
  remove_shortcuts(@shape, edit costs)
  lower_all_but_cut(@shape, edit costs, excess)

  var total = 0.0
  for cell, mass in excess { total += F64(mass) * F64(costs[cell]) }
  total
}

// Takes costs that leave no shortcut, and lowers those of the cells that aren't cut as far as they
// can go without making one, or to the lowest of all. Fill has a negative excess, so that makes the
// bound tighter.
fn lower_all_but_cut(shape: Shape, edit costs: [Int], excess: [i128]) {
  lowest = costs.min() else panic("the root has a cost")

  // Those cells start at the lowest, and have to rise until no hop from the cut is a shortcut.
  // `remove_shortcuts` only lowers, so it's given `lowest - cost`, which falls as the cost rises.
  var mirrored = List.filled(costs.size, 0)
  for cell, mass in excess {
    if mass > 0 { mirrored[cell] = lowest - costs[cell] }
  }

  remove_shortcuts(shape, edit mirrored)

  // A hop is as long in either direction, so the costs have a shortcut along one just if their
  // mirror has it going back. And no cost ends above where it began, so no trip off the site has
  // become a shortcut.
  for cell in 0..excess.size { costs[cell] = lowest - mirrored[cell] }
}

// Lowers costs until no shortcut is left. Two sweeps are enough, since a shortest path can take all
// of its forward hops first.
fn remove_shortcuts(shape: Shape, edit costs: [Int]) {
  cells = costs.size - 1
  for cell in 0..cells {
    costs[cell] = min(costs[cell], best_shortcut(shape, costs, cell, backward_hops).cost)
  }

  for cell in reverse 0..cells {
    costs[cell] = min(costs[cell], best_shortcut(shape, costs, cell, forward_hops).cost)
  }
}

// The nearest node that's at or above both of these. They take turns to climb, so that a near one
// is found quickly. It's none if it's out of reach.
fn FlowTree.meeting_point(edit self, first: Size, second: Size) -> Size? {
  root = @parent.size
  @visit += 1
  var climber = first, other = second, climbed = 0
  while climber != root or other != root {
    if climber != root {
      if @last_visit[climber] == @visit { return climber }
      if climbed == @reach { return none }
      climbed += 1
      @last_visit[climber] = @visit
      climber = @parent[climber]
    }

    swap(edit climber, edit other)
  }

  root
}

data Edge { from: Size, to: Size, length: Int }

// Sends soil along a new edge for as long as that's cheaper than the way through the tree.
fn FlowTree.try_shortcut(edit self, edge: Edge) {
  root = @parent.size
  top = @meeting_point(edge.from, edge.to) else return
  var emptied = @divert(edge, top) else return

  // It may pay to go on, and send soil the other way along the edge that was emptied. Leaving that
  // to the next pass would take a pass for each edge of a long haul.
  while emptied.from != root and @divert(emptied, top) is some(next) { emptied = next }
}

// If a new edge is shorter than the way through the tree, which goes by `top`, diverts all that it
// can along that edge. Drops an edge that this leaves empty, and returns it, turned around.
fn FlowTree.divert(edit self, edge: Edge, top: Size) -> Edge? {
  Edge { from, to, length } = edge

  // Late in the search, nearly every edge fails this, so it gets a quick walk of its own.
  if @cost_up_to(from, top) - @cost_up_to(to, top) <= length { return none }

  // Among edges that empty together, the one that's dropped is the last on the way from `top` down
  // to `from`, over to `to` and back up. That's Cunningham's rule, which makes the search end.
  var amount = i128.max_value(), dropped = top, is_above_from = true
  var cell = from
  while cell != top {
    if 0 <= @flow[cell] < amount { (amount, dropped) = (@flow[cell], cell) }
    cell = @parent[cell]
  }

  cell = to
  while cell != top {
    if 0 < -@flow[cell] <= amount {
      (amount, dropped, is_above_from) = (-@flow[cell], cell, false)
    }

    cell = @parent[cell]
  }

  @add_flow(from, top, -amount)
  @add_flow(to, top, amount)
  upward = Edge { from: dropped, to: @parent[dropped], length: @length[dropped] }
  if is_above_from {
    @rehang(from, to, amount, length, dropped)
    Edge { ..upward, from: upward.to, to: upward.from }
  } else {
    @rehang(to, from, -amount, length, dropped)
    upward
  }
}

// What it costs to send a little more soil from `start` up to `top`.
fn FlowTree.cost_up_to(self, start: Size, top: Size) -> Int {
  var cost = 0, cell = start
  while cell != top {
    cost += @cost_up(cell)
    cell = @parent[cell]
  }

  cost
}

fn FlowTree.add_flow(edit self, start: Size, top: Size, amount: i128) {
  var cell = start
  while cell != top {
    @flow[cell] += amount
    cell = @parent[cell]
  }
}

// Hangs `start` from a new parent, and turns over the edges from there up to `dropped`, which loses
// its old one.
fn FlowTree.rehang(edit self, start: Size, parent: Size, flow: i128, length: Int, dropped: Size) {
  var cell = start, new_parent = parent, new_flow = flow, new_length = length
  loop {
    old_parent = replace(edit @parent[cell], new_parent)
    new_flow = -replace(edit @flow[cell], new_flow)
    new_length = replace(edit @length[cell], new_length)
    if cell == dropped { return }
    (cell, new_parent) = (old_parent, cell)
  }
}
