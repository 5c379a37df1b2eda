import graph
import random
import ./grid { Grid, Metres }
import ./plan { Plan }
import ./soil { Soil }

// The cut is in millimetres, on 1 m cells of a soil that doesn't shrink. Fill is negative.
fn site_of(cuts: [List<Int>]) -> Site {
  existing = Grid.of_rows(cuts.map(row => row.map(mm => some(Metres.units(mm)))))
  proposed = Grid.of_rows(cuts.map(row => row.map(_ => some(Metres(0)))))
  Site.new(existing, proposed, 1, Soil { bank: 1000, loose: 1000, compacted: 1000 })
}

fn moves_for(cuts: [List<Int>]) -> List<Text> {
  Plan.new(site_of(cuts)).moves.map(move => "{move.from} to {move.to}").sorted()
}

test "each cut goes to the fill beside it, and not to the next in its row" {
  expect moves_for([[1, 0, 0, -1], [-1, 0, 0, 1]]) == ["cell(0) to cell(4)", "cell(7) to cell(3)"]
}

test "the nearest pair isn't taken if that makes another haul much longer" {
  expect moves_for([[1, 0, -1, 1, 0, -1]]) == ["cell(0) to cell(2)", "cell(3) to cell(5)"]
}

test "the furthest cut is exported, and the furthest fill takes the import" {
  expect moves_for([[1, 0, 1, -1]]) == ["cell(0) to off_site", "cell(2) to cell(3)"]
  expect moves_for([[-1, 0, -1, 1]]) == ["cell(3) to cell(2)", "off_site to cell(0)"]
}

// The least average haul, by the graph library, with a straight edge from every cut to every fill.
fn least_average_haul(cuts: [List<Int>]) -> F64? {
  columns = cuts[0].size
  cells = cuts.flat_map(row => row)
  (source, sink) = (cells.size, cells.size + 1)
  var edges = List<(Int, Int)>(), capacities = List<u32>(), micrometres = List<u32>()
  for from, cut in cells {
    edges.push(if cut > 0 { (source, from) } else { (from, sink) })
    capacities.push(u32(cut.abs()))
    micrometres.push(0)
    for to, other in cells {
      if cut <= 0 or other >= 0 { continue }
      distance = F64(from / columns - to / columns).hypot(F64(from % columns - to % columns))
      edges.push((from, to))
      capacities.push(u32(cut))
      micrometres.push(u32((distance * 1e6).round().to_int() else panic("the grid is small")))
    }
  }

  network = graph.Network.from_edges(cells.size + 2, edges) else panic("the edges join its nodes")
  best = network.min_cost_flow(source, sink, capacities, micrometres, Int.max_value())
  if best.total == 0 { none } else { F64(best.cost(micrometres)) / 1e6 / F64(best.total) }
}

// `Plan.new` pairs off whatever the routes leave, however far apart it is, and so would hide this.
fn expect_no_haul_left(site: Site) {
  var cut = copy site.cut, fill = copy site.fill
  for route in short_routes(site) {
    mass = min(cut[route.from], fill[route.to])
    expect mass > 0
    cut[route.from] -= mass
    fill[route.to] -= mass
  }

  expect cut.sum() == 0 or fill.sum() == 0
}

fn expect_short_hauls(cuts: [List<Int>]) {
  site = site_of(cuts)
  expect_no_haul_left(site)
  average = Plan.new(site).average_haul()
  least = least_average_haul(cuts)
  expect (average is none) == (least is none)
  if (average, least) is (some(found), some(best)) { expect best - 1e-5 <= found <= best * 1.03 }
}

test "every small site's hauls are within 3% of the shortest" {
  for pattern in 0..3.pow(6) {
    expect_short_hauls(
      List.filled_by(
        2,
        row => List.filled_by(3, column => pattern / 3.pow(row * 3 + column) % 3 - 1),
      )
    )
  }
}

type Side = Int where 1 <= it <= 11

// A shallow site has many ties, a sparse one has long hauls, and a tilted one has both.
test "a random site's hauls are within 3% of the shortest" (
  rows: Side,
  columns: Side,
  seed: u32,
  is_shallow: Bool,
  is_sparse: Bool,
  is_tilted: Bool,
) {
  var rng = random.new(seed)
  depth = if is_shallow { 1 } else { 1000 }
  expect_short_hauls(List.filled_by(rows, _ => List.filled_by(columns, column => {
    if is_sparse and rng.chance(0.8) { return 0 }
    tilt = if is_tilted { (2 * column - columns + 1).sign() * depth } else { 0 }
    rng.between(-depth, depth) + tilt
  })))
}

type Patches = Int where 1 <= it <= 60

// The exact solver can cope with these, since few of their cells have any cut or fill.
test "on a wide or a narrow site with scattered work, hauls are within 3% of the shortest" (
  patches: Patches,
  seed: u32,
) {
  var rng = random.new(seed)
  shapes = [(1, 1500), (1500, 1), (2, 700), (500, 3), (13, 130), (41, 39)]
  (most_rows, most_columns) = shapes[rng.below(shapes.size)]
  rows = rng.between(most_rows.ceil_div(2), most_rows)
  columns = rng.between(most_columns.ceil_div(2), most_columns)
  var cuts = List.filled(rows, List.filled(columns, 0))
  for _ in 0..2 * patches {
    cuts[rng.below(rows)][rng.below(columns)] = rng.between(-1000, 1000)
  }

  expect_short_hauls(cuts)
}

// With 121 cells, the deepest of these come to just under the limit on mass.
test "cuts from a millimetre to the limit on mass are all paired off" (
  rows: Side,
  columns: Side,
  seed: u32,
) {
  var rng = random.new(seed)
  expect_no_haul_left(site_of(List.filled_by(rows, _ => List.filled_by(columns, _ => {
    rng.between(-7, 7) * 10.pow(rng.between(0, 13))
  }))))
}

test "a surplus at the limit on mass doesn't hide the hauls of a millimetre" {
  peak = 9_000_000_000_000_000 - 2
  expect moves_for([[1, 0, -1, 1, 0, -1, 0, 0, 0, 0, peak]])
    == ["cell(0) to cell(2)", "cell(10) to off_site", "cell(3) to cell(5)"]
}
