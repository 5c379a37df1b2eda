// Chooses which cells send soil to which, so that hauls are short.
import ./flow { FlowTree, leaves_first }
import ./site { Site }

// From a cut cell to a fill cell.
internal data Route { from: Size, to: Size, mass: i128 }

// If each route in turn carries all that it can, just the shortage or the surplus is left.
internal fn short_routes(site: Site) -> List<Route> {
  // A shortage is a surplus with cut and fill swapped, and a haul is as long in either direction.
  sign = if site.cut.sum() >= site.fill.sum() { 1 } else { -1 }
  excess = List<i128>.filled_by(site.cut.size, cell => (site.cut[cell] - site.fill[cell]) * sign)
  routes = routes_along(FlowTree.cheap(site.shape, excess).parent, excess)
  if sign == 1 {
    routes
  } else {
    routes.map(route => Route { ..route, from: route.to, to: route.from })
  }
}

// Pairs cells within each branch, and passes what's left of them up to its parent. So each edge is
// crossed by just the tree's flow, and a straight haul is never longer than its way through the
// tree.
internal fn routes_along(parent: [Size], excess: [i128]) -> List<Route> {
  var left = copy excess, routes = List<Route>()

  // For each branch, its cells that are yet to be paired. They're either all cut or all fill.
  var waiting =
    List.filled_by(parent.size, cell => if excess[cell] == 0 { List<Size>() } else { [cell] })
  for cell in leaves_first(parent) {
    var arriving = replace(edit waiting[cell], [])
    edit here = waiting.get(parent[cell]) else continue  // What reaches the root leaves the site.
    while arriving.last() is some(a)
        and here.last() is some(b)
        and left[a].sign() != left[b].sign() {
      (from, to) = if left[a] > 0 { (a, b) } else { (b, a) }
      mass = min(left[from], -left[to])
      routes.push(Route { from, to, mass })
      left[from] -= mass
      left[to] += mass
      if left[a] == 0 { _ = arriving.pop() }
      if left[b] == 0 { _ = here.pop() }
    }

    // Copying the shorter list keeps a long branch from taking quadratic time.
    if arriving.size > here.size { swap(edit arriving, edit here) }
    here.append(arriving)
  }

  routes
}
