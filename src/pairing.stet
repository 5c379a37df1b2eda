// Pairs cut cells with fill cells, along a tree that's given as each cell's parent. Its root is the
// node after the last cell.

// From a cut cell to a fill cell.
internal data Route { from: Size, to: Size, mass: i128 }

// Pairs cells within each branch, and passes what's left of them up to its parent. So each edge is
// crossed by just the tree's flow, and a straight haul is never longer than its way through the
// tree.
internal fn routes_along(parent: [Size], excess: [i128]) -> List<Route> {
  var left = copy excess, routes = List<Route>()

  // For each branch, its cells that are yet to be paired. They're either all cut or all fill.
  var waiting =
    List.filled_by(parent.size, cell => if excess[cell] == 0 { List<Size>() } else { [cell] })
  for cell in leaves_first(parent) {
    var arriving = replace(edit waiting[cell], [])
    edit here = waiting.get(parent[cell]) else continue  // What reaches the root leaves the site.
    while arriving.last() is some(a)
        and here.last() is some(b)
        and left[a].sign() != left[b].sign() {
      (from, to) = if left[a] > 0 { (a, b) } else { (b, a) }
      mass = min(left[from], -left[to])
      routes.push(Route { from, to, mass })
      left[from] -= mass
      left[to] += mass
      if left[a] == 0 { _ = arriving.pop() }
      if left[b] == 0 { _ = here.pop() }
    }

    // Copying the shorter list keeps a long branch from taking quadratic time.
    if arriving.size > here.size { swap(edit arriving, edit here) }
    here.append(arriving)
  }

  routes
}

// Lists the cells so that each comes before its parent.
internal fn leaves_first(parent: [Size]) -> List<Size> {
  var children_left = List.filled(parent.size + 1, 0), order = List<Size>()
  for node in parent { children_left[node] += 1 }
  for start in 0..parent.size {
    var cell = start
    while cell <= start and children_left[cell] == 0 {
      order.push(cell)
      cell = parent[cell]
      children_left[cell] -= 1
    }
  }

  order
}
