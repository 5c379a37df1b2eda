// Chooses which cells send soil to which, so that hauls are short.
import ./flow { FlowTree }
import ./pairing { Route, routes_along }
import ./site { Site }

// If each route in turn carries all that it can, just the shortage or the surplus is left.
internal fn short_routes(site: Site) -> List<Route> {
  // A shortage is a surplus with cut and fill swapped, and a haul is as long in either direction.
  sign = if site.cut.sum() >= site.fill.sum() { 1 } else { -1 }
  excess = List<i128>.filled_by(site.cut.size, cell => (site.cut[cell] - site.fill[cell]) * sign)
  routes = routes_along(FlowTree.cheap(site.shape, excess).parent, excess)
  if sign == 1 {
    routes
  } else {
    routes.map(route => Route { ..route, from: route.to, to: route.from })
  }
}
