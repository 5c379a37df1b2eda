// Plans the moves that take a site to its proposed elevations.
import ./ledger { Ledger, Move, brought_to, is_distance_on, is_sound, taken_from }
import ./routes { short_routes }
import ./site { Site }
import ./soil { Mass, Quantity }

// Made by `Plan.new`, so all of its moves belong to one site.
pub type Plan {
  pub readonly moves: List<Move>,
  pub readonly dug: Quantity,
  pub readonly imported: Quantity,
  pub readonly placed: Quantity,
  pub readonly exported: Quantity,
}

pub type Balance = shortage | balanced | surplus

pub fn Plan.new(site: Site) -> Plan {
  spec cut = site.cut.sum()
  spec fill = site.fill.sum()

  // The moves take exactly its cut from each cell, and bring it exactly its fill.
  claim every cell in 0..site.cut.size {
    taken_from(result.moves, :cell(cell)) == site.cut[cell]
      and brought_to(result.moves, :cell(cell)) == site.fill[cell]
  }

  claim every move in result.moves { is_sound(move, site.cut.size, site.soil) }

  // Every distance is measured on the site that was planned.
  claim every move in result.moves { is_distance_on(site, move.from, move.to, move.distance) }

  // The totals are those of the moves.
  claim result.dug.mass.micrograms == cut and result.placed.mass.micrograms == fill
  claim result.imported.mass.micrograms == taken_from(result.moves, :off_site)
  claim result.exported.mass.micrograms == brought_to(result.moves, :off_site)
  claim site.soil.agrees_with(result.dug) and site.soil.agrees_with(result.imported)
  claim site.soil.agrees_with(result.placed) and site.soil.agrees_with(result.exported)

  // Mass balances, and nobody pays to bring soil in while hauling soil away.
  claim result.dug.mass.micrograms + result.imported.mass.micrograms
    == result.placed.mass.micrograms + result.exported.mass.micrograms
  claim result.imported.mass.micrograms == 0 or result.exported.mass.micrograms == 0

  // Shortage or surplus is decided by mass.
  claim (result.balance() is :shortage) == (cut < fill)
  claim (result.balance() is :surplus) == (cut > fill)

  dug = site.cut.sum()
  placed = site.fill.sum()
  shortage = max(placed - dug, 0)
  surplus = max(dug - placed, 0)

  var books = Ledger.new(site, site.cut + [shortage], site.fill + [surplus])
  for route in short_routes(site) { books.haul(route.from, route.to) }

  // This makes the imports or exports. It would finish the job after any routes at all, so the
  // claims don't depend on the search.
  books.haul_the_rest()

  Plan {
    moves: books.moves,
    dug: site.soil.measure(Mass { micrograms: dug }),
    imported: site.soil.measure(Mass { micrograms: shortage }),
    placed: site.soil.measure(Mass { micrograms: placed }),
    exported: site.soil.measure(Mass { micrograms: surplus }),
  }
}

pub fn Plan.balance(self) -> Balance {
  if @imported.mass.micrograms > 0 {
    :shortage
  } else if @exported.mass.micrograms > 0 {
    :surplus
  } else {
    :balanced
  }
}

// The mass that goes from one cell to another, which leaves out imports and exports.
spec fn hauled(moves: [Move]) -> Int {
  moves.sum(move => if move.from is :cell(_) and move.to is :cell(_) {
    move.quantity.mass.micrograms
  } else {
    0
  })
}

// Each haul's mass times its distance, added up.
spec fn haulage(moves: [Move]) -> F64 {
  last = moves.last() else return 0.0
  earlier = haulage(moves[..moves.size - 1])
  match last.distance {
    some(metres) => earlier + F64(last.quantity.mass.micrograms) * metres
    none => earlier
  }
}

// In metres, weighted by mass. It's none if nothing is hauled within the site.
pub fn Plan.average_haul(self) -> F64? {
  claim (result is none) == (hauled(@moves) == 0)
  claim if result is some(average) { identical(average, haulage(@moves) / F64(hauled(@moves))) }

  var mass: i128 = 0, mass_by_distance = 0.0
  for at, move in @moves {
    invariant identical(mass_by_distance, haulage(@moves[..at]))

    distance = move.distance else continue
    mass += move.quantity.mass.micrograms
    mass_by_distance += F64(move.quantity.mass.micrograms) * distance
  }

  if mass > 0 { mass_by_distance / F64(mass) } else { none }
}
