// Records moves, and keeps count of the soil that each place has yet to give or take.
import ./site { Site }
import ./soil { Mass, Micrograms, Quantity, Soil }

// `Shape.position` gives a cell's row and column.
pub type Place = cell(Size) | off_site

// Made by `Plan.new`. The distance is the straight line between the two cells' centres, in metres,
// on the site that was planned. An import or an export has none.
pub type Move {
  pub readonly from: Place,
  pub readonly to: Place,
  pub readonly quantity: Quantity,
  pub readonly distance: F64?,
}
  claim (@distance is none) == (@from is :off_site or @to is :off_site)

pub Move is Shown {
  fn text(self) -> Text { "Move \{ from: {@from}, to: {@to}, quantity: {@quantity} }" }
}

// Whether that's the straight line between two cells' centres, in metres, or none for a trip on or
// off the site. The squares agree to about 12 digits.
pub spec fn is_distance_on(site: Site, from: Place, to: Place, distance: F64?) -> Bool {
  (:cell(start), :cell(end)) = (from, to) else return distance is none
  metres = distance else return false
  squared = site.shape.position(start).squared_cells_to(site.shape.position(end))
  cells = metres / (F64(site.cell_size.units) / 1000.0)
  metres >= 0.0 and (cells * cells - squared).abs() <= squared * 1e-12 + 1e-20
}

fn distance_on(site: Site, from: Place, to: Place) -> F64? {
  claim is_distance_on(site, from, to, result)

  (:cell(start), :cell(end)) = (from, to) else return none
  width = F64(site.cell_size.units) / 1000.0
  site.shape.position(start).cells_to(site.shape.position(end)) * width
}

pub spec fn taken_from(moves: [Move], place: Place) -> Int {
  moves.sum(move => if move.from == place { move.quantity.mass.micrograms } else { 0 })
}

pub spec fn brought_to(moves: [Move], place: Place) -> Int {
  moves.sum(move => if move.to == place { move.quantity.mass.micrograms } else { 0 })
}

spec fn is_on_grid(place: Place, cell_count: Int) -> Bool {
  match place {
    :cell(cell) => cell < cell_count
    :off_site => true
  }
}

// A move carries some soil, names no cell outside the grid, and has the volumes of its mass.
pub spec fn is_sound(move: Move, cell_count: Int, soil: Soil) -> Bool {
  move.quantity.mass.micrograms > 0
    and is_on_grid(move.from, cell_count)
    and is_on_grid(move.to, cell_count)
    and soil.agrees_with(move.quantity)
}

// Each list has an account for every cell, and then a last one for everywhere off the site.
internal type Ledger {
  pub readonly site: read Site,
  pub readonly supply: List<Micrograms>,
  pub readonly demand: List<Micrograms>,
  pub readonly to_give: List<Micrograms>,
  pub readonly to_take: List<Micrograms>,
  pub readonly moves: List<Move>,
}
  claim @supply.size >= 1 and @demand.size == @supply.size
  claim @to_give.size == @supply.size and @to_take.size == @supply.size
  claim @to_give.sum() == @to_take.sum()
  claim every account in 0..@supply.size {
    taken_from(@moves, place_of(account, @supply.size)) + @to_give[account] == @supply[account]
  }
  claim every account in 0..@supply.size {
    brought_to(@moves, place_of(account, @supply.size)) + @to_take[account] == @demand[account]
  }
  claim every move in @moves { is_sound(move, @supply.size - 1, @site.soil) }
  claim every move in @moves { is_distance_on(@site, move.from, move.to, move.distance) }

internal fn place_of(account: Size, account_count: Size) -> Place {
  if account == account_count - 1 { :off_site } else { :cell(account) }
}

internal fn Ledger.new(site: Site, supply: [Micrograms], demand: [Micrograms]) -> Ledger {
  from site
  proved require supply.size >= 1 and demand.size == supply.size and supply.sum() == demand.sum()

  Ledger { site, supply, demand, to_give: supply, to_take: demand, moves: [] }
}

// Moves as much as the one can give and the other can take, which may be nothing.
internal fn Ledger.haul(edit self, from: Size, to: Size) {
  require from < @supply.size and to < @supply.size

  micrograms = min(@to_give[from], @to_take[to])
  if micrograms == 0 { return }
  @to_give[from] -= micrograms
  @to_take[to] -= micrograms
  (start, end) = (place_of(from, @supply.size), place_of(to, @supply.size))
  @moves.push(Move {
    from: start,
    to: end,
    quantity: @site.soil.measure(Mass { micrograms }),
    distance: distance_on(@site, start, end),
  })
}

// Pairs off whatever is left, in the order of the accounts.
internal fn Ledger.haul_the_rest(edit self) {
  claim every left in @to_give { left == 0 }
  claim every left in @to_take { left == 0 }

  var from = 0, to = 0
  while from < @supply.size and to < @supply.size {
    invariant every account in 0..from { @to_give[account] == 0 }
    invariant every account in 0..to { @to_take[account] == 0 }

    @haul(from, to)
    if @to_give[from] == 0 { from += 1 } else { to += 1 }
  }
}
