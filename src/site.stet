// Compares two grids, and works out how much soil each cell gives or takes.
import ./grid { Grid, Metres, Position, Shape }
import ./soil { Density, Micrograms, Soil, max_micrograms }

pub type CellSize = Metres where it > 0, "must be more than 0"

// What to do with a cell that lacks an elevation in either grid. One that's skipped is left as it
// is, though trucks may cross it.
pub type Missing = refuse | skip

pub type Surface = existing | proposed

// Made by `Site.new`. The lists have an item for each cell.
pub type Site {
  pub readonly shape: Shape,
  pub readonly cell_size: CellSize,
  pub readonly soil: Soil,
  pub readonly cut: List<Micrograms>,
  pub readonly fill: List<Micrograms>,
  pub readonly skipped_cells: Size,
}
  claim @cut.size == @shape.rows * @shape.columns and @fill.size == @cut.size
  claim every cell in 0..@cut.size { @cut[cell] == 0 or @fill[cell] == 0 }
  claim @cut.sum() <= max_micrograms and @fill.sum() <= max_micrograms

  // Some cell's elevations are known, so no plan or verdict rests on no data at all.
  claim @skipped_cells < @cut.size

  // A plan needs a Site, so there's none for soil that's heavier in the truck than in the ground.
  claim @soil.loose <= @soil.bank and @soil.loose <= @soil.compacted

pub type SiteError =
  | loose_too_heavy
  | different_shapes(existing: Shape, proposed: Shape)
  | missing_elevation(Surface, Position)
  | every_cell_missing
  | too_much_soil

pub SiteError is Shown {
  fn text(self) -> Text {
    match self {
      :loose_too_heavy => "the loose density is greater than the bank or the compacted density"
      :different_shapes(existing, proposed) =>
        "the existing grid has {existing}, but the proposed grid has {proposed}"
      :missing_elevation(surface, position) => "the {surface} grid has no elevation at {position}"
      :every_cell_missing => "every cell has a missing elevation"
      :too_much_soil => "the cut or the fill is over 9 trillion tonnes, which is too much to count"
    }
  }
}

// The micrograms of soil that would lie between two elevations of a cell, if `top` is the higher.
spec fn layer(top: Metres?, bottom: Metres?, cell_size: Metres, density: Int) -> Int {
  if top is some(high) and bottom is some(low) and high > low {
    (high.units - low.units) * (cell_size.units * cell_size.units) * density
  } else {
    0
  }
}

// The same, over all the cells.
spec fn layers(tops: [Metres?], bottoms: [Metres?], cell_size: Metres, density: Int) -> Int {
  require tops.size == bottoms.size

  range_list(0, tops.size).sum(cell => layer(tops[cell], bottoms[cell], cell_size, density))
}

spec fn is_gap(grid: Grid, position: Position) -> Bool {
  position.row <= grid.shape.rows
    and position.column <= grid.shape.columns
    and grid.elevations[grid.shape.cell_at(position)] is none
}

// The number of cells that lack an elevation in either grid.
spec fn gap_count(before: [Metres?], after: [Metres?]) -> Int {
  require before.size == after.size

  range_list(0, before.size).count(cell => before[cell] is none or after[cell] is none)
}

// Each cell is a square, `cell_size` wide, whose ground is level at the grid's elevation.
pub fn Site.new(
  existing: Grid,
  proposed: Grid,
  cell_size: CellSize,
  soil: Soil,
  missing: Missing = :refuse,
) -> Site fails SiteError {
  spec before = existing.elevations
  spec after = proposed.elevations

  // A site is refused for these five reasons, and for no other.
  claim fails
    == (soil.loose > min(soil.bank, soil.compacted)
      or existing.shape != proposed.shape
      or (missing is :refuse and (before.has(none) or after.has(none)))
      or gap_count(before, after) == before.size
      or layers(before, after, cell_size, soil.bank) > max_micrograms
      or layers(after, before, cell_size, soil.compacted) > max_micrograms)
  claim never panics
  claim terminates

  // The reason that's given is true.
  claim if fails :loose_too_heavy { soil.loose > min(soil.bank, soil.compacted) }

  claim if fails :different_shapes(first, second) {
    first == existing.shape and second == proposed.shape and first != second
  }

  claim if fails :missing_elevation(surface, position) {
    missing is :refuse and is_gap(if surface is :existing { existing } else { proposed }, position)
  }

  claim if fails :every_cell_missing {
    existing.shape == proposed.shape and gap_count(before, after) == before.size
  }

  claim if fails :too_much_soil {
    existing.shape == proposed.shape
      and (layers(before, after, cell_size, soil.bank) > max_micrograms
        or layers(after, before, cell_size, soil.compacted) > max_micrograms)
  }

  claim if succeeds {
    result.shape == existing.shape and result.shape == proposed.shape
  }

  claim if succeeds { result.cell_size == cell_size and result.soil == soil }

  // Digging its cut at bank density, or placing its fill at compacted density, takes a cell from
  // the one elevation to the other.
  claim if succeeds {
    every cell in 0..result.cut.size {
      result.cut[cell] == layer(before[cell], after[cell], cell_size, soil.bank)
        and result.fill[cell] == layer(after[cell], before[cell], cell_size, soil.compacted)
    }
  }

  // No cell is left out unless the caller asks.
  claim if succeeds and missing is :refuse {
    every cell in 0..before.size { before[cell] is not none and after[cell] is not none }
  }

  // Those that are left out are counted, once each.
  claim if succeeds { result.skipped_cells == gap_count(before, after) }

  skipped_cells = check_site(existing, proposed, soil, missing)
  Site {
    shape: existing.shape,
    cell_size,
    soil,
    cut: weigh_layers(existing.elevations, proposed.elevations, cell_size, soil.bank),
    fill: weigh_layers(proposed.elevations, existing.elevations, cell_size, soil.compacted),
    skipped_cells,
  }
}

// Refuses all that `Site.new` does, but for too much soil. Returns the number of skipped cells.
internal fn check_site(existing: Grid, proposed: Grid, soil: Soil, missing: Missing) -> Size
    fails SiteError {
  if soil.loose > soil.bank or soil.loose > soil.compacted { fail :loose_too_heavy }

  shape = existing.shape
  if shape != proposed.shape { fail :different_shapes(shape, proposed.shape) }
  if missing is :refuse {
    refuse_gaps(existing, :existing)
    refuse_gaps(proposed, :proposed)
  }

  var skipped_cells = 0
  for cell, elevation in existing.elevations {
    if elevation is none or proposed.elevations[cell] is none { skipped_cells += 1 }
  }

  if skipped_cells == existing.elevations.size { fail :every_cell_missing }
  skipped_cells
}

fn refuse_gaps(grid: Grid, surface: Surface) fails SiteError {
  if grid.elevations.find_where(elevation => elevation is none) is some(cell) {
    fail :missing_elevation(surface, grid.shape.position(cell))
  }
}

fn weigh_layers(
  tops: [Metres?],
  bottoms: [Metres?],
  cell_size: CellSize,
  density: Density,
) -> List<Micrograms> fails SiteError {
  require tops.size == bottoms.size
  claim fails == (layers(tops, bottoms, cell_size, density) > max_micrograms)
  claim if fails { fails :too_much_soil }
  claim if succeeds { result.size == tops.size and result.sum() <= max_micrograms }
  claim if succeeds {
    every cell in 0..tops.size {
      result[cell] == layer(tops[cell], bottoms[cell], cell_size, density)
    }
  }

  // No layer weighs less than nothing, so once the total is too great, it stays so.
  spec weights =
    range_list(0, tops.size).map(cell => layer(tops[cell], bottoms[cell], cell_size, density))
  prove weights.sum() == layers(tops, bottoms, cell_size, density)
  prove every weight in weights { weight >= 0 }

  var masses = List<Micrograms>(), total: Micrograms = 0
  for cell, top in tops {
    invariant total == weights[..cell].sum()

    prove weights.sum() == weights[..cell].sum() + weights[cell] + weights[cell + 1..].sum()
    mass = weigh_layer(top, bottoms[cell], cell_size, density) else fail :too_much_soil
    total = Micrograms.of(total + mass) else fail :too_much_soil
    masses.push(mass)
  }

  masses
}

// Returns none if the mass is too great.
fn weigh_layer(
  top: Metres?,
  bottom: Metres?,
  cell_size: CellSize,
  density: Density,
) -> Micrograms? {
  claim (result is none) == (layer(top, bottom, cell_size, density) > max_micrograms)
  claim if result is some(mass) { mass == layer(top, bottom, cell_size, density) }

  (some(high), some(low)) = (top, bottom) else return 0
  if high <= low { return 0 }
  depth = i128(high.units) - low.units
  area = i128(cell_size.units) * cell_size.units
  volume = try depth.checked_mul(area)
  Micrograms.of(try volume.checked_mul(density))
}
