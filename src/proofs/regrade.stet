// The lemma that ties the surplus which a shift is chosen by to the site that regrade.stet returns.
part of regrade

// If each cell's surplus is its cut less its fill, then so is the site's.
proof fn surplus_by_cells(
  cells: [Cell],
  soil: Soil,
  shift: Int,
  cut: [Micrograms],
  fill: [Micrograms],
  area: Int,
) {
  require cut.size == cells.size and fill.size == cells.size
  require every at in 0..cells.size { cut[at] - fill[at] == cells[at].surplus(soil, shift) * area }
  claim cut.sum() - fill.sum() == surplus(cells, soil, shift) * area

  last = cells.size - 1
  if last >= 0 {
    surplus_by_cells(cells[..last], soil, shift, cut[..last], fill[..last], area)
  }
}
