test "a caller plans a site from elevations that it already holds" {
  existing = Grid.of_rows([[11, 9, none]])
  proposed = Grid.of_rows([[10, 10, 10]])
  clay = Soil { bank: 1800, loose: 1440, compacted: 2000 }
  yard = Site.new(existing, proposed, cell_size: 10, soil: clay, missing: :skip)
  grading = Plan.new(yard)

  expect grading.balance() == :shortage and grading.imported.loose == 13.889
  expect grading.moves.map(move => move.distance(yard)) == [10.0, none]
  expect grading.moves[0].to is :cell(cell)
    and yard.shape.position(cell) == Position { row: 1, column: 2 }
}
