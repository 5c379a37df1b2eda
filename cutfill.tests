test "a caller plans a site from elevations that it already holds" {
  existing = Grid.of_rows([[11, 9, none]])
  proposed = Grid.of_rows([[10, 10, 10]])
  clay = Soil { bank: 1800, loose: 1440, compacted: 2000 }
  yard = Site.new(existing, proposed, cell_size: 10, soil: clay, missing: :skip)
  grading = Plan.new(yard)

  expect grading.balance() == :shortage and grading.imported.loose == 13.889
  expect grading.moves.map(move => move.distance) == [10.0, none]
  expect grading.moves[0].to is :cell(cell)
    and yard.shape.position(cell) == Position { row: 1, column: 2 }
}

test "a caller that holds two sites gets the distances of the one that was planned" {
  clay = Soil { bank: 1800, loose: 1440, compacted: 2000 }
  strip = Site.new(Grid.from_csv("11,10,9"), Grid.from_csv("10,10,10"), cell_size: 10, soil: clay)
  square = Site.new(Grid.from_csv("11,9\n10,10"), Grid.from_csv("10,10\n10,10"), 5, clay)
  (long, short) = (Plan.new(strip), Plan.new(square))

  expect long.average_haul() == 20.0 and long.moves[0].distance == 20.0
  expect short.average_haul() == 5.0 and short.moves[0].distance == 5.0
}

test "a caller can print a whole move" {
  clay = Soil { bank: 1800, loose: 1440, compacted: 2000 }
  grading = Plan.new(Site.new(Grid.from_csv("11,9"), Grid.from_csv("10,10"), 10, clay))
  expect "{grading.moves[0]}"
    == "Move \{ from: cell(0), to: cell(1), quantity: {grading.moves[0].quantity} }"
}

test "a caller balances a site, and plans it" {
  clay = Soil { bank: 1800, loose: 1440, compacted: 2000 }
  limits = Limits { max_lower: 0.5 }
  lowered = Regrade.new(Grid.from_csv("11,9"), Grid.from_csv("10,10"), 10, clay, limits)

  expect lowered.shift == -0.053 and not lowered.is_limited
  expect lowered.grade.elevations == [9.947, 9.947]
  expect Plan.new(lowered.site).exported.loose == 0.097
}

test "a caller asks for a shift of whole centimetres or decimetres" {
  clay = Soil { bank: 1800, loose: 1440, compacted: 2000 }
  (step, metres) = each((Step.centimetre, Metres(-0.05)), (Step.decimetre, Metres(-0.1)))
  limits = Limits { max_lower: 0.5, step }
  lowered = Regrade.new(Grid.from_csv("11,9"), Grid.from_csv("10,10"), 10, clay, limits)
  expect lowered.shift == metres and not lowered.is_limited
}
