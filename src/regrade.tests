import ./grid { Position }
import ./shift { Limit }

const clay = Soil { bank: 1800, loose: 1440, compacted: 2000 }
const sand = Soil { bank: 2000, loose: 1600, compacted: 2000 }
const vast: Limit = 9_223_372_036_854_775.807
const wide = Limits { max_raise: vast, max_lower: vast }

fn regrade(existing: Str, proposed: Str, limits: Limits = wide, soil: Soil = clay) -> Regrade {
  Regrade.new(Grid.from_csv(existing), Grid.from_csv(proposed), 10, soil, limits, :skip)
}

fn Regrade.outcome(self) -> (Metres, Bool) { (@shift, @is_limited) }

test "a site that's short is lowered, and one with a surplus is raised" {
  lowered = regrade("11,9", "10,10")
  expect lowered.outcome() == (-0.053, false) and lowered.grade.elevations == [9.947, 9.947]
  expect lowered.site.cut.sum() - lowered.site.fill.sum() == 140_000_000_000
  expect regrade("12,13", "10,11").outcome() == (2, false)
  expect regrade("11,9.1", "10,10").outcome() == (0, false)
}

test "a tie goes to the shift that's nearer 0, and isn't blamed on a limit" {
  limits = each(wide, Limits { max_raise: 0.001, max_lower: 0.001 })
  expect regrade("10.003,10", "10,10", limits, sand).outcome() == (0.001, false)
  expect regrade("9.997,10", "10,10", limits, sand).outcome() == (-0.001, false)
  expect regrade(each("10.001,10", "9.999,10"), "10,10", limits, sand).outcome() == (0, false)
}

test "a limit is blamed only if going past it would help" {
  expect regrade("11,9", "10,10", Limits { max_lower: 0.052 }).outcome() == (-0.052, true)
  expect regrade("11,9", "10,10", Limits { max_lower: 0.053 }).outcome() == (-0.053, false)
  expect regrade("11,9", "10,10", Limits { max_raise: 1 }).outcome() == (0, true)
}

test "no cell is shifted out of the limits of real ground, even one that's skipped" {
  expect regrade("9000,9000", "8999.9,8999").outcome() == (0.1, true)
  expect regrade("-900,-900", "-899.9,-899").outcome() == (-0.1, true)
  expect regrade("NA,11", "8999.9,10").outcome() == (0.1, true)
  expect regrade("9000", "-900").outcome() == (9900, false)
}

test "a skipped cell counts for nothing, but its grade shifts" {
  raised = regrade("11,NA,10,10", "10,10,NA,10")
  expect raised.grade.elevations == [10.474, 10.474, none, 10.474]
  expect raised.site.skipped_cells == 2
}

// Unlike those in CSV, these elevations have no limits.
fn strip(existing: List<Metres?>, proposed: List<Metres?>, soil: Soil = clay) -> Regrade {
  Regrade.new(Grid.of_rows([existing]), Grid.of_rows([proposed]), 10, soil, wide)
}

test "a grade that's outside the limits of real ground may stay, or move toward them" {
  expect strip([9600], [9500]).outcome() == (0, true)
  expect strip([9400], [9500]).outcome() == (-100, false)
  expect strip([-1100], [-1000]).outcome() == (0, true)
  expect strip([-950], [-1000]).outcome() == (50, false)
}

test "the limit on mass applies to the shifted grade alone" {
  heaviest = Soil { bank: Int.max_value(), loose: 1, compacted: Int.max_value() }
  expect strip([0, 0, 0], [-vast, -vast, -vast], heaviest).outcome() == (vast, false)
  expect strip([1, -1], [0, 0], heaviest) fails SiteError.too_much_soil
}

test "a site is refused as it is without balancing" {
  expect regrade("1,2", "1\n2") fails SiteError.different_shapes(_, _)
  expect regrade("NA,1", "1,NA") fails SiteError.every_cell_missing
  expect regrade("1", "1", soil: Soil { ..clay, loose: 1801 }) fails SiteError.loose_too_heavy
  expect strip([1, none], [1, 1]) fails SiteError.missing_elevation(:existing, Position {
    row: 1,
    column: 2,
  })
}
