import ./grid { Grid }

test "a move's distance is the straight line between its cells, in metres" {
  level = Grid.from_csv("0,0,0,0,0\n".repeat(4))
  soil = Soil { bank: 1800, loose: 1440, compacted: 2000 }
  site = Site.new(level, level, 2.5, soil)
  (from, to, metres): (Place, Place, F64?) = each(
    (:cell(0), :cell(4), 10.0),
    (:cell(15), :cell(0), 7.5),
    (:cell(4), :cell(15), 12.5),
    (:cell(3), :off_site, none),
    (:off_site, :cell(3), none),
  )
  expect distance_on(site, from, to) == metres
}
