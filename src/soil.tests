const clay = Soil { bank: 1800, loose: 1440, compacted: 2000 }

fn kilograms(count: u32) -> Mass { Mass { micrograms: i128(count) * 1_000_000_000 } }

test "soil swells in the truck and shrinks once it's placed" {
  expect clay.measure(kilograms(18_000))
    == Quantity { mass: kilograms(18_000), bank: 10, loose: 12.5, compacted: 9 }
}

test "volumes are rounded to the nearest litre" {
  expect clay.measure(kilograms(1000))
    == Quantity { mass: kilograms(1000), bank: 0.556, loose: 0.694, compacted: 0.5 }
}

test "the greatest mass has a volume at the lowest and highest densities" {
  extremes = Soil { bank: 1, loose: 1, compacted: Int.max_value() }
  quantity = extremes.measure(Mass { micrograms: max_micrograms })
  expect quantity.bank == 9_000_000_000_000_000 and quantity.compacted == 0.001
}

test "a mass prints as exact kilograms" {
  expect "{kilograms(0)} {kilograms(1800)}" == "0 1800"
  expect Mass { micrograms: 2_500_000_000 }.text() == "2.5"
  expect Mass { micrograms: 1 }.text() == "0.000000001"
}

test "no digit of a mass is lost in print" (micrograms: Micrograms) {
  text = Mass { micrograms }.text()
  (whole, fraction) = text.cut('.')
  digits = whole + (fraction else "").pad_end(9, '0')
  var printed: i128 = 0
  for digit in digits.bytes { printed = printed * 10 + (digit - '0') }
  expect printed == micrograms
}
