// Runs the command with --max-raise or --max-lower.
import server/scenarios
import ./command {
  expect_bad_option, expect_balanced, expect_refusal, flat, haul_and_import, limited, lowered_moves,
  options, slope, with_site,
}

// The shift

test "a site that's short is lowered, as far as its limit" with scenarios {
  with_site("11,9", "10,10", () => {
    expect_balanced(
      "{options} --max-raise 0.5 --max-lower 0.5",
      lowered_moves,
      "Lowered the grade by 0.053 m.",
    )
    expect_balanced(
      "{options} --max-lower 0.02",
      "haul,1,1,1,2,10.00,183600,102.000,127.500,91.800\nimport,,,1,2,,12400,6.889,8.611,6.200\n",
      "Lowered the grade by 0.020 m.\n{limited}",
    )
  })
}

test "a limit that's left out is 0, and one of 0 turns balancing on" with scenarios {
  limit = each("--max-raise 1", "--max-raise 0", "--max-lower 0")
  with_site("11,9", "10,10", () => {
    expect_balanced("{options} {limit}", haul_and_import, "Kept the grade as proposed.\n{limited}")
  })
}

test "of two shifts that tie, the one nearer 0 is taken" with scenarios {
  with_site("10.003,10", "10,10", () => {
    expect_balanced(
      "--cell-size 10 --bank 2000 --loose 1600 --compacted 2000 --max-raise 1 --max-lower 1",
      "haul,1,1,1,2,10.00,200,0.100,0.125,0.100\nexport,1,1,,,,200,0.100,0.125,0.100\n",
      "Raised the grade by 0.001 m.",
    )
  })
}

test "no cell is raised above 9000 m" with scenarios {
  with_site("9000,9000", "8999.9,8999", () => {
    expect_balanced(
      "{options} --max-raise 5",
      "export,1,2,,,,162000,90.000,112.500,81.000\n",
      "Raised the grade by 0.100 m.\n{limited}",
    )
  })
}

test "only the movable cells are shifted" with scenarios {
  marks = each("0,1,1\n", "\u{feff}0.0, 1.0004,\"1\"\r\n\r\n")
  with_site("12,10.1,10", "10,10,10", () => {
    scenarios.write_file("movable", marks)
    expect_balanced(
      "{options} --max-raise 2 --movable movable",
      "haul,1,1,1,2,10.00,170000,94.444,118.056,85.000\n"
        + "haul,1,1,1,3,20.00,190000,105.556,131.944,95.000\n",
      "Raised the grade by 0.950 m.",
    )
  })
}

// Refusals

test "a bad limit is refused, and named" with scenarios {
  (name, limit) = (each("--max-raise", "--max-lower"), each("-0.001", "0.0005", "high"))
  with_site(slope, flat, () => expect_bad_option("{options} {name} {limit}", name))
}

test "an option for balancing is refused without a limit" with scenarios {
  name = each("--movable", "--save-grade")
  with_site(slope, flat, () => {
    scenarios.write_file("grid", "10,11\n10,9.1\n")
    expect_refusal(
      "{options} {name} grid",
      2,
      "{name} needs --max-raise or --max-lower (see --help)",
    )
  })
}

test "a missing elevation is still refused when the site is balanced" with scenarios {
  with_site("11,9", "10,NA", () => {
    expect_refusal(
      "{options} --max-lower 1",
      1,
      "the proposed grid has no elevation at row 1, column 2 (--missing skip leaves such cells out)",
    )
  })
}

test "a bad movable grid is refused" with scenarios {
  (marks, message) = each(
    ("1,2", "the movable grid has neither 1 nor 0 at row 1, column 2"),
    ("NA,1", "the movable grid has neither 1 nor 0 at row 1, column 1"),
    (
      "0,1,2\n1,1,1",
      "movable: the first line looks like a header of column numbers "
        + "(remove it, or if it's ground, write 0.0 for 0)",
    ),
    ("1,yes", "movable: row 1, column 2 isn't 1 or 0"),
    ("1\n1", "the movable grid has 2 rows of 1, but the other grids have 1 row of 2"),
    ("0,0", "no cell is movable, or every movable cell has a missing elevation"),
  )
  missing = each("refuse", "skip")
  with_site("11,9", "10,10", () => {
    arguments = "{options} --missing {missing} --max-lower 1 --movable movable"
    expect_refusal(arguments, 2, "movable: no such file or folder")
    scenarios.write_file("movable", "{marks}\n")
    expect_refusal(arguments, 1, message)
  })
}

test "a fault in the site is named before one in the movable grid" with scenarios {
  with_site("11,9", "10\n10", () => {
    scenarios.write_file("movable", "1,2\n")
    expect_refusal(
      "{options} --max-lower 1 --movable movable",
      1,
      "the existing grid has 1 row of 2, but the proposed grid has 2 rows of 1",
    )
  })
}
