// Runs the command to plan a site as it's proposed. The command's other tests are in
// main_balancing.tests, main_model.tests and grade_file.tests.
import server/scenarios { CommandResult, run_command, start_command }
import ./command {
  expect_bad_option, expect_plan, expect_refusal, flat, haul_and_import, header, options, run_site,
  slope, with_site,
}

// Moves and totals

test "a shortage" with scenarios {
  with_site(slope, flat, () => {
    expect run_site(options) == CommandResult {
      stdout: header
        + "haul,1,1,2,2,14.14,180000,100.000,125.000,90.000\n"
        + "import,,,2,2,,20000,11.111,13.889,10.000\n",
      stderr: """
                     mass kg  bank m³  loose m³  compacted m³
        dug           180000  100.000   125.000        90.000
        brought in     20000   11.111    13.889        10.000
        placed        200000  111.111   138.889       100.000
        hauled away        0    0.000     0.000         0.000

        The site is short: bring in 13.889 loose m³.
        The average haul within the site is 14.14 m.

        """,
    }
  })
}

test "a site that balances" with scenarios {
  with_site("10,11\n10,9.1", flat, () => {
    expect_plan(
      options,
      "haul,1,2,2,2,10.00,180000,100.000,125.000,90.000\n",
      "\nThe site balances.\n",
    )
  })
}

test "a surplus, with a cell skipped" with scenarios {
  with_site("10,\n10.5,10", flat, () => {
    result = run_site("{options} --missing skip")
    expect result.stdout == header + "export,2,1,,,,90000,50.000,62.500,45.000\n"
    expect result.stderr.ends_with(
      "The site has a surplus: haul away 62.500 loose m³.\nLeft out 1 cell with a missing elevation.\n"
    )
  })
}

test "a cell's width and a move's mass needn't be whole" with scenarios {
  with_site("10.301,10\n10,9.8", flat, () => {
    expect_plan(
      "--cell-size 2.5 --bank 1800 --loose 1440 --compacted 2000",
      "haul,1,1,2,2,3.54,2500,1.389,1.736,1.250\nexport,1,1,,,,886.25,0.492,0.615,0.443\n",
      "haul away 0.615 loose",
    )
  })
}

test "the nearer cut is hauled, and the further one is exported" with scenarios {
  with_site("11,10,11,9.1", "10,10,10,10", () => {
    expect_plan(
      options,
      "haul,1,3,1,4,10.00,180000,100.000,125.000,90.000\n"
        + "export,1,1,,,,180000,100.000,125.000,90.000\n",
      "The average haul within the site is 10.00 m.",
    )
  })
}

test "a reader that goes away ends the tool with 141" with scenarios {
  with_site(slope, flat, () => {
    process = start_command("existing proposed {options}")
    process.close_output()
    expect process.wait_for_exit(1m) == 141
  })
}

// Grids

test "a spreadsheet's export is read, and rounded to the millimetre" with scenarios {
  // `with_site` adds the last line feed.
  with_site("\u{feff}\"10.0005\", 10.0015\r\n\r\n1e1,9.9982\r", flat, () => {
    expect_plan(
      options,
      "haul,1,2,2,2,10.00,360,0.200,0.250,0.180\nimport,,,2,2,,40,0.022,0.028,0.020\n",
      "bring in 0.028 loose",
    )
  })
}

test "bad grids are refused" with scenarios {
  (existing, proposed, message) = each(
    (
      flat,
      "10,\n10.5,10",
      "the proposed grid has no elevation at row 1, column 2 (--missing skip leaves such cells out)",
    ),
    (flat, "1,2,3", "the existing grid has 2 rows of 2, but the proposed grid has 1 row of 3"),
    ("10,1O", flat, "existing: row 1, column 2 isn't an elevation in metres"),
    ("10,\"10", flat, "existing: a quote isn't closed, on line 1"),
    (flat, "10,10\n10", "proposed: row 2 has 1 cell, but row 1 has 2"),
  )
  with_site(existing, proposed, () => expect_refusal(options, 1, message))
}

test "an empty or absent file is refused, by its own name" with scenarios {
  with_site(flat, flat, () => {
    scenarios.write_file("empty", "")
    expect run_command("empty proposed {options}")
      == CommandResult { exit_code: 1, stderr: "cutfill: empty: the grid has no cells\n" }
    expect run_command("existing absent {options}")
      == CommandResult { exit_code: 2, stderr: "cutfill: absent: no such file or folder\n" }
  })
}

test "a site with too much soil is refused" with scenarios {
  with_site("9000,10\n10,10", flat, () => {
    expect_refusal(
      "--cell-size 1000000 --bank 1800 --loose 1440 --compacted 2000",
      1,
      "the cut or the fill is over 9 trillion tonnes, which is too much to count",
    )
  })
}

test "a header of column numbers isn't planned as ground" with scenarios {
  missing = each("refuse", "skip")
  with_site("0,1,2\n11,10.5,10", "0,1,2\n10,10,10", () => {
    expect_refusal(
      "{options} --max-raise 1 --missing {missing}",
      1,
      "existing: the first line looks like a header of column numbers "
        + "(remove it, or if it's ground, write 0.0 for 0)",
    )
  })
}

test "levels that count up are ground if they have decimal points" with scenarios {
  with_site("0.0,1.0,2.0\n11,9,10", "0.0,1.0,2.0\n10,10,10", () => {
    expect_plan(
      options,
      "haul,2,1,2,2,10.00,180000,100.000,125.000,90.000\n"
        + "import,,,2,2,,20000,11.111,13.889,10.000\n",
      "bring in 13.889 loose",
    )
  })
}

// Missing elevations

test "a survey's no-data marker is a missing elevation" with scenarios {
  marker = each("-32768", "-999", "-9999.9", "-99999", "32767", "65535", "-3.4028235e38")
  with_site("11,9,{marker}", "10,10,10", () => {
    expect_refusal(
      options,
      1,
      "the existing grid has no elevation at row 1, column 3 (--missing skip leaves such cells out)",
    )
    expect_plan("{options} --missing skip", haul_and_import, "bring in 13.889 loose m³")
  })
}

test "markers are skipped in either grid, and the limits themselves are ground" with scenarios {
  (existing, proposed, skipped) = each(
    ("11,9,-32768,-9999.9,65535,10,1.70141e38", "10,10,10,10,10,-3.4028235e38,10", 5),
    ("9000.0004,-900,9000.001,-900", "8999,-899,9000,-900.001", 2),
  )
  with_site(existing, proposed, () => {
    expect_plan("{options} --missing skip", haul_and_import, "Left out {skipped} cells")
  })
}

test "a blank line in a single column is a cell to skip, which a haul may cross" with scenarios {
  with_site("11\n\n9.1", "10\n10\n10", () => {
    expect_plan(
      "{options} --missing skip",
      "haul,1,1,3,1,20.00,180000,100.000,125.000,90.000\n",
      "The site balances.",
    )
  })
}

test "a site whose cells would all be skipped is refused" with scenarios {
  (existing, proposed) = each(("NA,NA", "10,10"), ("NA,10", "10,-99999"))
  with_site(existing, proposed, () => {
    expect_refusal("{options} --missing skip", 1, "every cell has a missing elevation")
  })
}

test "one known cell is enough for a plan" with scenarios {
  with_site("NA,11", "10,10", () => {
    expect_plan(
      "{options} --missing skip",
      "export,1,2,,,,180000,100.000,125.000,90.000\n",
      "Left out 1 cell",
    )
  })
}

// Options

test "a bad or absent option is refused, and named" with scenarios {
  (name, arguments) = each(
    ("--cell-size", "--cell-size 0 --bank 1800 --loose 1440 --compacted 2000"),
    ("--cell-size", "--cell-size 0.0005 --bank 1800 --loose 1440 --compacted 2000"),
    ("--bank", "--cell-size 10 --bank 1.8 --loose 1440 --compacted 2000"),
    ("--loose", "--cell-size 10 --bank 1800 --loose 0 --compacted 2000"),
    ("--compacted", "--cell-size 10 --bank 1800 --loose 1440"),
  )
  with_site(slope, flat, () => expect_bad_option(arguments, name))
}

test "soil that's heavier in the truck than in the ground is refused" with scenarios {
  (densities, exceeded) = each(
    ("--bank 1440 --loose 1800 --compacted 2000", "--bank"),
    ("--bank 1800 --loose 2000 --compacted 1440", "--bank"),
    ("--bank 2600 --loose 2001 --compacted 2000", "--compacted"),
  )
  with_site("11,9", "10,10", () => {
    expect_refusal(
      "--cell-size 10 {densities}",
      2,
      "--loose is greater than {exceeded} (see --help)",
    )
  })
}

test "all three densities may be equal" with scenarios {
  with_site("11,9", "10,10", () => {
    result = run_site("--cell-size 10 --bank 1800 --loose 1800 --compacted 1800")
    expect result.exit_code == 0 and result.stderr.contains("The site balances.")
  })
}

test "loose soil may be as heavy as compacted, which may be lighter than bank" with scenarios {
  with_site("11,9", "10,10", () => {
    expect_plan(
      "--cell-size 10 --bank 2600 --loose 2000 --compacted 2000",
      "haul,1,1,1,2,10.00,200000,76.923,100.000,100.000\n"
        + "export,1,1,,,,60000,23.077,30.000,30.000\n",
      "surplus",
    )
  })
}
