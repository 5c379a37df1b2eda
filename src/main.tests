// These tests run the real main on a simulated machine.
import file_details
import io
import server/scenarios { CommandResult, run_command, start_command }
import ./command {
  even_soil, expect_bad_option, expect_balanced, expect_plan, expect_refusal, haul_and_import,
  header, limited, lowered_moves, options, run_site, with_site,
}

const flat = "10,10\n10,10"
const slope = "11,10\n10,9"

test "a shortage" with scenarios {
  with_site(slope, flat, () => {
    expect run_site(options) == CommandResult {
      stdout: header
        + "haul,1,1,2,2,14.14,180000,100.000,125.000,90.000\n"
        + "import,,,2,2,,20000,11.111,13.889,10.000\n",
      stderr: """
                     mass kg  bank m³  loose m³  compacted m³
        dug           180000  100.000   125.000        90.000
        brought in     20000   11.111    13.889        10.000
        placed        200000  111.111   138.889       100.000
        hauled away        0    0.000     0.000         0.000

        The site is short: bring in 13.889 loose m³.
        The average haul within the site is 14.14 m.

        """,
    }
  })
}

test "a site that balances" with scenarios {
  with_site("10,11\n10,9.1", flat, () => {
    expect_plan(
      options,
      "haul,1,2,2,2,10.00,180000,100.000,125.000,90.000\n",
      "\nThe site balances.\n",
    )
  })
}

test "a surplus, with a cell skipped" with scenarios {
  with_site("10,\n10.5,10", flat, () => {
    result = run_site("{options} --missing skip")
    expect result.stdout == header + "export,2,1,,,,90000,50.000,62.500,45.000\n"
    expect result.stderr.ends_with(
      "The site has a surplus: haul away 62.500 loose m³.\nLeft out 1 cell with a missing elevation.\n"
    )
  })
}

test "bad grids are refused" with scenarios {
  (existing, proposed, message) = each(
    (
      flat,
      "10,\n10.5,10",
      "the proposed grid has no elevation at row 1, column 2 (--missing skip leaves such cells out)",
    ),
    (flat, "1,2,3", "the existing grid has 2 rows of 2, but the proposed grid has 1 row of 3"),
    ("10,1O", flat, "existing: row 1, column 2 isn't an elevation in metres"),
    ("10,\"10", flat, "existing: a quote isn't closed, on line 1"),
    (flat, "10,10\n10", "proposed: row 2 has 1 cell, but row 1 has 2"),
  )
  with_site(existing, proposed, () => expect_refusal(options, 1, message))
}

test "an empty or absent file is refused, by its own name" with scenarios {
  with_site(flat, flat, () => {
    scenarios.write_file("empty", "")
    expect run_command("empty proposed {options}")
      == CommandResult { exit_code: 1, stderr: "cutfill: empty: the grid has no cells\n" }
    expect run_command("existing absent {options}")
      == CommandResult { exit_code: 2, stderr: "cutfill: absent: no such file or folder\n" }
  })
}

test "a site with too much soil is refused" with scenarios {
  with_site("9000,10\n10,10", flat, () => {
    expect_refusal(
      "--cell-size 1000000 --bank 1800 --loose 1440 --compacted 2000",
      1,
      "the cut or the fill is over 9 trillion tonnes, which is too much to count",
    )
  })
}

test "a cell's width and a move's mass needn't be whole" with scenarios {
  with_site("10.301,10\n10,9.8", flat, () => {
    expect_plan(
      "--cell-size 2.5 --bank 1800 --loose 1440 --compacted 2000",
      "haul,1,1,2,2,3.54,2500,1.389,1.736,1.250\nexport,1,1,,,,886.25,0.492,0.615,0.443\n",
      "haul away 0.615 loose",
    )
  })
}

test "the nearer cut is hauled, and the further one is exported" with scenarios {
  with_site("11,10,11,9.1", "10,10,10,10", () => {
    expect_plan(
      options,
      "haul,1,3,1,4,10.00,180000,100.000,125.000,90.000\n"
        + "export,1,1,,,,180000,100.000,125.000,90.000\n",
      "The average haul within the site is 10.00 m.",
    )
  })
}

test "a spreadsheet's export is read, and rounded to the millimetre" with scenarios {
  // `with_site` adds the last line feed.
  with_site("\u{feff}\"10.0005\", 10.0015\r\n\r\n1e1,9.9982\r", flat, () => {
    expect_plan(
      options,
      "haul,1,2,2,2,10.00,360,0.200,0.250,0.180\nimport,,,2,2,,40,0.022,0.028,0.020\n",
      "bring in 0.028 loose",
    )
  })
}

test "a blank line in a single column is a cell to skip, which a haul may cross" with scenarios {
  with_site("11\n\n9.1", "10\n10\n10", () => {
    expect_plan(
      "{options} --missing skip",
      "haul,1,1,3,1,20.00,180000,100.000,125.000,90.000\n",
      "The site balances.",
    )
  })
}

test "a survey's no-data marker is a missing elevation" with scenarios {
  marker = each("-32768", "-999", "-9999.9", "-99999", "32767", "65535", "-3.4028235e38")
  with_site("11,9,{marker}", "10,10,10", () => {
    expect_refusal(
      options,
      1,
      "the existing grid has no elevation at row 1, column 3 (--missing skip leaves such cells out)",
    )
    expect_plan("{options} --missing skip", haul_and_import, "bring in 13.889 loose m³")
  })
}

test "markers are skipped in either grid, and the limits themselves are ground" with scenarios {
  (existing, proposed, skipped) = each(
    ("11,9,-32768,-9999.9,65535,10,1.70141e38", "10,10,10,10,10,-3.4028235e38,10", 5),
    ("9000.0004,-900,9000.001,-900", "8999,-899,9000,-900.001", 2),
  )
  with_site(existing, proposed, () => {
    expect_plan("{options} --missing skip", haul_and_import, "Left out {skipped} cells")
  })
}

test "a site whose cells would all be skipped is refused" with scenarios {
  (existing, proposed) = each(("NA,NA", "10,10"), ("NA,10", "10,-99999"))
  with_site(existing, proposed, () => {
    expect_refusal("{options} --missing skip", 1, "every cell has a missing elevation")
  })
}

test "one known cell is enough for a plan" with scenarios {
  with_site("NA,11", "10,10", () => {
    expect_plan(
      "{options} --missing skip",
      "export,1,2,,,,180000,100.000,125.000,90.000\n",
      "Left out 1 cell",
    )
  })
}

test "a bad or absent option is refused, and named" with scenarios {
  (name, arguments) = each(
    ("--cell-size", "--cell-size 0 --bank 1800 --loose 1440 --compacted 2000"),
    ("--cell-size", "--cell-size 0.0005 --bank 1800 --loose 1440 --compacted 2000"),
    ("--bank", "--cell-size 10 --bank 1.8 --loose 1440 --compacted 2000"),
    ("--loose", "--cell-size 10 --bank 1800 --loose 0 --compacted 2000"),
    ("--compacted", "--cell-size 10 --bank 1800 --loose 1440"),
  )
  with_site(slope, flat, () => expect_bad_option(arguments, name))
}

test "soil that's heavier in the truck than in the ground is refused" with scenarios {
  (densities, exceeded) = each(
    ("--bank 1440 --loose 1800 --compacted 2000", "--bank"),
    ("--bank 1800 --loose 2000 --compacted 1440", "--bank"),
    ("--bank 2600 --loose 2001 --compacted 2000", "--compacted"),
  )
  with_site("11,9", "10,10", () => {
    expect_refusal(
      "--cell-size 10 {densities}",
      2,
      "--loose is greater than {exceeded} (see --help)",
    )
  })
}

test "all three densities may be equal" with scenarios {
  with_site("11,9", "10,10", () => {
    result = run_site("--cell-size 10 --bank 1800 --loose 1800 --compacted 1800")
    expect result.exit_code == 0 and result.stderr.contains("The site balances.")
  })
}

test "loose soil may be as heavy as compacted, which may be lighter than bank" with scenarios {
  with_site("11,9", "10,10", () => {
    expect_plan(
      "--cell-size 10 --bank 2600 --loose 2000 --compacted 2000",
      "haul,1,1,1,2,10.00,200000,76.923,100.000,100.000\n"
        + "export,1,1,,,,60000,23.077,30.000,30.000\n",
      "surplus",
    )
  })
}

test "a reader that goes away ends the tool with 141" with scenarios {
  with_site(slope, flat, () => {
    process = start_command("existing proposed {options}")
    process.close_output()
    expect process.wait_for_exit(1m) == 141
  })
}

test "a site that's short is lowered, as far as its limit" with scenarios {
  with_site("11,9", "10,10", () => {
    expect_balanced(
      "{options} --max-raise 0.5 --max-lower 0.5",
      lowered_moves,
      "Lowered the grade by 0.053 m.",
    )
    expect_balanced(
      "{options} --max-lower 0.02",
      "haul,1,1,1,2,10.00,183600,102.000,127.500,91.800\nimport,,,1,2,,12400,6.889,8.611,6.200\n",
      "Lowered the grade by 0.020 m.\n{limited}",
    )
  })
}

test "a limit that's left out is 0, and one of 0 turns balancing on" with scenarios {
  limit = each("--max-raise 1", "--max-raise 0", "--max-lower 0")
  with_site("11,9", "10,10", () => {
    expect_balanced("{options} {limit}", haul_and_import, "Kept the grade as proposed.\n{limited}")
  })
}

test "of two shifts that tie, the one nearer 0 is taken" with scenarios {
  with_site("10.003,10", "10,10", () => {
    expect_balanced(
      "--cell-size 10 --bank 2000 --loose 1600 --compacted 2000 --max-raise 1 --max-lower 1",
      "haul,1,1,1,2,10.00,200,0.100,0.125,0.100\nexport,1,1,,,,200,0.100,0.125,0.100\n",
      "Raised the grade by 0.001 m.",
    )
  })
}

test "no cell is raised above 9000 m" with scenarios {
  with_site("9000,9000", "8999.9,8999", () => {
    expect_balanced(
      "{options} --max-raise 5",
      "export,1,2,,,,162000,90.000,112.500,81.000\n",
      "Raised the grade by 0.100 m.\n{limited}",
    )
  })
}

test "only the movable cells are shifted" with scenarios {
  marks = each("0,1,1\n", "\u{feff}0.0, 1.0004,\"1\"\r\n\r\n")
  with_site("12,10.1,10", "10,10,10", () => {
    scenarios.write_file("movable", marks)
    expect_balanced(
      "{options} --max-raise 2 --movable movable",
      "haul,1,1,1,2,10.00,170000,94.444,118.056,85.000\n"
        + "haul,1,1,1,3,20.00,190000,105.556,131.944,95.000\n",
      "Raised the grade by 0.950 m.",
    )
  })
}

test "a bad movable grid is refused" with scenarios {
  (marks, message) = each(
    ("1,2", "the movable grid has neither 1 nor 0 at row 1, column 2"),
    ("NA,1", "the movable grid has neither 1 nor 0 at row 1, column 1"),
    (
      "0,1,2\n1,1,1",
      "movable: the first line looks like a header of column numbers "
        + "(remove it, or if it's ground, write 0.0 for 0)",
    ),
    ("1,yes", "movable: row 1, column 2 isn't 1 or 0"),
    ("1\n1", "the movable grid has 2 rows of 1, but the other grids have 1 row of 2"),
    ("0,0", "no cell is movable, or every movable cell has a missing elevation"),
  )
  missing = each("refuse", "skip")
  with_site("11,9", "10,10", () => {
    arguments = "{options} --missing {missing} --max-lower 1 --movable movable"
    expect_refusal(arguments, 2, "movable: no such file or folder")
    scenarios.write_file("movable", "{marks}\n")
    expect_refusal(arguments, 1, message)
  })
}

test "a fault in the site is named before one in the movable grid" with scenarios {
  with_site("11,9", "10\n10", () => {
    scenarios.write_file("movable", "1,2\n")
    expect_refusal(
      "{options} --max-lower 1 --movable movable",
      1,
      "the existing grid has 1 row of 2, but the proposed grid has 2 rows of 1",
    )
  })
}

test "a missing elevation is still refused when the site is balanced" with scenarios {
  with_site("11,9", "10,NA", () => {
    expect_refusal(
      "{options} --max-lower 1",
      1,
      "the proposed grid has no elevation at row 1, column 2 (--missing skip leaves such cells out)",
    )
  })
}

test "a bad limit is refused, and named" with scenarios {
  (name, limit) = (each("--max-raise", "--max-lower"), each("-0.001", "0.0005", "high"))
  with_site(slope, flat, () => expect_bad_option("{options} {name} {limit}", name))
}

test "an option for balancing is refused without a limit" with scenarios {
  name = each("--movable", "--save-grade")
  with_site(slope, flat, () => {
    scenarios.write_file("grid", "10,11\n10,9.1\n")
    expect_refusal(
      "{options} {name} grid",
      2,
      "{name} needs --max-raise or --max-lower (see --help)",
    )
  })
}

const saving = "--max-raise 0.5 --max-lower 0.5 --save-grade grade"

test "the saved grade replaces an older one, and gives the same plan" with scenarios {
  with_site("11,9", "10,10", () => {
    scenarios.write_file("grade", "an older and longer file\n")
    expect_balanced("{options} {saving}", lowered_moves, "Lowered the grade by 0.053 m.")
    expect scenarios.read_file("grade") == "9.947,9.947\n"

    again = run_command("existing grade {options}")
    expect again.exit_code == 0 and again.stdout == header + lowered_moves
    expect again.stderr.contains("haul away 0.097 loose")
  })
}

test "the saved grade lacks only what the proposed grid did" with scenarios {
  with_site("11,NA,10,10", "10,10,{each("NA", "", "-9999")},10", () => {
    expect_balanced(
      "{options} --missing skip --max-raise 1 --save-grade grade",
      "haul,1,1,1,4,30.00,94680,52.600,65.750,47.340\nimport,,,1,4,,120,0.067,0.083,0.060\n",
      "Left out 2 cells with a missing elevation.\nRaised the grade by 0.474 m.",
    )
    expect scenarios.read_file("grade") == "10.474,10.474,NA,10.474\n"
  })
}

test "a refused run leaves the saved grade alone" with scenarios {
  (exit_code, existing, arguments) = each(
    (1, "10,\n10.5,10", options),
    (1, slope, "{options} --movable proposed"),
    (1, "9000,10\n10,10", "--cell-size 1000000 --bank 1800 --loose 1440 --compacted 2000"),
    (2, slope, "{options} --movable absent"),
  )
  with_site(existing, flat, () => {
    scenarios.write_file("grade", "older\n")
    expect run_site("{arguments} {saving}").exit_code == exit_code
    expect scenarios.read_file("grade") == "older\n"
  })
}

test "nothing is printed if the grade can't be saved" with scenarios {
  with_site("11,9", "10,10", () => {
    expect_refusal(
      "{options} --max-lower 1 --save-grade absent/grade",
      3,
      "the grade wasn't saved: absent/grade: no such file or folder",
    )
    expect not io.exists("absent")
  })
}

test "a crash or a failing disk leaves the older grade or the new one" with scenarios {
  with_site("11,9", "10,10", () => {
    scenarios.write_file("grade", "older\n")
    scenarios.check_all_or_nothing("existing proposed {options} {saving}")
  })
}

test "the grade is saved to the centimetre" with scenarios {
  with_site("12,10.1,10", "10,10,10", () => {
    scenarios.write_file("movable", "0,1,1\n")
    expect_balanced(
      "{options} --max-raise 2 --movable movable --save-grade grade --grade-decimals 2",
      "haul,1,1,1,2,10.00,170000,94.444,118.056,85.000\n"
        + "haul,1,1,1,3,20.00,190000,105.556,131.944,95.000\n",
      "Raised the grade by 0.950 m.",
    )
    expect scenarios.read_file("grade") == "10.00,10.95,10.95\n"
  })
}

test "the grade is saved to the decimetre" with scenarios {
  with_site("11,10", "10,10", () => {
    expect_balanced(
      "{even_soil} --max-raise 1 --save-grade grade --grade-decimals 1",
      "haul,1,1,1,2,10.00,100000,50.000,62.500,50.000\n",
      "Raised the grade by 0.500 m.",
    )
    expect scenarios.read_file("grade") == "10.5,10.5\n"
  })
}

test "three decimals are the same as leaving the option out" with scenarios {
  with_site("11,9", "10,10", () => {
    asked = run_site("{options} {saving} --grade-decimals 3")
    expect asked.exit_code == 0 and asked.stdout == header + lowered_moves
    expect asked.stderr.ends_with("Lowered the grade by 0.053 m.\n")
    expect scenarios.read_file("grade") == "9.947,9.947\n"
    expect asked == run_site("{options} {saving}")
  })
}

test "a saved elevation has a digit before its point, and zero has no sign" with scenarios {
  with_site("-0.3,1\n0,-1.45", "-0.25,NA\n0.25,-1", () => {
    expect_balanced(
      "{even_soil} --missing skip --max-lower 1 --save-grade grade --grade-decimals 2",
      "haul,1,1,2,2,14.14,40000,20.000,25.000,20.000\n",
      "Lowered the grade by 0.250 m.",
    )
    expect scenarios.read_file("grade") == "-0.50,NA\n0.00,-1.25\n"
  })
}

test "the limits of ground, and a negative zero, are saved with each number of decimals"
    with scenarios {
  (decimals, saved) = each(
    (1, "-900.0,9000.0,0.0,0.0,-0.1\n"),
    (2, "-900.00,9000.00,0.00,0.00,-0.10\n"),
    (3, "-900.000,9000.000,0.000,0.000,-0.100\n"),
  )
  with_site("0,0,0,0,0", "-900,9000,-0,-0.0004,-0.1", () => {
    result = run_site("{options} {saving} --grade-decimals {decimals}")
    expect result.exit_code == 0 and scenarios.read_file("grade") == saved
  })
}

test "a limit in whole centimetres gives a grade that can be saved in them" with scenarios {
  with_site("11,9", "10,10", () => {
    expect_balanced(
      "{options} --max-lower 0.02 --save-grade grade --grade-decimals 2",
      "haul,1,1,1,2,10.00,183600,102.000,127.500,91.800\nimport,,,1,2,,12400,6.889,8.611,6.200\n",
      "Lowered the grade by 0.020 m.\n{limited}",
    )
    expect scenarios.read_file("grade") == "9.98,9.98\n"
  })
}

test "a grade that would have to be rounded is refused, and the older one is kept" with scenarios {
  (existing, proposed, decimals, column, metres) = each(
    ("10,10,10", "10.5,10.55,10", 1, 2, "10.550"),   // A movable cell is too fine,
    ("10,10,10.25", "10,10,10.25", 1, 3, "10.250"),  // or a fixed one,
    ("10,NA,10", "10,-0.004,10", 2, 2, "-0.004"),    // or a skipped one.
  )
  with_site(existing, proposed, () => {
    scenarios.write_file("movable", "1,1,0\n")
    scenarios.write_file("grade", "older\n")
    expect_refusal(
      "{options} {saving} --missing skip --movable movable --grade-decimals {decimals}",
      1,
      "the proposed elevation at row 1, column {column} is {metres} m, and "
        + "--grade-decimals {decimals} would change it (use more decimals, or levels that fit)",
    )
    expect scenarios.read_file("grade") == "older\n"
  })
}

test "levels that are too fine aren't lowered to fit" with scenarios {
  with_site("10,10", "10.003,10.003", () => {
    result = run_site("{options} --max-lower 1 --save-grade grade --grade-decimals 2")
    expect result.exit_code == 1 and result.stdout == "" and scenarios.read_file("grade") is none
    expect result.stderr.contains("row 1, column 1")
  })
}

test "a bad number of decimals is refused, and nothing is saved" with scenarios {
  decimals = each("0", "4", "-1", "1.5", "two")
  with_site("11,9", "10,10", () => {
    expect_bad_option(
      "{options} --max-lower 0.02 --save-grade grade --grade-decimals {decimals}",
      "--grade-decimals",
    )
    expect scenarios.read_file("grade") is none
  })
}

test "decimals are refused without a grade to save" with scenarios {
  with_site("11,9", "10,10", () => {
    expect_refusal(
      "{options}{each("", " --max-lower 0.02")} --grade-decimals {each(1..=3)}",
      2,
      "--grade-decimals needs --save-grade (see --help)",
    )
  })
}

test "the grade isn't saved over the survey" with scenarios {
  with_site("11,9", "10,10", () => {
    expect_refusal(
      "{options} --max-lower 0.02 --save-grade {each("existing", "./existing")}",
      2,
      "--save-grade would overwrite the existing grid",
    )
    expect scenarios.read_file("existing") == "11,9\n"
  })
}

test "the grade isn't saved over the movable grid" with scenarios {
  with_site("11,9", "10,10", () => {
    scenarios.write_file("movable", "1,1\n")
    expect_refusal(
      "{options} --max-lower 1 --movable movable --save-grade movable",
      2,
      "--save-grade would overwrite the movable grid",
    )
    expect scenarios.read_file("movable") == "1,1\n"
  })
}

// Gives a file several more names, and returns them all.
fn names_of(file: Literal) -> List<Text> {
  io.make_folders("folder")
  file_details.make_symlink("{file}", "{file}.link")
  file_details.make_symlink("{file}.link", "{file}.chain")
  file_details.make_hard_link("{file}", "{file}.hard")
  ["{file}", "/here/{file}", "folder/../{file}", "{file}.link", "{file}.chain", "{file}.hard"]
}

test "no run changes a grid that it's given, whatever the grid and the grade are called"
    with scenarios {
  (read_as, saved_as, target) = (each(0..6), each(0..6), each(0..4))
  with_site("11,9", "10,10", () => {
    scenarios.write_file("movable", "1,1\n")
    scenarios.write_file("twin", "11,9\n")  // It's like the survey, but is another file.
    names = [names_of("existing"), names_of("proposed"), names_of("movable"), names_of("twin")]
    result = run_command(
      "{names[0][read_as]} {names[1][read_as]} --movable {names[2][read_as]} {options} "
        + "--max-lower 0.02 --save-grade {names[target][saved_as]}"
    )

    for at, text in ["11,9\n", "10,10\n", "1,1\n"] {
      for name in names[at] { expect io.read_text(system.any_path(name)) == text }
    }

    if target == 3 {
      expect result.exit_code == 0
      expect io.read_text(system.any_path(names[target][saved_as])) == "9.980,9.980\n"
    } else {
      expect result.exit_code == 2
        and result.stdout == ""
        and result.stderr.contains("--save-grade")
    }
  })
}

test "with fewer decimals, the shift is the best in whole centimetres or decimetres"
    with scenarios {
  (existing, arguments, moves, last_lines, saved) = each(
    (
      "11,9",
      "{options} --max-lower {each("0.5", "0.05")} --grade-decimals 2",
      "haul,1,1,1,2,10.00,189000,105.000,131.250,94.500\nimport,,,1,2,,1000,0.556,0.694,0.500\n",
      "Lowered the grade by 0.050 m.",
      "9.95,9.95\n",
    ),
    (
      "10.99,10.99",
      "{options} --max-raise 2 --grade-decimals 1",
      "import,,,1,1,,2000,1.111,1.389,1.000\nimport,,,1,2,,2000,1.111,1.389,1.000\n",
      "Raised the grade by 1.000 m.",
      "11.0,11.0\n",
    ),
    (
      "11,9",
      "{options} --max-lower 0.026 --grade-decimals 2",
      "haul,1,1,1,2,10.00,183600,102.000,127.500,91.800\nimport,,,1,2,,12400,6.889,8.611,6.200\n",
      "Lowered the grade by 0.020 m.\n{limited}",
      "9.98,9.98\n",
    ),
    (
      "10.3,10",
      "{even_soil} --max-raise 1 --grade-decimals 1",
      "haul,1,1,1,2,10.00,20000,10.000,12.500,10.000\nexport,1,1,,,,20000,10.000,12.500,10.000\n",
      "Raised the grade by 0.100 m.",
      "10.1,10.1\n",
    ),
  )
  with_site(existing, "10,10", () => {
    expect_balanced("{arguments} --save-grade grade", moves, last_lines)
    expect scenarios.read_file("grade") == saved
  })
}

test "a header of column numbers isn't planned as ground" with scenarios {
  missing = each("refuse", "skip")
  with_site("0,1,2\n11,10.5,10", "0,1,2\n10,10,10", () => {
    expect_refusal(
      "{options} --max-raise 1 --missing {missing}",
      1,
      "existing: the first line looks like a header of column numbers "
        + "(remove it, or if it's ground, write 0.0 for 0)",
    )
  })
}

test "levels that count up are ground if they have decimal points" with scenarios {
  with_site("0.0,1.0,2.0\n11,9,10", "0.0,1.0,2.0\n10,10,10", () => {
    expect_plan(
      options,
      "haul,2,1,2,2,10.00,180000,100.000,125.000,90.000\n"
        + "import,,,2,2,,20000,11.111,13.889,10.000\n",
      "bring in 13.889 loose",
    )
  })
}
