// Runs the command with --save-grade. test/saving.sh tries it with streams that are redirected.
import system
import server/scenarios { run_command }
import ./command {
  even_soil, expect_bad_option, expect_balanced, expect_refusal, flat, header, limited,
  lowered_moves, options, run_site, slope, with_site,
}

const saving = "--max-raise 0.5 --max-lower 0.5 --save-grade grade"

// Saving

test "the saved grade replaces an older one, and gives the same plan" with scenarios {
  with_site("11,9", "10,10", () => {
    scenarios.write_file("grade", "an older and longer file\n")
    expect_balanced("{options} {saving}", lowered_moves, "Lowered the grade by 0.053 m.")
    expect scenarios.read_file("grade") == "9.947,9.947\n"

    again = run_command("existing grade {options}")
    expect again.exit_code == 0 and again.stdout == header + lowered_moves
    expect again.stderr.contains("haul away 0.097 loose")
  })
}

test "the saved grade lacks only what the proposed grid did" with scenarios {
  with_site("11,NA,10,10", "10,10,{each("NA", "", "-9999")},10", () => {
    expect_balanced(
      "{options} --missing skip --max-raise 1 --save-grade grade",
      "haul,1,1,1,4,30.00,94680,52.600,65.750,47.340\nimport,,,1,4,,120,0.067,0.083,0.060\n",
      "Left out 2 cells with a missing elevation.\nRaised the grade by 0.474 m.",
    )
    expect scenarios.read_file("grade") == "10.474,10.474,NA,10.474\n"
  })
}

test "a refused run leaves the saved grade alone" with scenarios {
  (exit_code, existing, arguments) = each(
    (1, "10,\n10.5,10", options),
    (1, slope, "{options} --movable proposed"),
    (1, "9000,10\n10,10", "--cell-size 1000000 --bank 1800 --loose 1440 --compacted 2000"),
    (2, slope, "{options} --movable absent"),
  )
  with_site(existing, flat, () => {
    scenarios.write_file("grade", "older\n")
    expect run_site("{arguments} {saving}").exit_code == exit_code
    expect scenarios.read_file("grade") == "older\n"
  })
}

test "nothing is printed if the grade can't be saved" with scenarios {
  with_site("11,9", "10,10", () => {
    expect_refusal(
      "{options} --max-lower 1 --save-grade absent/grade",
      3,
      "the grade wasn't saved: absent/grade: no such file or folder",
    )
    expect not io.exists("absent")
  })
}

test "a crash or a failing disk leaves the older grade or the new one" with scenarios {
  with_site("11,9", "10,10", () => {
    scenarios.write_file("grade", "older\n")
    scenarios.check_all_or_nothing("existing proposed {options} {saving}")
  })
}

// Files that mustn't be overwritten

test "the grade isn't saved over the survey" with scenarios {
  with_site("11,9", "10,10", () => {
    expect_refusal(
      "{options} --max-lower 0.02 --save-grade {each("existing", "./existing")}",
      2,
      "--save-grade would overwrite the existing grid",
    )
    expect scenarios.read_file("existing") == "11,9\n"
  })
}

test "the grade isn't saved over the movable grid" with scenarios {
  with_site("11,9", "10,10", () => {
    scenarios.write_file("movable", "1,1\n")
    expect_refusal(
      "{options} --max-lower 1 --movable movable --save-grade movable",
      2,
      "--save-grade would overwrite the movable grid",
    )
    expect scenarios.read_file("movable") == "1,1\n"
  })
}

// Gives a file several more names, and returns them all.
fn names_of(file: Literal) -> List<Text> {
  io.make_folders("folder")
  file_details.make_symlink("{file}", "{file}.link")
  file_details.make_symlink("{file}.link", "{file}.chain")
  file_details.make_hard_link("{file}", "{file}.hard")
  ["{file}", "/here/{file}", "folder/../{file}", "{file}.link", "{file}.chain", "{file}.hard"]
}

test "no run changes a grid that it's given, whatever the grid and the grade are called"
    with scenarios {
  (read_as, saved_as, target) = (each(0..6), each(0..6), each(0..4))
  with_site("11,9", "10,10", () => {
    scenarios.write_file("movable", "1,1\n")
    scenarios.write_file("twin", "11,9\n")  // It's like the survey, but is another file.
    names = [names_of("existing"), names_of("proposed"), names_of("movable"), names_of("twin")]
    result = run_command(
      "{names[0][read_as]} {names[1][read_as]} --movable {names[2][read_as]} {options} "
        + "--max-lower 0.02 --save-grade {names[target][saved_as]}"
    )

    for at, text in ["11,9\n", "10,10\n", "1,1\n"] {
      for name in names[at] { expect io.read_text(system.any_path(name)) == text }
    }

    if target == 3 {
      expect result.exit_code == 0
      expect io.read_text(system.any_path(names[target][saved_as])) == "9.980,9.980\n"
    } else {
      expect result.exit_code == 2
        and result.stdout == ""
        and result.stderr.contains("--save-grade")
    }
  })
}

// Decimals

test "the grade is saved to the centimetre" with scenarios {
  with_site("12,10.1,10", "10,10,10", () => {
    scenarios.write_file("movable", "0,1,1\n")
    expect_balanced(
      "{options} --max-raise 2 --movable movable --save-grade grade --grade-decimals 2",
      "haul,1,1,1,2,10.00,170000,94.444,118.056,85.000\n"
        + "haul,1,1,1,3,20.00,190000,105.556,131.944,95.000\n",
      "Raised the grade by 0.950 m.",
    )
    expect scenarios.read_file("grade") == "10.00,10.95,10.95\n"
  })
}

test "the grade is saved to the decimetre" with scenarios {
  with_site("11,10", "10,10", () => {
    expect_balanced(
      "{even_soil} --max-raise 1 --save-grade grade --grade-decimals 1",
      "haul,1,1,1,2,10.00,100000,50.000,62.500,50.000\n",
      "Raised the grade by 0.500 m.",
    )
    expect scenarios.read_file("grade") == "10.5,10.5\n"
  })
}

test "three decimals are the same as leaving the option out" with scenarios {
  with_site("11,9", "10,10", () => {
    asked = run_site("{options} {saving} --grade-decimals 3")
    expect asked.exit_code == 0 and asked.stdout == header + lowered_moves
    expect asked.stderr.ends_with("Lowered the grade by 0.053 m.\n")
    expect scenarios.read_file("grade") == "9.947,9.947\n"
    expect asked == run_site("{options} {saving}")
  })
}

test "a saved elevation has a digit before its point, and zero has no sign" with scenarios {
  with_site("-0.3,1\n0,-1.45", "-0.25,NA\n0.25,-1", () => {
    expect_balanced(
      "{even_soil} --missing skip --max-lower 1 --save-grade grade --grade-decimals 2",
      "haul,1,1,2,2,14.14,40000,20.000,25.000,20.000\n",
      "Lowered the grade by 0.250 m.",
    )
    expect scenarios.read_file("grade") == "-0.50,NA\n0.00,-1.25\n"
  })
}

test "the limits of ground, and a negative zero, are saved with each number of decimals"
    with scenarios {
  (decimals, saved) = each(
    (1, "-900.0,9000.0,0.0,0.0,-0.1\n"),
    (2, "-900.00,9000.00,0.00,0.00,-0.10\n"),
    (3, "-900.000,9000.000,0.000,0.000,-0.100\n"),
  )
  with_site("0,0,0,0,0", "-900,9000,-0,-0.0004,-0.1", () => {
    result = run_site("{options} {saving} --grade-decimals {decimals}")
    expect result.exit_code == 0 and scenarios.read_file("grade") == saved
  })
}

test "a limit in whole centimetres gives a grade that can be saved in them" with scenarios {
  with_site("11,9", "10,10", () => {
    expect_balanced(
      "{options} --max-lower 0.02 --save-grade grade --grade-decimals 2",
      "haul,1,1,1,2,10.00,183600,102.000,127.500,91.800\nimport,,,1,2,,12400,6.889,8.611,6.200\n",
      "Lowered the grade by 0.020 m.\n{limited}",
    )
    expect scenarios.read_file("grade") == "9.98,9.98\n"
  })
}

test "with fewer decimals, the shift is the best in whole centimetres or decimetres"
    with scenarios {
  (existing, arguments, moves, last_lines, saved) = each(
    (
      "11,9",
      "{options} --max-lower {each("0.5", "0.05")} --grade-decimals 2",
      "haul,1,1,1,2,10.00,189000,105.000,131.250,94.500\nimport,,,1,2,,1000,0.556,0.694,0.500\n",
      "Lowered the grade by 0.050 m.",
      "9.95,9.95\n",
    ),
    (
      "10.99,10.99",
      "{options} --max-raise 2 --grade-decimals 1",
      "import,,,1,1,,2000,1.111,1.389,1.000\nimport,,,1,2,,2000,1.111,1.389,1.000\n",
      "Raised the grade by 1.000 m.",
      "11.0,11.0\n",
    ),
    (
      "11,9",
      "{options} --max-lower 0.026 --grade-decimals 2",
      "haul,1,1,1,2,10.00,183600,102.000,127.500,91.800\nimport,,,1,2,,12400,6.889,8.611,6.200\n",
      "Lowered the grade by 0.020 m.\n{limited}",
      "9.98,9.98\n",
    ),
    (
      "10.3,10",
      "{even_soil} --max-raise 1 --grade-decimals 1",
      "haul,1,1,1,2,10.00,20000,10.000,12.500,10.000\nexport,1,1,,,,20000,10.000,12.500,10.000\n",
      "Raised the grade by 0.100 m.",
      "10.1,10.1\n",
    ),
  )
  with_site(existing, "10,10", () => {
    expect_balanced("{arguments} --save-grade grade", moves, last_lines)
    expect scenarios.read_file("grade") == saved
  })
}

test "a grade that would have to be rounded is refused, and the older one is kept" with scenarios {
  (existing, proposed, decimals, column, metres) = each(
    ("10,10,10", "10.5,10.55,10", 1, 2, "10.550"),   // A movable cell is too fine,
    ("10,10,10.25", "10,10,10.25", 1, 3, "10.250"),  // or a fixed one,
    ("10,NA,10", "10,-0.004,10", 2, 2, "-0.004"),    // or a skipped one.
  )
  with_site(existing, proposed, () => {
    scenarios.write_file("movable", "1,1,0\n")
    scenarios.write_file("grade", "older\n")
    expect_refusal(
      "{options} {saving} --missing skip --movable movable --grade-decimals {decimals}",
      1,
      "the proposed elevation at row 1, column {column} is {metres} m, and "
        + "--grade-decimals {decimals} would change it (use more decimals, or levels that fit)",
    )
    expect scenarios.read_file("grade") == "older\n"
  })
}

test "levels that are too fine aren't lowered to fit" with scenarios {
  with_site("10,10", "10.003,10.003", () => {
    result = run_site("{options} --max-lower 1 --save-grade grade --grade-decimals 2")
    expect result.exit_code == 1 and result.stdout == "" and scenarios.read_file("grade") is none
    expect result.stderr.contains("row 1, column 1")
  })
}

test "a bad number of decimals is refused, and nothing is saved" with scenarios {
  decimals = each("0", "4", "-1", "1.5", "two")
  with_site("11,9", "10,10", () => {
    expect_bad_option(
      "{options} --max-lower 0.02 --save-grade grade --grade-decimals {decimals}",
      "--grade-decimals",
    )
    expect scenarios.read_file("grade") is none
  })
}

test "decimals are refused without a grade to save" with scenarios {
  with_site("11,9", "10,10", () => {
    expect_refusal(
      "{options}{each("", " --max-lower 0.02")} --grade-decimals {each(1..=3)}",
      2,
      "--grade-decimals needs --save-grade (see --help)",
    )
  })
}
