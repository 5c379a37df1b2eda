// Helpers for the tests that run the real main on a simulated machine.
import server/scenarios { CommandResult, run_command }
import ./main

// The width of a cell and the densities, for a soil that shrinks and for one that doesn't.
pub const options = "--cell-size 10 --bank 1800 --loose 1440 --compacted 2000"
pub const even_soil = "--cell-size 10 --bank 2000 --loose 1600 --compacted 2000"

pub const flat = "10,10\n10,10"
pub const slope = "11,10\n10,9"

pub const header =
  "kind,from_row,from_column,to_row,to_column,distance_m,mass_kg,bank_m3,loose_m3,compacted_m3\n"

// The moves that take 11,9 to 10,10.
pub const haul_and_import = "haul,1,1,1,2,10.00,180000,100.000,125.000,90.000\n"
  + "import,,,1,2,,20000,11.111,13.889,10.000\n"

// The moves that take 11,9 to 9.947,9.947.
pub const lowered_moves =
  "haul,1,1,1,2,10.00,189400,105.222,131.528,94.700\n" + "export,1,1,,,,140,0.078,0.097,0.070\n"

pub const limited = "A limit keeps the site from balancing."

// Saves the grids as the files "existing" and "proposed", each with a last line feed.
pub fn with_site(existing: Str, proposed: Str, scene: fn()) {
  scenarios.run(
    main.main,
    autostart: false,
    files: [("existing", "{existing}\n"), ("proposed", "{proposed}\n")],
    scene,
  )
}

// This and the helpers below run the command on those two files. `arguments` are the rest.
pub fn run_site(arguments: Str) -> CommandResult { run_command("existing proposed {arguments}") }

pub fn expect_plan(arguments: Str, moves: Str, in_totals: Str) {
  result = run_site(arguments)
  expect result.exit_code == 0 and result.stdout == header + moves
  expect result.stderr.contains(in_totals)
}

pub fn expect_balanced(arguments: Str, moves: Str, last_lines: Str) {
  result = run_site(arguments)
  expect result.exit_code == 0 and result.stdout == header + moves
  expect result.stderr.ends_with(".\n{last_lines}\n")
}

pub fn expect_refusal(arguments: Str, exit_code: u8, message: Str) {
  expect run_site(arguments) == CommandResult { exit_code, stderr: "cutfill: {message}\n" }
}

// The rest of the message is the `cli` library's.
pub fn expect_bad_option(arguments: Str, name: Str) {
  result = run_site(arguments)
  expect result.exit_code == 2 and result.stdout == ""
  expect result.stderr.lines()[0].contains(name)
}
