// The command, which reads two grids, and prints a plan's moves and then its totals.
import cli
import file_details
import io
import system
import /cutfill {
  CellSize, Density, Grid, GridError, Limit, Limits, Missing, MovableError, Plan, Regrade, Site,
  SiteError, Soil,
}
import ./report { Decimals }

// Plans the soil moves that grade a site. EXISTING and PROPOSED are CSV grids of elevations in
// metres. The moves go to standard output as CSV, and the totals to standard error. With
// --max-raise or --max-lower, the grade is first shifted to balance the site.
data Options {
  existing: cli.File,
  proposed: cli.File,
  cell_size: CellSize,  // the width of a square cell, to the millimetre
  bank: Density,  // the soil's density as it lies undisturbed
  loose: Density,  // its density in the truck
  compacted: Density,  // its density once it's placed
  missing: Missing = :refuse,  // what to do with a cell that lacks an elevation
  max_raise: Limit?,  // balance the site, raising the grade by at most this
  max_lower: Limit?,  // balance the site, lowering the grade by at most this
  movable: cli.File?,  // a grid with 1 where the grade may move, and 0 where it's fixed
  save_grade: cli.File?,  // where to write the grade that was planned
  grade_decimals: Decimals?,  // its decimals, 3 by default; 2 shifts by whole cm, and 1 by whole dm
}
  where loose <= bank, "--loose is greater than --bank",
    loose <= compacted, "--loose is greater than --compacted",
    movable is none or max_raise is not none or max_lower is not none,
    "--movable needs --max-raise or --max-lower",
    save_grade is none or max_raise is not none or max_lower is not none,
    "--save-grade needs --max-raise or --max-lower",
    grade_decimals is none or save_grade is not none, "--grade-decimals needs --save-grade"

Options is cli.Cli {
  existing as "EXISTING",
  proposed as "PROPOSED",
  cell_size as "--cell-size METRES",
  bank as "--bank KG_PER_M3",
  loose as "--loose KG_PER_M3",
  compacted as "--compacted KG_PER_M3",
  missing as "--missing",
  max_raise as "--max-raise METRES",
  max_lower as "--max-lower METRES",
  movable as "--movable FILE",
  save_grade as "--save-grade FILE",
  grade_decimals as "--grade-decimals N"
}

type Failure { exit_code: u8, message: Text }

const bad_grids = 1
const bad_option = 2
const unreadable_file = 2
const lost_output = 3

fn unreadable(e: io.Error) -> Failure {
  Failure { exit_code: unreadable_file, message: "{e.unquoted()}" }
}

fn unsaved(e: io.Error) -> Failure {
  Failure { exit_code: lost_output, message: "the grade wasn't saved: {e.unquoted()}" }
}

// Refuses to save the grade to an ordinary file that the run has another use for.
fn check_grade_file(file: cli.File, options: Options) {
  target = io.stat(file.path()) catch e { fail unsaved(e) }
  if target?.kind != :file { return }

  refuse_overwrite(file, options.existing.path(), "the existing grid")
  refuse_overwrite(file, options.proposed.path(), "the proposed grid")
  if options.movable is some(grid) { refuse_overwrite(file, grid.path(), "the movable grid") }

  // A grade that's saved to a stream is written in turn with the rest, and replaces nothing.
  if not is_stream(file) {
    refuse_overwrite(file, "/dev/stdout", "the moves")
    refuse_overwrite(file, "/dev/stderr", "the totals")
  }
}

// Whether this is the system's link to an open stream, as /dev/stdout is, or a link to that.
fn is_stream(file: cli.File) -> Bool {
  entry = io.stat_no_follow(file.path()) catch e { fail unsaved(e) }
  if entry?.kind != :link { return false }
  if is_stream_name(file.text()) { return true }

  // If the link can't be read, it's safer to check it as a file.
  target = file_details.link_target(file.path()) catch _ { return false }
  is_stream_name(target)
}

fn is_stream_name(name: [u8]) -> Bool {
  ["/dev/stdout", "/dev/stderr", "/dev/fd/", "/proc/"].any(start => name.starts_with(start))
}

fn refuse_overwrite(file: cli.File, other: Path, content: Str) {
  is_same = io.is_same_file(file.path(), other) catch e { fail unreadable(e) }
  if is_same {
    fail Failure { exit_code: bad_option, message: "--save-grade would overwrite {content}" }
  }
}

// `content` says what a cell should hold.
fn read_grid(file: cli.File, content: Str = "an elevation in metres") -> Grid {
  text = io.read_text(file.path()) catch e { fail unreadable(e) }
  Grid.from_csv(text) catch e {
    reason = if e is GridError(:not_an_elevation(at)) { "{at} isn't {content}" } else { "{e}" }
    fail Failure { exit_code: bad_grids, message: "{file}: {reason}" }
  }
}

// Reads the site, and if that was asked for, balances it and saves its grade. Returns the site to
// plan, and the lines that end its totals.
fn prepare_site(options: Options) -> (Site, Text) {
  existing = read_grid(options.existing)
  proposed = read_grid(options.proposed)
  soil = Soil { bank: options.bank, loose: options.loose, compacted: options.compacted }
  if options.max_raise is none and options.max_lower is none {
    site = Site.new(existing, proposed, options.cell_size, soil, options.missing) catch e {
      fail refusal(e)
    }

    return (site, "")
  }

  decimals = options.grade_decimals else 3
  limits = Limits {
    max_raise: options.max_raise else 0,
    max_lower: options.max_lower else 0,
    step: report.step_of(decimals),
  }

  movable = options.movable.map(file => read_grid(file, "1 or 0"))
  regrade = Regrade.new(
    existing, proposed, options.cell_size, soil, limits, options.missing, movable,
  ) catch e {
    fail match e {
      SiteError(reason) => refusal(reason)
      MovableError(reason) => Failure { exit_code: bad_grids, message: "{reason}" }
    }
  }

  // Nothing refuses the run once the grade is saved, and planning can take minutes, so a bad name
  // is found first.
  if options.save_grade is some(file) { save_grade(file, proposed, regrade.grade, decimals) }

  shift_lines = report.shift_lines(regrade)
  (regrade.site, shift_lines)
}

fn refusal(e: SiteError) -> Failure {
  hint = if e is :missing_elevation(_, _) { " (--missing skip leaves such cells out)" } else { "" }
  Failure { exit_code: bad_grids, message: "{e}{hint}" }
}

// Refuses to round, since the surveyor would then stake a grade that the moves don't make.
fn save_grade(file: cli.File, proposed: Grid, grade: Grid, decimals: Decimals) {
  // The shift is never what keeps a grade from being saved.
  proved require report.fits_decimals(grade, decimals) == report.fits_decimals(proposed, decimals)

  // Saving is tried for every grade that fits, and an older file is left alone by any other.
  claim (io.save_or_print called) == report.fits_decimals(grade, decimals)

  if report.first_too_fine(proposed, decimals) is some((metres, position)) {
    fail Failure {
      exit_code: bad_grids,
      message: "the proposed elevation at {position} is {metres} m, "
        + "and --grade-decimals {decimals} would change it (use more decimals, or levels that fit)",
    }
  }

  text = report.grid_csv(grade, decimals)
  io.save_or_print(file.path(), add => add(text)) catch e { fail unsaved(e) }
}

fn run(options: Options) {
  // A run succeeds only if the moves and the totals were both written, and no write was lost.
  claim if succeeds { io.with_stdout returned _ and Stderr.write returned :done }
  claim if succeeds {
    io.with_stdout never failed and Stderr.write never returned :failed(_)
  }

  // Only a site that was accepted has its grade saved, and if that fails, nothing is printed.
  claim before io.save_or_print(_, _) { Regrade.new returned _ }
  claim if io.save_or_print failed {
    fails and Plan.new never called and Stderr.write never called
  }

  claim if succeeds and options.save_grade is not none { io.save_or_print returned _ }
  claim before io.save_or_print(_, _) { check_grade_file returned _ }

  // What's written out is the grade that was planned, unrounded, with the decimals asked for.
  claim before report.grid_csv(grade, decimals) {
    decimals == (options.grade_decimals else 3)
      and any Regrade.new returned regrade { grade == regrade.grade }
  }

  if options.save_grade is some(file) { check_grade_file(file, options) }
  (site, shift_lines) = prepare_site(options)
  plan = Plan.new(site)
  io.with_stdout(add => {
    add(report.moves_header)
    for move in plan.moves { add(report.move_line(site, move)) }
  }) catch e {
    fail Failure { exit_code: lost_output, message: "the moves are incomplete: {e}" }
  }

  // `io.print_error` would ignore a failure.
  if Stderr.write(report.summary(site, plan) + shift_lines) is :failed(_) {
    fail Failure { exit_code: lost_output, message: "the totals are incomplete" }
  }
}

fn main() -> u8 {
  options = cli.read<Options>("cutfill") catch e { return cli.report(e) }
  run(options) catch e {
    return io.report(e.exit_code, "cutfill: {system.unquoted_line(e.message)}")
  }

  0
}
