// The command, which reads two grids, and prints a plan's moves and then its totals.
import cli
import io
import system
import /cutfill {
  CellSize, Density, Grid, GridError, Limit, Limits, Missing, MovableError, Plan, Regrade, Site,
  SiteError, Soil,
}
import ./failure { Failure, bad_grids, lost_output, unreadable }
import ./grade_file { Decimals }
import ./report

// Plans the soil moves that grade a site. EXISTING and PROPOSED are CSV grids of elevations in
// metres. The moves go to standard output as CSV, and the totals to standard error. With
// --max-raise or --max-lower, the grade is first shifted to balance the site.
data Options {
  existing: cli.File,
  proposed: cli.File,
  cell_size: CellSize,  // the width of a square cell, to the millimetre
  bank: Density,  // the soil's density as it lies undisturbed
  loose: Density,  // its density in the truck
  compacted: Density,  // its density once it's placed
  missing: Missing = :refuse,  // what to do with a cell that lacks an elevation
  max_raise: Limit?,  // balance the site, raising the grade by at most this
  max_lower: Limit?,  // balance the site, lowering the grade by at most this
  movable: cli.File?,  // a grid with 1 where the grade may move, and 0 where it's fixed
  save_grade: cli.File?,  // where to write the grade that was planned
  grade_decimals: Decimals?,  // its decimals, 3 by default; 2 shifts by whole cm, and 1 by whole dm
}
  where loose <= bank, "--loose is greater than --bank",
    loose <= compacted, "--loose is greater than --compacted",
    movable is none or is_balancing(max_raise, max_lower),
    "--movable needs --max-raise or --max-lower",
    save_grade is none or is_balancing(max_raise, max_lower),
    "--save-grade needs --max-raise or --max-lower",
    grade_decimals is none or save_grade is not none, "--grade-decimals needs --save-grade"

Options is cli.Cli {
  existing as "EXISTING",
  proposed as "PROPOSED",
  cell_size as "--cell-size METRES",
  bank as "--bank KG_PER_M3",
  loose as "--loose KG_PER_M3",
  compacted as "--compacted KG_PER_M3",
  missing as "--missing",
  max_raise as "--max-raise METRES",
  max_lower as "--max-lower METRES",
  movable as "--movable FILE",
  save_grade as "--save-grade FILE",
  grade_decimals as "--grade-decimals N"
}

// Either limit turns balancing on, even if it's 0.
fn is_balancing(max_raise: Limit?, max_lower: Limit?) -> Bool {
  max_raise is not none or max_lower is not none
}

fn Options.soil(self) -> Soil { Soil { bank: @bank, loose: @loose, compacted: @compacted } }

fn Options.decimals(self) -> Decimals { @grade_decimals else 3 }

fn Options.limits(self) -> Limits {
  Limits {
    max_raise: @max_raise else 0,
    max_lower: @max_lower else 0,
    step: grade_file.step_of(@decimals()),
  }
}

// `content` says what a cell should hold.
fn read_grid(file: cli.File, content: Str = "an elevation in metres") -> Grid {
  text = io.read_text(file.path()) catch e { fail unreadable(e) }
  Grid.from_csv(text) catch e {
    reason = if e is GridError(:not_an_elevation(at)) { "{at} isn't {content}" } else { "{e}" }
    fail Failure { exit_code: bad_grids, message: "{file}: {reason}" }
  }
}

// The site at the grade that's proposed.
fn compare(existing: Grid, proposed: Grid, options: Options) -> Site {
  Site.new(existing, proposed, options.cell_size, options.soil(), options.missing) catch e {
    fail refusal(e)
  }
}

// The site at the grade that balances it best. This reads the movable grid, if there is one.
fn balance(existing: Grid, proposed: Grid, options: Options) -> Regrade {
  movable = options.movable.map(file => read_grid(file, "1 or 0"))
  Regrade.new(
    existing,
    proposed,
    options.cell_size,
    options.soil(),
    options.limits(),
    options.missing,
    movable,
  ) catch e {
    fail match e {
      SiteError(reason) => refusal(reason)
      MovableError(reason) => Failure { exit_code: bad_grids, message: "{reason}" }
    }
  }
}

fn refusal(e: SiteError) -> Failure {
  hint = if e is :missing_elevation(_, _) { " (--missing skip leaves such cells out)" } else { "" }
  Failure { exit_code: bad_grids, message: "{e}{hint}" }
}

fn print_plan(site: Site, plan: Plan, shift_lines: Str) {
  io.with_stdout(add => {
    add(report.moves_header)
    for move in plan.moves { add(report.move_line(site, move)) }
  }) catch e {
    fail Failure { exit_code: lost_output, message: "the moves are incomplete: {e}" }
  }

  // `io.print_error` would ignore a failure.
  if Stderr.write(report.summary(site, plan) + shift_lines) is :failed(_) {
    fail Failure { exit_code: lost_output, message: "the totals are incomplete" }
  }
}

fn run(options: Options) {
  // A run succeeds only if the moves and the totals were both written, and no write was lost.
  claim if succeeds { io.with_stdout returned _ and Stderr.write returned :done }
  claim if succeeds {
    io.with_stdout never failed and Stderr.write never returned :failed(_)
  }

  // Only a site that was accepted has its grade saved, and if that fails, nothing is printed.
  claim before io.save_or_print(_, _) { Regrade.new returned _ }
  claim if io.save_or_print failed {
    fails and Plan.new never called and Stderr.write never called
  }

  claim if succeeds and options.save_grade is not none { io.save_or_print returned _ }
  claim before io.save_or_print(_, _) { grade_file.check_target returned _ }

  // What's written out is the grade that was planned, unrounded, with the decimals asked for.
  claim before grade_file.grid_csv(grade, decimals) {
    decimals == (options.grade_decimals else 3)
      and any Regrade.new returned regrade { grade == regrade.grade }
  }

  if options.save_grade is some(file) {
    grade_file.check_target(file, options.existing, options.proposed, options.movable)
  }

  // The grids are freed at the end of this block, since planning needs a lot of memory.
  (site, shift_lines) = {
    existing = read_grid(options.existing)
    proposed = read_grid(options.proposed)
    if is_balancing(options.max_raise, options.max_lower) {
      regrade = balance(existing, proposed, options)

      // Nothing refuses the run once the grade is saved, and planning can take minutes, so a bad
      // name is found first.
      if options.save_grade is some(file) {
        grade_file.save(file, proposed, regrade.grade, options.decimals())
      }

      lines = report.shift_lines(regrade)
      (regrade.site, lines)
    } else {
      (compare(existing, proposed, options), "")
    }
  }

  print_plan(site, Plan.new(site), shift_lines)
}

fn main() -> u8 {
  options = cli.read<Options>("cutfill") catch e { return cli.report(e) }
  run(options) catch e {
    return io.report(e.exit_code, "cutfill: {system.unquoted_line(e.message)}")
  }

  0
}
