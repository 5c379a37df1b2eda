// The command, which reads two grids, and prints a plan's moves and then its totals.
import cli
import io
import system
import /cutfill { CellSize, Density, Grid, Missing, Plan, Site, Soil }
import ./report

// Plans the soil moves that grade a site. EXISTING and PROPOSED are CSV grids of elevations in
// metres. The moves go to standard output as CSV, and the totals to standard error.
data Options {
  existing: cli.File,
  proposed: cli.File,
  cell_size: CellSize,         // the width of a square cell, to the millimetre
  bank: Density,               // the soil's density as it lies undisturbed
  loose: Density,              // its density in the truck
  compacted: Density,          // its density once it's placed
  missing: Missing = :refuse,  // what to do with a cell that lacks an elevation
}
  where loose <= bank, "--loose is greater than --bank",
    loose <= compacted, "--loose is greater than --compacted"

Options is cli.Cli {
  existing as "EXISTING",
  proposed as "PROPOSED",
  cell_size as "--cell-size METRES",
  bank as "--bank KG_PER_M3",
  loose as "--loose KG_PER_M3",
  compacted as "--compacted KG_PER_M3",
  missing as "--missing"
}

type Failure { exit_code: u8, message: Text }

const bad_grids = 1
const unreadable_file = 2
const lost_output = 3

fn read_grid(file: cli.File) -> Grid {
  text = io.read_text(file.path()) catch e {
    fail Failure { exit_code: unreadable_file, message: "{e.unquoted()}" }
  }

  Grid.from_csv(text) catch e {
    fail Failure { exit_code: bad_grids, message: "{file}: {e}" }
  }
}

fn read_site(options: Options) -> Site {
  existing = read_grid(options.existing)
  proposed = read_grid(options.proposed)
  soil = Soil { bank: options.bank, loose: options.loose, compacted: options.compacted }
  Site.new(existing, proposed, options.cell_size, soil, options.missing) catch e {
    hint = if e is :missing_elevation(_, _) {
      " (--missing skip leaves such cells out)"
    } else {
      ""
    }

    fail Failure { exit_code: bad_grids, message: "{e}{hint}" }
  }
}

fn run(options: Options) {
  // A run succeeds only if the moves and the totals were both written, and no write was lost.
  claim if succeeds { io.with_stdout returned _ and Stderr.write returned :done }
  claim if succeeds {
    io.with_stdout never failed and Stderr.write never returned :failed(_)
  }

  site = read_site(options)
  plan = Plan.new(site)
  io.with_stdout(add => {
    add(report.moves_header)
    for move in plan.moves { add(report.move_line(site, move)) }
  }) catch e {
    fail Failure { exit_code: lost_output, message: "the moves are incomplete: {e}" }
  }

  // `io.print_error` would ignore a failure.
  if Stderr.write(report.summary(site, plan)) is :failed(_) {
    fail Failure { exit_code: lost_output, message: "the totals are incomplete" }
  }
}

fn main() -> u8 {
  options = cli.read<Options>("cutfill") catch e { return cli.report(e) }
  run(options) catch e {
    return io.report(e.exit_code, "cutfill: {system.unquoted_line(e.message)}")
  }

  0
}
