// Saves the grade that was planned, for --save-grade and --grade-decimals.
//
// The command calls `check_target` before it reads anything, balances the site in the steps that
// `step_of` gives, and then calls `save`.
import cli
import file_details
import io
import /cutfill { Grid, Metres, Position, Step }
import ./failure { Failure, bad_grids, bad_option, lost_output, unreadable }

// Refuses to save the grade to an ordinary file that the run has another use for.
pub fn check_target(file: cli.File, existing: cli.File, proposed: cli.File, movable: cli.File?) {
  target = io.stat(file.path()) catch e { fail unsaved(e) }
  if target?.kind != :file { return }

  refuse_overwrite(file, existing.path(), "the existing grid")
  refuse_overwrite(file, proposed.path(), "the proposed grid")
  if movable is some(grid) { refuse_overwrite(file, grid.path(), "the movable grid") }

  // A grade that's saved to a stream is written in turn with the rest, and replaces nothing.
  if not is_stream(file) {
    refuse_overwrite(file, "/dev/stdout", "the moves")
    refuse_overwrite(file, "/dev/stderr", "the totals")
  }
}

fn refuse_overwrite(file: cli.File, other: Path, content: Str) {
  is_same = io.is_same_file(file.path(), other) catch e { fail unreadable(e) }
  if is_same {
    fail Failure { exit_code: bad_option, message: "--save-grade would overwrite {content}" }
  }
}

// Whether this is the system's link to an open stream, as /dev/stdout is, or a link to that.
fn is_stream(file: cli.File) -> Bool {
  // The name isn't enough, since one such as /proc/self/cwd/out is an ordinary file.
  entry = io.stat_no_follow(file.path()) catch e { fail unsaved(e) }
  if entry?.kind != :link { return false }
  if is_stream_name(file.text()) { return true }

  // If the link can't be read, it's safer to check it as a file.
  target = file_details.link_target(file.path()) catch _ { return false }
  is_stream_name(target)
}

// Once a stream is redirected, it's the same file as the one that it goes to, and only its name
// tells them apart. The system names the two standard streams, and lists every open one in /dev/fd.
// On Linux, all of those lead to /proc/PID/fd, which a user may name too.
fn is_stream_name(name: [u8]) -> Bool {
  ["/dev/stdout", "/dev/stderr", "/dev/fd/", "/proc/"].any(start => name.starts_with(start))
}

pub type Decimals = Int where 1 <= it <= 3

// The smallest step that can be written with that many decimals.
pub table step_of(decimals: Decimals) -> Step {
  1    => :decimetre
  2    => :centimetre
  else => :millimetre
}

// Refuses to round, since the surveyor would then stake a grade that the moves don't make.
pub fn save(file: cli.File, proposed: Grid, grade: Grid, decimals: Decimals) {
  // The shift is never what keeps a grade from being saved.
  proved require fits_decimals(grade, decimals) == fits_decimals(proposed, decimals)

  // Saving is tried for every grade that fits, and an older file is left alone by any other.
  claim (io.save_or_print called) == fits_decimals(grade, decimals)

  if first_too_fine(proposed, decimals) is some((metres, position)) {
    fail Failure {
      exit_code: bad_grids,
      message: "the proposed elevation at {position} is {metres} m, "
        + "and --grade-decimals {decimals} would change it (use more decimals, or levels that fit)",
    }
  }

  text = grid_csv(grade, decimals)
  io.save_or_print(file.path(), add => add(text)) catch e { fail unsaved(e) }
}

fn unsaved(e: io.Error) -> Failure {
  Failure { exit_code: lost_output, message: "the grade wasn't saved: {e.unquoted()}" }
}

// Whether moving the point that many places leaves each elevation a whole number.
pub spec fn fits_decimals(grid: Grid, decimals: Decimals) -> Bool {
  every elevation in grid.elevations {
    if elevation is some(metres) { metres.units * 10.pow(decimals) % 1000 == 0 }
  }
}

// Returns the first elevation that can't be written exactly with that many decimals, and its cell.
fn first_too_fine(grid: Grid, decimals: Decimals) -> (Metres, Position)? {
  claim (result is none) == fits_decimals(grid, decimals)
  claim if decimals == 3 { result is none }

  for cell, elevation in grid.elevations {
    if elevation is some(metres) and metres.units % step_of(decimals).millimetres != 0 {
      return (metres, grid.shape.position(cell))
    }
  }

  none
}

// A missing elevation is `NA`, since a blank line could be taken for spacing.
fn grid_csv(grid: Grid, decimals: Decimals) -> Text {
  proved require fits_decimals(grid, decimals)

  var text = ""
  for cell, elevation in grid.elevations {
    if elevation is some(metres) {
      text.add("{metres}")
      text.truncate(text.size - (Metres.places - decimals))  // Only zeros are dropped.
    } else {
      text.add("NA")
    }

    text.push(if (cell + 1) % grid.shape.columns == 0 { '\n' } else { ',' })
  }

  text
}
