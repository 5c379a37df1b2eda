// Runs the command on generated sites, and checks all that it prints against the numbers that it
// was given. Nothing here calls the library, so the two can't share a mistake.
import csv
import random
import server/scenarios { CommandResult, run_command }
import ./command { run_site, with_site }

type Side = Int where 1 <= it <= 5
type Width = Int where 1 <= it <= 20_000
type Density = Int where 1 <= it <= 3000
type Depth = Int where 0 <= it <= 5000
type Places = Int where 1 <= it <= 3

type Thousandths = Decimal(3)
type Kilograms = Decimal(9)  // Its units are micrograms.

// Lengths are in millimetres, and the elevations are listed a row at a time.
data Job {
  columns: Side,
  width: Width,
  bank: Density,
  loose: Density,
  compacted: Density,
  existing: List<Int?>,
  proposed: List<Int?>,
}

// `elevations` has the existing ones, and then as many proposed ones.
fn Job.new(
  columns: Side,
  width: Width,
  bank: Density,
  loose: Density,
  compacted: Density,
  elevations: [Int?],
) -> Job {
  cells = elevations.size / 2
  (existing, proposed) = (elevations[..cells], elevations[cells..])
  Job { columns, width, bank, loose, compacted, existing, proposed }
}

fn draw_elevations(edit rng: random.Rng, count: Size, depth: Depth) -> List<Int?> {
  List<Int?>.filled_by(count, _ => if rng.chance(0.05) { none } else { rng.between(-depth, depth) })
}

fn level_text(mm: Int, decimals: Places) -> Text {
  digits = mm.abs() % 1000 / 10.pow(3 - decimals)
  "{if mm < 0 { "-" } else { "" }}{mm.abs() / 1000}.{digits.zero_pad(decimals)}"
}

// This leaves out the last line feed.
fn Job.csv_of(self, elevations: [Int?], decimals: Places = 3) -> Text {
  levels = elevations.map(level => level.map(mm => level_text(mm, decimals)) else "NA")
  levels.chunks(@columns).map(row => row.join(",")).join("\n")
}

fn Job.with_files(self, scene: fn()) { with_site(@csv_of(@existing), @csv_of(@proposed), scene) }

fn Job.options(self) -> Text {
  soil = "--bank {@bank} --loose {@loose} --compacted {@compacted}"
  "--cell-size {Thousandths.units(@width)} {soil} --missing skip"
}

// The micrograms between two elevations of a cell, if `top` is the higher.
fn Job.weigh(self, top: Int?, bottom: Int?, density: Density) -> Int {
  (some(high), some(low)) = (top, bottom) else return 0
  max(high - low, 0) * @width * @width * density
}

fn Job.skipped_cells(self) -> Int {
  List
    .filled_by(@existing.size, cell => @existing[cell] is none or @proposed[cell] is none)
    .count(is_gap => is_gap)
}

fn number(text: Str) -> F64 { text.to_float() else panic("{text} isn't a number") }

fn whole_number(text: Str) -> Int { text.to_int() else panic("{text} isn't a whole number") }

// Reads a printed mass, and expects its bank, loose and compacted volumes after it.
fn Job.read_micrograms(self, fields: [Text]) -> Int {
  expect fields.size == 4
  mass = Kilograms.read(fields[0]) else panic("{fields[0]} isn't a mass")
  for at, density in [@bank, @loose, @compacted] {
    volume = Thousandths.read(fields[at + 1]) else panic("{fields[at + 1]} isn't a volume")
    litre = density * 1_000_000
    expect 2 * (volume.units * litre - mass.units).abs() <= litre
  }

  mass.units
}

// Returns none for an end of a move that's off the site.
fn Job.read_cell(self, row: Str, column: Str) -> Int? {
  if row == "" and column == "" { return none }
  expect 1 <= whole_number(column) <= @columns
  (whole_number(row) - 1) * @columns + whole_number(column) - 1
}

fn Job.expect_report(self, moves: Str, totals: Str) {
  cells = @existing.size
  var to_dig = List.filled_by(cells, cell => @weigh(@existing[cell], @proposed[cell], @bank))
  var to_place = List.filled_by(cells, cell => @weigh(@proposed[cell], @existing[cell], @compacted))
  (dug, placed) = (to_dig.sum(), to_place.sum())

  var imported = 0, exported = 0, haulage = 0.0
  for fields in csv.rows(moves, ',')[1..] {
    from = @read_cell(fields[1], fields[2])
    to = @read_cell(fields[3], fields[4])
    mass = @read_micrograms(fields[6..])
    expect mass > 0
    if from is some(cell) { to_dig[cell] -= mass } else { imported += mass }
    if to is some(cell) { to_place[cell] -= mass } else { exported += mass }
    if (from, to) is (some(start), some(end)) {
      down = F64(start / @columns - end / @columns)
      metres = down.hypot(F64(start % @columns - end % @columns)) * F64(@width) / 1000.0
      expect fields[0] == "haul" and (number(fields[5]) - metres).abs() <= 0.005001
      expect imported == 0 and exported == 0  // Hauls are listed first.
      haulage += F64(mass) * metres
    } else {
      expect fields[0] == if from is none { "import" } else { "export" }
      expect fields[5] == ""
    }
  }

  expect to_dig.all(left => left == 0) and to_place.all(left => left == 0)
  expect imported == max(placed - dug, 0) and exported == max(dug - placed, 0)

  lines = totals.lines()
  expect @read_micrograms(words_after(lines[1], "dug")) == dug
  expect @read_micrograms(words_after(lines[2], "brought in")) == imported
  expect @read_micrograms(words_after(lines[3], "placed")) == placed
  expect @read_micrograms(words_after(lines[4], "hauled away")) == exported
  expect lines[6]
    == if dug < placed {
      "The site is short: bring in {words_after(lines[2], "brought in")[2]} loose m³."
    } else if dug > placed {
      "The site has a surplus: haul away {words_after(lines[4], "hauled away")[2]} loose m³."
    } else {
      "The site balances."
    }

  var line_count = 7
  if min(dug, placed) > 0 {
    average = number(words_after(lines[line_count], "The average haul within the site is")[0])
    expect (average - haulage / F64(min(dug, placed))).abs() <= 0.005001
    line_count += 1
  }

  skipped = @skipped_cells()
  if skipped > 0 {
    expect whole_number(words_after(lines[line_count], "Left out")[0]) == skipped
    line_count += 1
  }

  expect lines.size == line_count
}

fn words_after(line: Str, start: Str) -> List<Text> {
  rest = line.strip_prefix(start) else panic("{line} doesn't start with {start}")
  rest.words().map(word => Text(word))
}

test "the printed moves bring the site to grade, and every printed number agrees with them" (
  rows: Side,
  columns: Side,
  width: Width,
  bank: Density,
  compacted: Density,
  depth: Depth,
  seed: u32,
) with scenarios {
  var rng = random.new(seed)
  loose = rng.between(1, min(bank, compacted))
  elevations = draw_elevations(edit rng, 2 * rows * columns, depth)
  job = Job.new(columns, width, bank, loose, compacted, elevations)
  job.with_files(() => {
    result = run_site(job.options())
    if job.skipped_cells() == rows * columns {
      expect result
        == CommandResult { exit_code: 1, stderr: "cutfill: every cell has a missing elevation\n" }
    } else {
      expect result.exit_code == 0
      job.expect_report(result.stdout, result.stderr)
    }
  })
}

// The marks are the movable grid's, and so are 0 or 1000 mm.
data Balancing { marks: List<Int?>, max_raise: Int, max_lower: Int, decimals: Places? = none }

fn Balancing.step(self) -> Int { 10.pow(3 - (@decimals else 3)) }

fn Job.shifted(self, marks: [Int?], shift: Int) -> Job {
  proposed = List<Int?>.filled_by(marks.size, cell => {
    @proposed[cell].map(mm => if marks[cell] == 0 { mm } else { mm + shift })
  })

  Job { ..self, proposed }
}

// The micrograms to bring in or haul away.
fn Job.imbalance(self) -> Int {
  surpluses = List.filled_by(@existing.size, cell => {
    @weigh(@existing[cell], @proposed[cell], @bank)
      - @weigh(@proposed[cell], @existing[cell], @compacted)
  })

  surpluses.sum().abs()
}

// Tries each shift of whole steps. Returns the best, and the lines that should tell of it.
fn Job.best_shift(self, balancing: Balancing) -> (Int, Text) {
  Balancing { marks, max_raise, max_lower, .. } = balancing
  step = balancing.step()
  var allowed = List<(Int, Int, Int)>(), others = List<Int>()
  for shift in -max_lower - step..=max_raise + step {
    if shift % step != 0 { continue }
    left = @shifted(marks, shift).imbalance()
    if -max_lower <= shift <= max_raise {
      allowed.push((left, shift.abs(), shift))
    } else {
      others.push(left)
    }
  }

  (least, distance, best) = allowed.sorted()[0]
  var lines = match best.sign() {
    1 => "Raised the grade by {Thousandths.units(distance)} m.\n"
    -1 => "Lowered the grade by {Thousandths.units(distance)} m.\n"
    else => "Kept the grade as proposed.\n"
  }

  if others.any(left => left < least) { lines.add("A limit keeps the site from balancing.\n") }
  (best, lines)
}

// Runs the command, which saves the grade as the file "grade".
fn Job.run_balancing(self, balancing: Balancing) -> CommandResult {
  scenarios.write_file("movable", "{@csv_of(balancing.marks)}\n")
  run_site(
    "{@options()} --movable movable --save-grade grade"
      + " --max-raise {Thousandths.units(balancing.max_raise)}"
      + " --max-lower {Thousandths.units(balancing.max_lower)}"
      + (balancing.decimals.map(decimals => " --grade-decimals {decimals}") else "")
  )
}

// Expects that run to have saved the best grade, and printed what planning that file does.
fn Job.expect_best_grade(self, balancing: Balancing, result: CommandResult) {
  (best, last_lines) = @best_shift(balancing)
  graded = @shifted(balancing.marks, best)
  expect scenarios.read_file("grade") == "{@csv_of(graded.proposed, balancing.decimals else 3)}\n"

  again = run_command("existing grade {@options()}")
  graded.expect_report(again.stdout, again.stderr)
  expect result == CommandResult { stdout: again.stdout, stderr: again.stderr + last_lines }
}

type Reach = Int where 0 <= it <= 60

test "the best shift is told, saved and planned, and the saved grade gives the same plan" (
  rows: Side,
  columns: Side,
  width: Width,
  bank: Density,
  compacted: Density,
  max_raise: Reach,
  max_lower: Reach,
  seed: u32,
) with scenarios {
  var rng = random.new(seed)
  loose = rng.between(1, min(bank, compacted))
  cells = rows * columns
  elevations = draw_elevations(edit rng, 2 * cells, depth: 30)
  job = Job.new(columns, width, bank, loose, compacted, elevations)
  marks = List<Int?>.filled_by(cells, _ => if rng.chance(0.7) { 1000 } else { 0 })
  balancing = Balancing { marks, max_raise, max_lower }

  var can_move = false
  for cell, mark in marks {
    if mark != 0 and job.existing[cell] is not none and job.proposed[cell] is not none {
      can_move = true
    }
  }

  job.with_files(() => {
    result = job.run_balancing(balancing)
    if can_move {
      job.expect_best_grade(balancing, result)
    } else {
      expect result.exit_code == 1 and result.stdout == "" and scenarios.read_file("grade") is none
    }
  })
}

test "a site is refused just if a proposed level is too fine, and otherwise shifts by whole steps" (
  rows: Side,
  columns: Side,
  depth: Depth,
  seed: u32,
) with scenarios {
  // Nearly all the proposed levels are whole centimetres or decimetres, so both outcomes are
  // common.
  (decimals, unit) = (each(1..=3), each(10, 100))
  var rng = random.new(seed)
  cells = rows * columns
  elevations = List<Int?>.filled_by(2 * cells, at => {
    mm = rng.between(-depth, depth)
    if at % cells > 0 and rng.chance(0.05) {
      none
    } else if at < cells or rng.chance(0.03) {
      mm
    } else {
      mm / unit * unit
    }
  })

  marks = List<Int?>.filled_by(cells, cell => if cell == 0 or rng.chance(0.7) { 1000 } else { 0 })
  (max_raise, max_lower) = (rng.between(0, 5 * unit), rng.between(0, 5 * unit))
  (width, bank, loose, compacted) = (10_000, 1800, 1440, 2000)
  job = Job.new(columns, width, bank, loose, compacted, elevations)
  balancing = Balancing { marks, max_raise, max_lower, decimals }
  too_fine = job.proposed.find_where(level => level is some(mm) and mm % balancing.step() != 0)

  job.with_files(() => {
    scenarios.write_file("grade", "older\n")
    result = job.run_balancing(balancing)
    if too_fine is some(cell) {
      expect result.exit_code == 1 and result.stdout == ""
      expect result.stderr.contains("row {cell / columns + 1}, column {cell % columns + 1} ")
      expect result.stderr.contains("--grade-decimals")
        and scenarios.read_file("grade") == "older\n"
    } else {
      job.expect_best_grade(balancing, result)
    }
  })
}
