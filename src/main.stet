// quake [FILE] [OPTIONS]
//
// Reads the schools' arrival times, locates the quake and prints a report.
import cli
import io
import system
import ./area { Span, SpeedSpan }
import ./csv_rows { Km }
import ./geometry
import ./ground { Grid, Speed, Speeds }
import ./old_module { OldModule }
import ./readings { Readings }
import ./report
import ./search { Margin }
import ./survey { Survey }

type Length = Km where 0 < it <= 10_000, "must be above 0, and at most 10000 km"
type SpeedStep = Km where 0.001 <= it <= 20, "must be from 0.001 to 20 km/s"
type Depths = Span where it.low >= 0, "can't start above the ground"

// Locates an earthquake from the times at which it reached four or more schools.
data Options {
  // CSV with the columns school, east_km, north_km and arrival (or standard input)
  file: cli.File?,
  // the wave's speed, or LOW:HIGH to find it, which needs five schools
  speed: area.SpeedChoice = SpeedSpan { low: 6, high: 6 },
  speed_step: SpeedStep = 0.1,  // the step from LOW to HIGH, for at most 200 speeds
  east: Span?,  // where to search, in km (default: 50 km past the schools)
  north: Span?,  // the same, to the north
  depth: Depths = Span { low: 0, high: 40 },  // the depths to search, in km
  step: Length = 0.5,  // the distance between the grid's points
  distant: Length = 10,  // how far away another location has to be to be reported
  margin: Margin = 50,  // how much worse it may fit, for each school
  check: Bool,  // also run the old search of every point, which is slow, and compare the scores
  // print one line in place of the report, with any warnings at its end, such as
  // 2027-01-06T10:15:30.013Z: east 12.5 km, north -7.5 km, depth 9 km, score 437 ms from 7 schools
  brief: Bool,
}
  where (speed.high.units - speed.low.units) / speed_step.units < 200,
    "--speed and --speed-step must give at most 200 speeds"

Options is cli.Cli {
  file as "FILE",
  speed as "--speed KM/S",
  speed_step as "--speed-step KM/S",
  east as "--east LOW:HIGH",
  north as "--north LOW:HIGH",
  depth as "--depth LOW:HIGH",
  step as "--step KM",
  distant as "--distant KM",
  margin as "--margin MS"
}

fn Options.speeds(self) -> Speeds {
  claim geometry.steps_through(result, @speed.low.units, @speed.high.units, @speed_step.units)

  ground.Axis.covering(@speed.low.units, @speed.high.units, @speed_step.units)
}

table Exit    | code: u8 {
  refused     | 1
  bad_input   | 2
  output_lost | 3
  mismatch    | 4
}

type Failure { exit: Exit, message: Text }

// Apart from --help, nothing is read or printed outside the functions whose claims describe it.
claim never uses files except [read_input]
claim never uses Stdin except [read_input]
claim never uses Stdout except [run, cli.read, cli.report]

fn read_input(options: Options) -> Readings {
  // What's parsed is the whole of the input that was named, at the speeds that were chosen.
  claim before io.reader_or_stdin(path) { path == options.file?.path() }
  claim io.reader_or_stdin.calls.size == 1 and io.Reader.read_all.calls.size <= 1
  claim before io.Reader.read_all(input, _) {
    any io.reader_or_stdin returned opened { identical(input, opened) }
  }

  claim before readings.parse(text, speeds) {
    speeds == options.speeds() and any io.Reader.read_all returned bytes { text == bytes }
  }

  claim if succeeds { readings.parse returned (result) }

  // Only too few stations are a refusal, and nothing fails without a cause.
  claim (fails Failure { exit: :refused, .. }) == (readings.parse failed survey.TooFewStations)
  claim if fails Failure(failure) { failure.exit is :refused | :bad_input }
  claim if fails {
    io.reader_or_stdin failed _
      or io.Reader.read_all failed _
      or readings.parse failed _
      or any io.Reader.read_all returned bytes { not is_utf8(bytes) }
  }

  bytes = io.reader_or_stdin(options.file?.path()).read_all() catch e {
    fail Failure { exit: :bad_input, message: "{e}" }
  }

  text = bytes.utf8() else fail Failure { exit: :bad_input, message: "the input isn't UTF-8" }
  readings.parse(text, options.speeds()) catch e {
    exit: Exit = if e is survey.TooFewStations(_) { :refused } else { :bad_input }
    fail Failure { exit, message: "{e}" }
  }
}

spec fn Options.asks_for(self, grid: Grid, tremor: Survey) -> Bool {
  easts = tremor.stations.map(station => station.place.east)
  norths = tremor.stations.map(station => station.place.north)
  area.is_asked_for(grid.east, @east, easts, @step.units)
    and area.is_asked_for(grid.north, @north, norths, @step.units)
    and geometry.steps_through(grid.depth, @depth.low.units, @depth.high.units, @step.units)
}

fn grid_for(options: Options, tremor: Survey) -> Grid {
  claim options.asks_for(result, tremor)

  step = options.step.units
  Grid {
    east: area.axis(options.east, tremor.stations.map(station => station.place.east), step),
    north: area.axis(options.north, tremor.stations.map(station => station.place.north), step),
    depth: options.depth.axis(step),
  }
}

fn check_score(tremor: Survey, grid: Grid, score: Int) {
  // The old search runs on these stations and this grid, at each of the speeds and no other.
  claim before OldModule.search(stations, speed, searched) {
    stations == tremor.stations and tremor.speeds.has(speed) and searched == grid
  }

  claim every wanted: Speed {
    if tremor.speeds.has(wanted) {
      any OldModule.search(_, speed, _) returned _ { speed == wanted }
    }
  }

  // It succeeds just when the score is the lowest of theirs.
  claim succeeds
    == ((any OldModule.search returned old_fit { old_fit.score == score })
      and (every OldModule.search returned old_fit { old_fit.score >= score }))

  claim if fails Failure(failure) { failure.exit is :mismatch }

  var old_score = Int.max_value()
  for done, speed in tremor.speeds.coordinates() {
    invariant every OldModule.search returned old_fit { old_fit.score >= old_score }
    invariant if done == 0 {
      old_score == Int.max_value()
    } else {
      any OldModule.search returned old_fit { old_fit.score == old_score }
    }

    old_score = min(old_score, OldModule.search(tremor.stations, speed, grid).score)
  }

  if old_score != score {
    fail Failure {
      exit: :mismatch,
      message: "the old search scores {old_score} ms, not {score} ms",
    }
  }
}

const agreement = "\nThe old search, which tried every point, has the same best score.\n"

// The output is this location's report or line, and nothing else. With --check, it adds that the
// old search has agreed, once it has.
spec fn is_printed(options: Options, read: Readings, grid: Grid, found: search.Location) -> Bool {
  if options.check and not (check_score(read.tremor, grid, found.best.score) returned _) {
    false
  } else if options.brief {
    any report.brief(shown_read, shown, is_checked) returned line {
      (shown_read, shown, is_checked) == (read, found, options.check) and io.printed() == line
    }
  } else {
    any report.text(shown_read, shown_grid, shown) returned text {
      (shown_read, shown_grid, shown) == (read, grid, found)
        and if options.check { io.printed() == text + agreement } else { io.printed() == text }
    }
  }
}

fn run(options: Options) {
  claim if succeeds {
    any read_input(given) returned read {
      any search.locate(tremor, grid, distant, margin) returned found {
        given == options
          and tremor == read.tremor
          and options.asks_for(grid, tremor)
          and distant == options.distant.units
          and margin == options.margin
          and is_printed(options, read, grid, found)
      }
    }
  }

  // It adds no refusal of its own, and prints nothing if the input or the check fails.
  claim if fails Failure(failure) {
    if io.write_stdout called {
      io.write_stdout failed _ and failure.exit is :output_lost
    } else {
      io.printed() == "" and (read_input(options) failed (failure) or check_score failed (failure))
    }
  }

  read = read_input(options)
  grid = grid_for(options, read.tremor)
  found = search.locate(read.tremor, grid, options.distant.units, options.margin)
  if options.check { check_score(read.tremor, grid, found.best.score) }

  var output = if options.brief {
    report.brief(read, found, options.check)
  } else {
    report.text(read, grid, found)
  }

  if options.check and not options.brief { output.add(agreement) }

  io.write_stdout(output) catch e {
    fail Failure { exit: :output_lost, message: "the output is incomplete: {e}" }
  }
}

fn main() -> u8 {
  claim cli.read<Options> called
  claim before run(options) { cli.read<Options> returned (options) and not run called }
  claim after cli.read<Options> returned _ { run called }
  claim if run returned _ { result == 0 }
  claim every run failed failure { result == failure.exit.code and result != 0 }

  options = cli.read<Options>("quake") catch e { return cli.report(e) }
  run(options) catch failure {
    return io.report(failure.exit.code, "quake: {system.unquoted_line(failure.message)}")
  }

  0
}
