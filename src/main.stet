// quake [FILE] [OPTIONS]
//
// Reads the schools' arrival times, locates the quake and prints a report.
import cli
import csv
import io
import system
import ./area { Span }
import ./geometry
import ./ground { Grid }
import ./old_module { OldModule }
import ./readings { Km, Readings }
import ./report
import ./search { Margin }
import ./survey { Survey }

type Length = Km where 0 < it <= 10_000, "must be above 0, and at most 10000 km"
type KmPerSecond = Km where 0.1 <= it <= 20, "must be from 0.1 to 20 km/s"
type Depths = Span where it.low >= 0, "can't start above the ground"

// Locates an earthquake from the times at which it reached four or more schools.
data Options {
  // CSV with the columns school, east_km, north_km and arrival (or standard input)
  file: cli.File?,
  speed: KmPerSecond = 6,  // the wave's speed
  east: Span?,  // where to search, in km (default: 50 km past the schools)
  north: Span?,  // the same, to the north
  depth: Depths = Span { low: 0, high: 40 },  // the depths to search, in km
  step: Length = 0.5,  // the distance between the grid's points
  distant: Length = 10,  // how far away another location has to be to be reported
  margin: Margin = 50,  // how much worse it may fit, for each school
  check: Bool,  // also run the old search of every point, which is slow, and compare the scores
}

Options is cli.Cli {
  file as "FILE",
  speed as "--speed KM/S",
  east as "--east LOW:HIGH",
  north as "--north LOW:HIGH",
  depth as "--depth LOW:HIGH",
  step as "--step KM",
  distant as "--distant KM",
  margin as "--margin MS"
}

table Exit    | code: u8 {
  refused     | 1
  bad_input   | 2
  output_lost | 3
  mismatch    | 4
}

type Failure { exit: Exit, message: Text }

fn read_input(options: Options) -> Readings {
  bytes = io.reader_or_stdin(options.file?.path()).read_all() catch e {
    fail Failure { exit: :bad_input, message: "{e}" }
  }

  text = bytes.utf8() else fail Failure { exit: :bad_input, message: "the input isn't UTF-8" }
  readings.parse(text, options.speed.units) catch e {
    fail match e {
      survey.TooFewStations(few) => Failure {
        exit: :refused,
        message: "too few stations: {few.places} of the {survey.min_stations} different places needed",
      }
      readings.TooFarApart(apart) => Failure {
        exit: :bad_input,
        message: "the arrival at {apart.later} is more than a day after the one at {apart.first}",
      }
      csv.ParseError(problem) => Failure { exit: :bad_input, message: "{problem}" }
      csv.RecordError(problem) => Failure { exit: :bad_input, message: "{problem}" }
    }
  }
}

spec fn Options.asks_for(self, grid: Grid, tremor: Survey) -> Bool {
  easts = tremor.stations.map(station => station.place.east)
  norths = tremor.stations.map(station => station.place.north)
  area.is_asked_for(grid.east, @east, easts, @step.units)
    and area.is_asked_for(grid.north, @north, norths, @step.units)
    and geometry.steps_through(grid.depth, @depth.low.units, @depth.high.units, @step.units)
}

fn grid_for(options: Options, tremor: Survey) -> Grid {
  claim options.asks_for(result, tremor)

  step = options.step.units
  Grid {
    east: area.axis(options.east, tremor.stations.map(station => station.place.east), step),
    north: area.axis(options.north, tremor.stations.map(station => station.place.north), step),
    depth: options.depth.axis(step),
  }
}

fn check_score(tremor: Survey, grid: Grid, score: Int) {
  old_score = OldModule.search(tremor.stations, tremor.speed, grid).score
  if old_score != score {
    fail Failure {
      exit: :mismatch,
      message: "the old search scores {old_score} ms, not {score} ms",
    }
  }
}

fn run(options: Options) {
  read = read_input(options)
  grid = grid_for(options, read.tremor)
  found = search.locate(read.tremor, grid, options.distant.units, options.margin)
  var output = report.text(read, grid, found)
  if options.check {
    check_score(read.tremor, grid, found.best.score)
    output.add("\nThe old search, which tried every point, has the same best score.\n")
  }

  io.write_stdout(output) catch e {
    fail Failure { exit: :output_lost, message: "the output is incomplete: {e}" }
  }
}

fn main() -> u8 {
  options = cli.read<Options>("quake") catch e { return cli.report(e) }
  run(options) catch failure {
    return io.report(failure.exit.code, "quake: {system.unquoted_line(failure.message)}")
  }

  0
}
