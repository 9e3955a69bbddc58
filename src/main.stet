// The command: it reads the two files and prints the result. No other module uses a port.
import cli
import io
import system
import time
import ./catalog
import ./input
import ./motion { Thresholds }
import ./network { Station }
import ./outlook
import ./reference
import ./report

const usual = Thresholds {}

type Positive = F64 where 0.0 < it < F64.infinity(), "must be a number above 0"

// Divides the histories of ground stations into episodes of swelling, pause and sudden sinking.
data Options {
  positions: cli.File,                            // CSV with the columns station, date and up_mm
  log: cli.File,                                  // CSV with the columns station, date and event
  json: Bool,                                     // print JSON in place of a table
  outlook: Bool,                                  // print how far it is to the peak, and when
  as_of: time.Date?,                              // leave out the rows after this date
  reference: Text?,                               // measure the other stations from this one
  swelling_rate: Positive = usual.swelling_rate,  // the slowest rise that's swelling, in mm a day
  sinking_rate: Positive = usual.sinking_rate,    // the slowest fall that's sudden, in mm a day
  // the least that a station has to swell or sink in all, in mm
  min_movement: Positive = usual.movement,
}

Options is cli.Cli {
  positions as "POSITIONS",
  log as "LOG",
  as_of as "--as-of DATE",
  reference as "--reference STATION"
}

data Failure { exit_code: u8, message: Text }

fn read_text(file: cli.File) -> Text {
  io.read_text(file.path()) catch e { fail Failure { exit_code: 2, message: "{e.unquoted()}" } }
}

fn bad_input(file: cli.File, problem: Str) -> Failure {
  Failure { exit_code: 1, message: "{file.text()}: {problem}" }
}

fn read_stations(options: Options) -> List<Station> {
  positions = read_text(options.positions)
  log = read_text(options.log)
  as_of = options.as_of?.day_number()
  var stations = input.read_positions(positions, as_of) catch e {
    fail bad_input(options.positions, "{e}")
  }

  unknown = input.read_log(log, edit stations, as_of) catch e { fail bad_input(options.log, "{e}") }
  for name in unknown {
    Log.line("groundswell: warning: the log has a swap at {name}, which has no positions")
  }

  spelling = options.reference else return stations
  measured_from(stations, input.standard_name(spelling), options.positions)
}

fn measured_from(stations: [Station], name: Str, positions: cli.File) -> List<Station> {
  measured = reference.measure_from(stations, name)
    else fail bad_input(positions, "the reference {name} has no positions")
  (shown, missed) = (system.unquoted_line(name), measured.missed_days)
  if missed > 0 {
    Log.line("groundswell: warning: {shown} missed {missed} of the other stations' days")
  }

  measured.stations
}

fn catalog_text(stations: [Station], thresholds: Thresholds, is_json: Bool) -> Text? {
  episodes = catalog.catalog(stations, thresholds)
  if episodes.is_empty() { return none }
  if is_json { report.as_json(episodes, stations) } else { report.as_table(episodes, stations) }
}

fn outlook_text(stations: [Station], thresholds: Thresholds, is_json: Bool) -> Text? {
  ahead = try outlook.outlook(stations, thresholds)
  if is_json {
    report.outlook_as_json(ahead, stations)
  } else {
    report.outlook_as_table(ahead, stations)
  }
}

fn run(options: Options) {
  stations = read_stations(options)
  thresholds = Thresholds {
    swelling_rate: options.swelling_rate,
    sinking_rate: options.sinking_rate,
    movement: options.min_movement,
  }

  answer = if options.outlook {
    outlook_text(stations, thresholds, options.json)
  } else {
    catalog_text(stations, thresholds, options.json)
  }

  output = answer else fail bad_input(
    options.positions,
    "no two stations overlap for long enough to establish an episode",
  )

  io.with_stdout(print => print(output)) catch e {
    fail Failure { exit_code: 3, message: "the output is incomplete: {e.text()}" }
  }
}

fn main() -> u8 {
  options = cli.read<Options>("groundswell") catch e { return cli.report(e) }
  run(options) catch failure {
    return io.report(failure.exit_code, "groundswell: {system.unquoted_line(failure.message)}")
  }

  0
}
