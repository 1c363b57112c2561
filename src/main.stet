// carts FILE --room N
//
// Reads a line's stations, and prints where cart space, quicker repairs and quicker work would do
// the most good.
import cli
import error
import io
import system
import ./bottleneck
import ./chance { parse_chance }
import ./effort
import ./improvement
import ./line { Chance, Station }
import ./placement
import ./report { Findings, SpeedFindings }
import ./station_file { Sheet }

// Places a line's cart space for the highest output. FILE is CSV with the columns station, stop
// and restart, or - for standard input.
data Options {
  file: cli.FileOrDash,
  room: Size,    // how many carts can wait, in all
  today: Text?,  // the spaces that each waiting area has today, such as 2+2+2
  // how much of a station's repair time an improvement would save (10% by default)
  repair_cut: Text?,
  speeds: Bool,      // read each station's carts a period from the column speed
  speed_cut: Text?,  // how much of a station's time for a cart quicker work would save, or else 10%
  exact: Bool,       // also print the results as fractions
} where speeds or speed_cut is none, "--speed-cut needs --speeds"

Options is cli.Cli {
  file as "FILE",
  today as "--today SPACES",
  repair_cut as "--repair-cut SHARE",
  speed_cut as "--speed-cut SHARE"
}

// What the planner asked for, once the options' values have been read.
data Request {
  file: cli.FileOrDash,
  room: Size,
  today: List<Size>?,
  repair_cut: Chance,
  speed_cut: Chance?,  // none without --speeds
  exact: Bool,
}

fn Request.reads_speeds(self) -> Bool { @speed_cut is not none }

fn main() -> u8 {
  request = read_request() catch e { return cli.report(e) }
  sheet = read_sheet(request) catch e { return complain(1, "{e}") }

  // These come first, since a lost station may be why --today has the wrong count.
  for note in sheet.notes {
    Log.line("carts: line {note.line_number}: {note.doubt.message}")
  }

  check_today(request, sheet.stations) catch e { return cli.report(e) }
  for warning in warnings(request, sheet) { Log.line("carts: {warning}") }

  findings = solve(request, sheet.stations)
  var text = findings.rounded()
  if request.exact { text.add("\n{findings.exact()}") }
  io.with_stdout(print => print(text)) catch e {
    return complain(3, "the report is incomplete: {e}")
  }

  0
}

fn complain(exit_code: u8, message: Str) -> u8 {
  io.report(exit_code, "carts: {system.unquoted_line(message)}")
}

fn read_request() -> Request {
  options = cli.read<Options>("carts")
  repair_cut = read_cut("--repair-cut", options.repair_cut)
  speed_cut: Chance? = if options.speeds {
    read_cut("--speed-cut", options.speed_cut)
  } else {
    none
  }

  today = read_today(options.today)
  Request {
    file: options.file,
    room: options.room,
    today,
    repair_cut,
    speed_cut,
    exact: options.exact,
  }
}

fn read_cut(option: LogLine, written: Text?) -> Chance {
  parse_chance(written else "10%")
    else fail cli.invalid("carts", "{option} must be from 0 to 1, such as 0.1, 10% or 1/10")
}

fn read_today(written: Text?) -> List<Size>? {
  placement.parse(try written)
    else fail cli.invalid("carts", "--today must be whole numbers joined by +, such as 2+2+2")
}

fn read_sheet(request: Request) -> Sheet {
  var reader = io.reader_or_stdin(request.file.path())
  text = reader.read_all().into_text() else fail error.other("the stations have to be in UTF-8")
  station_file.parse(text, request.reads_speeds())
}

fn check_today(request: Request, stations: [Station]) {
  area_count = stations.size - 1
  if request.today is some(spaces) and spaces.size != area_count {
    fail cli.invalid("carts", "--today needs {area_count} numbers, one for each waiting area")
  }
}

// What the planner should know before waiting for the report.
fn warnings(request: Request, sheet: Sheet) -> List<LogLine> {
  var lines = List<LogLine>()
  if sheet.has_speed_column and not request.reads_speeds() {
    lines.push("the speed column is ignored; --speeds would use it")
  }

  // Today's placement is solved even if it doesn't fit, so it may be what takes the time.
  var most_spaces: Int = request.room
  if request.today is some(spaces) and not placement.fits_room(spaces, request.room) {
    most_spaces = spaces.sum()
    lines.push("today's placement can't be kept in this room; --room {most_spaces} would hold it")
  }

  if effort.may_be_slow(sheet.stations, most_spaces, request.repair_cut, request.speed_cut) {
    lines.push("this may take a long time to solve exactly; less room or fewer digits is quicker")
  }

  lines
}

fn solve(request: Request, stations: [Station]) -> Findings {
  survey = placement.survey(stations, request.room, request.today)
  repairs = improvement.advise(:repair, stations, survey.recommended, request.repair_cut)
  speeds = request.speed_cut.map(cut => SpeedFindings {
    quicker_work: improvement.advise(:speed, stations, survey.recommended, cut),
    bottleneck: bottleneck.find(stations),
  })

  Findings { stations, room: request.room, survey, repairs, speeds }
}
