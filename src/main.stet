// carts FILE --room N
//
// Reads a line's stations, and prints where cart space, quicker repairs and quicker work would do
// the most good.
import cli
import error
import io
import system
import ./bottleneck
import ./chance { parse_chance }
import ./effort
import ./improvement
import ./line { Chance }
import ./placement
import ./report { Findings }
import ./station_file { Sheet }

// Places a line's cart space for the highest output. FILE is CSV with the columns station, stop
// and restart, or - for standard input.
data Options {
  file: cli.FileOrDash,
  room: Size,  // how many carts can wait, in all
  today: Text?,  // the spaces that each waiting area has today, such as 2+2+2
  repair_cut: Text = "10%",  // how much of a station's repair time an improvement would save
  speeds: Bool,  // read each station's carts a period from the column speed
  speed_cut: Text?,  // how much of a station's time for a cart quicker work would save, or else 10%
  exact: Bool,  // also print the results as fractions
} where speeds or speed_cut is none, "--speed-cut needs --speeds"

Options is cli.Cli {
  file as "FILE",
  today as "--today SPACES",
  repair_cut as "--repair-cut SHARE",
  speed_cut as "--speed-cut SHARE"
}

fn read_cut(option: LogLine, text: Str) -> Chance {
  parse_chance(text)
    else fail cli.invalid("carts", "{option} must be from 0 to 1, such as 0.1, 10% or 1/10")
}

fn read_today(written: Text?) -> List<Size>? {
  placement.parse(try written)
    else fail cli.invalid("carts", "--today must be whole numbers joined by +, such as 2+2+2")
}

fn read_text(file: cli.FileOrDash) -> Text {
  var reader = io.reader_or_stdin(file.path())
  reader.read_all().into_text() else fail error.other("the stations have to be in UTF-8")
}

fn complain(exit_code: u8, message: Str) -> u8 {
  io.report(exit_code, "carts: {system.unquoted_line(message)}")
}

fn main() -> u8 {
  options = cli.read<Options>("carts") catch e { return cli.report(e) }
  repair_cut = read_cut("--repair-cut", options.repair_cut) catch e { return cli.report(e) }
  speed_cut = read_cut("--speed-cut", options.speed_cut else "10%") catch e { return cli.report(e) }
  today = read_today(options.today) catch e { return cli.report(e) }

  sheet = read_text(options.file) catch e { return complain(1, "{e}") }
  Sheet { stations, notes, has_speed_column } = station_file.parse(sheet, options.speeds) catch e {
    return complain(1, "{e}")
  }

  // These come first, since a lost station may be why --today has the wrong count.
  for note in notes {
    Log.line("carts: line {note.line_number}: {note.doubt.message}")
  }

  area_count = stations.size - 1
  if today is some(spaces) and spaces.size != area_count {
    return cli.report(
      cli.invalid("carts", "--today needs {area_count} numbers, one for each waiting area")
    )
  }

  if not options.speeds and has_speed_column {
    Log.line("carts: the speed column is ignored; --speeds would use it")
  }

  var most_spaces: Int = options.room
  if today is some(spaces) and not placement.fits_room(spaces, options.room) {
    most_spaces = spaces.sum()
    Log.line(
      "carts: today's placement can't be kept in this room; --room {most_spaces} would hold it"
    )
  }

  if effort.may_be_slow(
    stations,
    most_spaces,
    repair_cut,
    if options.speeds { speed_cut } else { none },
  ) {
    Log.line(
      "carts: this may take a long time to solve exactly; less room or fewer digits is quicker"
    )
  }

  survey = placement.survey(stations, options.room, today)
  repairs = improvement.advise(:repair, stations, survey.recommended, repair_cut)
  var findings = Findings { stations, room: options.room, survey, repairs }
  if options.speeds {
    findings.quicker_work = improvement.advise(:speed, stations, survey.recommended, speed_cut)
    findings.bottleneck = bottleneck.find(stations)
  }

  var text = findings.rounded()
  if options.exact { text.add("\n{findings.exact()}") }
  io.with_stdout(print => print(text)) catch e {
    return complain(3, "the report is incomplete: {e}")
  }

  0
}
