// Reads the planner's stations from CSV, with commas or semicolons between its cells.
import csv
import unicode
import ./chance { parse_chance }
import ./fraction { Fraction }
import ./line { Chance, Station }
import ./station_name

// Where each cell that's read is in a row. `speed` is none if speeds weren't asked for.
data Columns { name: Size, stop: Size, restart: Size, speed: Size? }

pub type Problem =
  | missing_column(Text)
  | repeated_column(Text)
  | wrong_count(Size)
  | bad_row(line_number: Size, Mistake)

pub table Mistake | message: Str {
  no_name         | "the station has no name"
  repeated_name   | "an earlier station has the same name"
  bad_stop        | "stop must be a chance from 0 to 1, such as 0.05, 5% or 1/20"
  bad_restart     | "restart must be a chance from 0 to 1, such as 0.25, 25% or 1/4"
  never_restarts  | "restart must be above 0, or one stop would halt the line for good"
  bad_speed       | "speed must be above 0 and at most 1, such as 0.75, 75% or 3/4"
}

pub Problem is Shown {
  fn text(self) -> Text {
    match self {
      :missing_column(name) => "the first row has no column named {name}"
      :repeated_column(name) => "the first row has more than one column named {name}"
      :wrong_count(count) => "expected 3 or 4 stations, but found {count}"
      :bad_row(line_number, mistake) => "line {line_number}: {mistake.message}"
    }
  }
}

// A guess that a valid row doesn't say what the planner meant. It never changes what's read.
pub table Doubt | message: LogLine {
  joined_lines  | "several lines were read as one cell; look for a stray quote mark"
  split_number  | "a number with a decimal comma has to be quoted, or it's two cells"
}

pub data Note { line_number: Size, doubt: Doubt }

pub data Sheet { stations: List<Station>, notes: List<Note> }

// Without `reads_speeds`, every station does one cart a period.
pub fn parse(text: Str, reads_speeds: Bool = false) -> Sheet {
  claim if succeeds { 3 <= result.stations.size <= 4 }

  separator = separator_of(text)

  // csv.named_reader would refuse a repeated heading, even among the columns that are ignored.
  var reader = csv.reader(text, separator)
  if not reader.next() { fail Problem.wrong_count(0) }
  headings = reader.row
  columns = Columns {
    name: find_column(headings, "station"),
    stop: find_column(headings, "stop"),
    restart: find_column(headings, "restart"),
    speed: if reads_speeds { find_column(headings, "speed") } else { none },
  }

  var stations = List<Station>(), names = Set<Text>(), notes = List<Note>()
  while reader.next() {
    cells = reader.row
    if cells.all(cell => unicode.trim(cell).is_empty()) { continue }
    if cells.size != headings.size {
      fail csv.ParseError { line: reader.line, kind: :wrong_cell_count }
    }

    station = columns.station_in(cells) catch mistake { fail Problem.bad_row(reader.line, mistake) }
    if not names.add(station_name.for_comparing(station.name)) {
      fail Problem.bad_row(reader.line, :repeated_name)
    }

    if cells.any(cell => cell.has(separator) and cell.chars.any(station_name.is_line_break)) {
      notes.push(Note { line_number: reader.line, doubt: :joined_lines })
    }

    if separator == ',' and columns.may_have_split_number(cells, station) {
      notes.push(Note { line_number: reader.line, doubt: :split_number })
    }

    stations.push(station)
  }

  if stations.size is not 3..=4 { fail Problem.wrong_count(stations.size) }
  Sheet { stations, notes }
}

pub fn has_speed_column(text: Str) -> Bool { has_column(text, separator_of(text), "speed") }

// A file that has no station column either way is read with commas, to say what's wrong with it.
fn separator_of(text: Str) -> csv.Separator {
  if not has_column(text, ',', "station") and has_column(text, ';', "station") { ';' } else { ',' }
}

fn has_column(text: Str, separator: csv.Separator, name: Str) -> Bool {
  var reader = csv.reader(text, separator)

  // With the wrong separator, a quoted heading can make the row unreadable.
  has_row = reader.next() catch csv.ParseError(_) { false }
  has_row and reader.row.any(heading => column_name(heading) == name)
}

fn column_name(heading: Str) -> Text { unicode.trim(heading).lower_ascii() }

fn find_column(headings: [Text], name: Str) -> Size {
  // A heading with only ASCII spaces around it comes first. A sheet may have another column whose
  // heading differs only by a no-break space, and the planner couldn't see why that's a repeat.
  plain_names = headings.map(heading => heading.trim().lower_ascii())
  names = if plain_names.has(name) { plain_names } else { headings.map(column_name) }

  at = names.find(name) else fail Problem.missing_column(name)
  if names[at + 1..].has(name) { fail Problem.repeated_column(name) }
  at
}

fn Columns.station_in(self, cells: [Text]) -> Station {
  name = station_name.on_one_line(unicode.trim(cells[@name]))
  if station_name.for_comparing(name).is_empty() { fail Mistake.no_name }
  stop = parse_chance(cells[@stop]) else fail Mistake.bad_stop
  restart = parse_chance(cells[@restart]) else fail Mistake.bad_restart
  if restart.is_zero() { fail Mistake.never_restarts }
  speed: Chance = if @speed is some(at) { parse_speed(cells[at]) } else { Fraction(1, 1) }
  Station { name, stop, restart, speed }
}

// Whether the row is also a station, but with other numbers, if the comma after one of its numbers
// is taken for a decimal comma.
fn Columns.may_have_split_number(self, cells: [Text], as_read: Station) -> Bool {
  for at in 0..cells.size - 1 {
    if at != @stop and at != @restart and @speed != at { continue }
    joined: List<Text> = ["{cells[at]},{cells[at + 1]}"]
    other = @station_in(cells[..at] + joined + cells[at + 2..] + [""]) catch Mistake(_) { continue }
    if other.stop.compare(as_read.stop) != 0
        or other.restart.compare(as_read.restart) != 0
        or other.speed.compare(as_read.speed) != 0 {
      return true
    }
  }

  false
}

fn parse_speed(text: Str) -> Chance {
  // Just the chances above 0 are speeds.
  claim succeeds == (parse_chance(text) is some(chance) and not chance.is_zero())
  claim if succeeds { parse_chance(text) == result }

  speed = parse_chance(text) else fail Mistake.bad_speed
  if speed.is_zero() { fail Mistake.bad_speed }
  speed
}
