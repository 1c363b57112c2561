// Reads the planner's stations from CSV, with commas or semicolons between its cells.
import csv
import unicode
import ./chance { parse_chance }
import ./first_row { Columns }
import ./fraction { Fraction }
import ./line { Chance, Station }
import ./station_name

pub type Problem = wrong_count(Size) | bad_row(line_number: Size, Mistake)

pub table Mistake | message: Str {
  no_name         | "the station has no name"
  repeated_name   | "an earlier station has the same name"
  bad_stop        | "stop must be a chance from 0 to 1, such as 0.05, 5% or 1/20"
  bad_restart     | "restart must be a chance from 0 to 1, such as 0.25, 25% or 1/4"
  never_restarts  | "restart must be above 0, or one stop would halt the line for good"
  bad_speed       | "speed must be above 0 and at most 1, such as 0.75, 75% or 3/4"
}

pub Problem is Shown {
  fn text(self) -> Text {
    match self {
      :wrong_count(count) => "expected 3 or 4 stations, but found {count}"
      :bad_row(line_number, mistake) => "line {line_number}: {mistake.message}"
    }
  }
}

// A guess that a valid row doesn't say what the planner meant. It never changes what's read.
pub table Doubt | message: LogLine {
  joined_lines  | "several lines were read as one cell; look for a stray quote mark"
  split_number  | "a number with a decimal comma has to be quoted, or it's two cells"
}

pub data Note { line_number: Size, doubt: Doubt }

pub data Sheet {
  stations: List<Station>,
  notes: List<Note>,
  has_speed_column: Bool,  // whether or not it was read
}

// Without `reads_speeds`, every station does one cart a period.
pub fn parse(text: Str, reads_speeds: Bool = false) -> Sheet {
  claim if succeeds { 3 <= result.stations.size <= 4 }

  separator = first_row.separator_of(text)

  // csv.named_reader would refuse a repeated heading, even among the columns that are ignored.
  var reader = csv.reader(text, separator)
  if not reader.next() { fail Problem.wrong_count(0) }
  headings = reader.row
  columns = first_row.find_columns(headings, reads_speeds)

  var stations = List<Station>(), names = Set<Text>(), notes = List<Note>()
  while reader.next() {
    cells = reader.row
    if cells.all(cell => unicode.trim(cell).is_empty()) { continue }
    if cells.size != headings.size {
      fail csv.ParseError { line: reader.line, kind: :wrong_cell_count }
    }

    station = station_in(cells, columns) catch mistake {
      fail Problem.bad_row(reader.line, mistake)
    }

    if not names.add(station_name.for_comparing(station.name)) {
      fail Problem.bad_row(reader.line, :repeated_name)
    }

    if cells.any(cell => cell.has(separator) and cell.chars.any(station_name.is_line_break)) {
      notes.push(Note { line_number: reader.line, doubt: :joined_lines })
    }

    if separator == ',' and may_have_split_number(cells, columns, station) {
      notes.push(Note { line_number: reader.line, doubt: :split_number })
    }

    stations.push(station)
  }

  if stations.size is not 3..=4 { fail Problem.wrong_count(stations.size) }
  Sheet { stations, notes, has_speed_column: first_row.has_column(headings, "speed") }
}

fn station_in(cells: [Text], columns: Columns) -> Station {
  name = station_name.on_one_line(unicode.trim(cells[columns.name]))
  if station_name.for_comparing(name).is_empty() { fail Mistake.no_name }
  stop = parse_chance(cells[columns.stop]) else fail Mistake.bad_stop
  restart = parse_chance(cells[columns.restart]) else fail Mistake.bad_restart
  if restart.is_zero() { fail Mistake.never_restarts }
  speed: Chance = if columns.speed is some(at) { parse_speed(cells[at]) } else { Fraction(1, 1) }
  Station { name, stop, restart, speed }
}

// Whether the row is also a station, but with other numbers, if the comma after one of its numbers
// is taken for a decimal comma.
fn may_have_split_number(cells: [Text], columns: Columns, as_read: Station) -> Bool {
  for at in 0..cells.size - 1 {
    if at != columns.stop and at != columns.restart and columns.speed != at { continue }
    joined: List<Text> = ["{cells[at]},{cells[at + 1]}"]
    other = station_in(cells[..at] + joined + cells[at + 2..] + [""], columns) catch Mistake(_) {
      continue
    }

    if other.stop.compare(as_read.stop) != 0
        or other.restart.compare(as_read.restart) != 0
        or other.speed.compare(as_read.speed) != 0 {
      return true
    }
  }

  false
}

fn parse_speed(text: Str) -> Chance {
  // Just the chances above 0 are speeds.
  claim succeeds == (parse_chance(text) is some(chance) and not chance.is_zero())
  claim if succeeds { parse_chance(text) == result }

  speed = parse_chance(text) else fail Mistake.bad_speed
  if speed.is_zero() { fail Mistake.bad_speed }
  speed
}
