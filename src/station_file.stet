// Reads the planner's stations from CSV, with commas or semicolons between its cells.
import csv
import unicode
import ./first_row
import ./line { Station }
import ./misreading { Note }
import ./station_name
import ./station_row { Mistake, Row }

pub type Problem = wrong_count(Size) | bad_row(line_number: Size, Mistake)

pub Problem is Shown {
  fn text(self) -> Text {
    match self {
      :wrong_count(count) => "expected 3 or 4 stations, but found {count}"
      :bad_row(line_number, mistake) => "line {line_number}: {mistake.message}"
    }
  }
}

pub data Sheet {
  stations: List<Station>,
  notes: List<Note>,
  has_speed_column: Bool,  // whether or not it was read
}

// Without `reads_speeds`, every station does one cart a period.
pub fn parse(text: Str, reads_speeds: Bool = false) -> Sheet {
  claim if succeeds { 3 <= result.stations.size <= 4 }

  separator = first_row.separator_of(text)

  // csv.named_reader would refuse a repeated heading, even among the columns that are ignored.
  var reader = csv.reader(text, separator)
  if not reader.next() { fail Problem.wrong_count(0) }
  headings = reader.row
  columns = first_row.find_columns(headings, reads_speeds)

  var rows = List<Row>(), names = Set<Text>()
  while reader.next() {
    invariant rows.size == min(names.size, 4)

    line_number = reader.line
    cells = reader.row
    if cells.all(cell => unicode.trim(cell).is_empty()) { continue }
    if cells.size != headings.size {
      fail csv.ParseError { line: line_number, kind: :wrong_cell_count }
    }

    station = station_row.station_in(cells, columns) catch mistake {
      fail Problem.bad_row(line_number, mistake)
    }

    is_new_name = names.add(station_name.for_comparing(station.name))
    if not is_new_name { fail Problem.bad_row(line_number, :repeated_name) }

    // A file with more stations is refused, so their rows are only checked and counted.
    if names.size <= 4 { rows.push(Row { line_number, cells, station }) }
  }

  if names.size is not 3..=4 { fail Problem.wrong_count(names.size) }
  Sheet {
    stations: rows.map(row => row.station),
    notes: misreading.notes_on(rows, columns, separator),
    has_speed_column: first_row.has_column(headings, "speed"),
  }
}
