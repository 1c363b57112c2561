// Guesses which rows are valid, but don't say what the planner meant. A guess never changes what's
// read.
import csv
import ./first_row { Columns }
import ./station_name { is_line_break }
import ./station_row { Mistake, Row, station_in }

pub table Doubt | message: LogLine {
  joined_lines  | "several lines were read as one cell; look for a stray quote mark"
  split_number  | "a number with a decimal comma has to be quoted, or it's two cells"
}

pub data Note { line_number: Size, doubt: Doubt }

pub fn notes_on(rows: [Row], columns: Columns, separator: csv.Separator) -> List<Note> {
  var notes = List<Note>()
  for row in rows {
    if may_have_joined_lines(row, separator) {
      notes.push(Note { line_number: row.line_number, doubt: :joined_lines })
    }

    if separator == ',' and may_have_split_number(row, columns) {
      notes.push(Note { line_number: row.line_number, doubt: :split_number })
    }
  }

  notes
}

// Whether a cell looks like whole rows that were taken in between two stray quote marks.
fn may_have_joined_lines(row: Row, separator: csv.Separator) -> Bool {
  row.cells.any(cell => cell.has(separator) and cell.chars.any(is_line_break))
}

// Whether the row is also a station, but with other numbers, if the comma after one of its numbers
// is taken for a decimal comma.
fn may_have_split_number(row: Row, columns: Columns) -> Bool {
  Row { cells, station: as_read, .. } = row
  for at in 0..cells.size - 1 {
    if at != columns.stop and at != columns.restart and columns.speed != at { continue }
    joined: List<Text> = ["{cells[at]},{cells[at + 1]}"]
    other = station_in(cells[..at] + joined + cells[at + 2..] + [""], columns) catch Mistake(_) {
      continue
    }

    if other.stop.compare(as_read.stop) != 0
        or other.restart.compare(as_read.restart) != 0
        or other.speed.compare(as_read.speed) != 0 {
      return true
    }
  }

  false
}
