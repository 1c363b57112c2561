// Finds what the first row settles for the whole file: its separator, and where its columns are.
import csv
import unicode

// Where each cell that's read is in a row. `speed` is none if speeds weren't asked for.
pub data Columns { name: Size, stop: Size, restart: Size, speed: Size? }

pub type ColumnProblem = missing(Text) | repeated(Text)

pub ColumnProblem is Shown {
  fn text(self) -> Text {
    match self {
      :missing(name) => "the first row has no column named {name}"
      :repeated(name) => "the first row has more than one column named {name}"
    }
  }
}

// A file that has no station column either way is read with commas, to say what's wrong with it.
pub fn separator_of(text: Str) -> csv.Separator {
  if not gives_station(text, ',') and gives_station(text, ';') { ';' } else { ',' }
}

fn gives_station(text: Str, separator: csv.Separator) -> Bool {
  var reader = csv.reader(text, separator)

  // With the wrong separator, a quoted heading can make the row unreadable.
  has_row = reader.next() catch csv.ParseError(_) { false }
  has_row and has_column(reader.row, "station")
}

pub fn has_column(headings: [Text], name: Str) -> Bool {
  headings.any(heading => column_name(heading) == name)
}

pub fn find_columns(headings: [Text], reads_speeds: Bool) -> Columns {
  Columns {
    name: find_column(headings, "station"),
    stop: find_column(headings, "stop"),
    restart: find_column(headings, "restart"),
    speed: if reads_speeds { find_column(headings, "speed") } else { none },
  }
}

fn column_name(heading: Str) -> Text { unicode.trim(heading).lower_ascii() }

fn find_column(headings: [Text], name: Str) -> Size {
  // A heading with only ASCII spaces around it comes first. A sheet may have another column whose
  // heading differs only by a no-break space, and the planner couldn't see why that's a repeat.
  plain_names = headings.map(heading => heading.trim().lower_ascii())
  names = if plain_names.has(name) { plain_names } else { headings.map(column_name) }

  at = names.find(name) else fail ColumnProblem.missing(name)
  if names[at + 1..].has(name) { fail ColumnProblem.repeated(name) }
  at
}
