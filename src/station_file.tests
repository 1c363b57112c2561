import random
import ./first_row { ColumnProblem }

const first_two = "station,stop,restart\nCutting,2%,1/4\nSanding,0.05,0.2\n"

fn described(parsed: Sheet) -> Text {
  parsed.stations
    .map(station => "{station.name} {station.stop.exact()} {station.restart.exact()}")
    .join("; ")
}

test "reads each station's chances exactly, and in order" {
  expect described(parse("{first_two}Finishing,0,1"))
    == "Cutting 1/50 1/4; Sanding 1/20 1/5; Finishing 0 1"
}

test "reads a spreadsheet's export, with its columns in any order" {
  text = "\u{feff}Restart, Station ,Stop,Note\r\n1,Cắt,0,\r\n\r\n 1/2 ,\"Chà, nhám\",1,old\r\n1, Sơn,0,\r\n"
  expect described(parse(text)) == "Cắt 0 1; Chà, nhám 1 1/2; Sơn 0 1"
}

test "other columns are ignored, even if two have the same heading" {
  text = "station,stop,unit,restart,unit\nA,2%,h,1/4,h\nB,5%,h,1/5,h\nC,0,,1,\n"
  expect described(parse(text)) == "A 1/50 1/4; B 1/20 1/5; C 0 1"
}

// The headings come from a short list, so that they often repeat.
const other_headings: List<Text> = [
  "", " ", "note", " Note", "ghi chú", "stops", "stop, restart", "stop; restart", "a \"note\"",
]

type OtherHeading = Size where it < other_headings.size
data OtherColumn { heading: OtherHeading, cells: [Text; 3] }

fn needed_columns() -> List<List<Text>> {
  [["station", "A", "B", "C"], ["stop", "2%", "5%", "0"], ["restart", "1/4", "1/5", "1"]]
}

// Returns a file that has all of these columns, in an order that the seed chooses.
fn sheet(
  take columns: List<List<Text>>,
  others: [OtherColumn],
  separator: csv.Separator,
  seed: u64,
) -> Text {
  for other in others {
    columns.push([other_headings[other.heading]] + other.cells[..])
  }

  var rng = random.new(seed), writer = csv.Writer.for_programs(separator)
  rng.shuffle(edit columns)
  for row in 0..4 { writer.write_row(columns.map(column => column[row])) }
  writer.take_text()
}

test "the stations depend only on their three columns" (others: List<OtherColumn>, seed: u64) {
  text = sheet(needed_columns(), others, each(',', ';'), seed)
  expect described(parse(text)) == "A 1/50 1/4; B 1/20 1/5; C 0 1"
}

fn complaint(text: Str) -> Text? {
  _ = parse(text) catch e { return "{e}" }
  none
}

test "a needed column can't be missing or repeated" (others: List<OtherColumn>, seed: u64) {
  var columns = needed_columns()
  column = columns.remove(each(0..3))
  separator: csv.Separator = each(',', ';')

  // A file with no station column is read with commas, and then its quotes may be refused first.
  text = sheet(columns, others, separator, seed)
  if column[0] == "station" and separator == ';' and text.contains("\"") {
    expect complaint(text) is not none
  } else {
    expect complaint(text) == "the first row has no column named {column[0]}"
  }

  second = [" {column[0].upper_ascii()}"] + column[1..]
  expect complaint(sheet(columns + [column, second], others, separator, seed))
    == "the first row has more than one column named {column[0]}"
}

test "with semicolons, quoting works as usual and a comma is ordinary text" {
  text = "\u{feff}\"Stop\";station;restart;a, b\r\n0,5;A, a;1;\r\n0;\"B; \"\"b\"\"\";\"0,5\";\r\n0;C;1;,\r\n"
  expect described(parse(text)) == "A, a 1/2 1; B; \"b\" 0 1/2; C 0 1"
}

test "commas come first, if either separator gives a station column" {
  expect described(parse("a;station;b,station,stop,restart\n,A;a,0,1\n;,B,0,1\n,C,0,1"))
    == "A;a 0 1; B 0 1; C 0 1"
  expect complaint("station;stop;restart;a,station\nA;0;1;\nB;0;1;\nC;0;1;")
    == "the first row has no column named stop"
}

test "the first row settles the separator for the whole file" {
  expect parse("{first_two}c;0;1") fails csv.ParseError { line: 4, kind: :wrong_cell_count }
  expect parse("station;stop;restart\nstation,0,1") fails csv.ParseError {
    line: 2,
    kind: :wrong_cell_count,
  }
}

test "with no station column either way, a file is refused as one with commas" {
  expect complaint(each("name;stop;restart\nstation;0;1", "station\tstop\trestart", ";;\nstation"))
    == "the first row has no column named station"
  expect parse("\"name\";stop;restart") fails csv.ParseError { line: 1, kind: :text_after_quote }
  expect parse("station,stop,\"restart") fails csv.ParseError { line: 1, kind: :unclosed_quote }
}

test "white space around a heading is ignored, as it is around a name" {
  (mark, space) = (each(",", ";"), each(" ", "\t", "\u{b}", "\u{a0}", "\u{202f} ", " \u{3000}"))
  text = "_Station_|stop_|_restart\n_A_|0|1\nB|0|1\nC|0|1".replace("|", mark).replace("_", space)
  expect described(parse(text)) == "A 0 1; B 0 1; C 0 1"
}

test "a plain heading wins over one with a no-break space, but two of a kind are a repeat" {
  mark = each(",", ";")
  rows = "\nA|1/2|0|1\nB|1/2|0|1\nC|1/2|0|1"
  expect described(parse("station|stop\u{a0}| stop|restart{rows}".replace("|", mark)))
    == "A 0 1; B 0 1; C 0 1"
  expect complaint("station|stop\u{a0}|\u{a0}Stop|restart{rows}".replace("|", mark))
    == "the first row has more than one column named stop"
}

test "an empty row is skipped, however many cells it has, and still counts as a line" {
  mark = each(",", ";")
  empty = each(" ", "\"\"", "|", "||", "|||||", " |\t|\u{a0}", "\" \"|\u{3000}")
  rows = "station|stop|restart\n{empty}\nA|0|1\nB|0|1\n{empty}\n".replace("|", mark)
  expect described(parse(rows + "C|0|1\n{empty}".replace("|", mark))) == "A 0 1; B 0 1; C 0 1"
  expect parse(rows) fails Problem.wrong_count(2)
  expect parse(rows + "C|2|1".replace("|", mark)) fails Problem.bad_row(6, :bad_stop)
}

test "a row with anything in any cell isn't skipped" {
  rows = "station;stop;restart;note\nA;0;1;\nB;0;1;\nC;0;1;\n"
  expect parse(rows + each(";;;checked", ";0;;", ";;;,", ";;;\u{200b}")) fails Problem.bad_row(
    5,
    :no_name,
  )
  expect parse(rows + each(",,,", ";;;;checked")) fails csv.ParseError {
    line: 5,
    kind: :wrong_cell_count,
  }
}

test "a line has three or four stations" {
  expect parse("") fails Problem.wrong_count(0)
  expect parse(first_two) fails Problem.wrong_count(2)
  expect parse("{first_two}c,0,1\nd,0,1").stations.size == 4
  expect parse("{first_two}c,0,1\nd,0,1\ne,0,1") fails Problem.wrong_count(5)
}

test "a mistake is reported with its line" {
  not_a_chance = each("", "5", "101%", "-0.1", "1/0", "often", "1E1", "1.01E2%")
  expect parse("{first_two}c,{not_a_chance},1") fails Problem.bad_row(4, :bad_stop)
  expect parse("{first_two}c,0,{not_a_chance}") fails Problem.bad_row(4, :bad_restart)
  expect parse("{first_two}c,0.1,{each("0", "0E-999")}") fails Problem.bad_row(4, :never_restarts)
  expect parse("{first_two} ,0,1") fails Problem.bad_row(4, :no_name)
  expect parse("{first_two}SANDING,0,1") fails Problem.bad_row(4, :repeated_name)
}

test "a decimal comma is read if its cell is quoted" {
  expect described(parse("{first_two}c,\"2,5%\",\"1,000\""))
    == "Cutting 1/50 1/4; Sanding 1/20 1/5; c 1/40 1"
}

test "a decimal comma isn't taken for two chances" {
  expect parse("{first_two}c,0,1,0,5") fails csv.ParseError { line: 4, kind: :wrong_cell_count }
}

test "a row that lacks a cell is refused" {
  expect parse("{first_two}c,0") fails csv.ParseError { line: 4, kind: :wrong_cell_count }
}

fn speeds_in(text: Str, reads_speeds: Bool = true) -> Text {
  parse(text, reads_speeds).stations.map(station => station.speed.exact()).join(" ")
}

test "speeds are read like chances, from wherever their column is" (
  others: List<OtherColumn>,
  seed: u64,
) {
  column: List<Text> = [each("speed", " SPEED", "Speed\u{a0}"), " 4/6", "7,5E-1", "100%"]
  text = sheet(needed_columns() + [column], others, each(',', ';'), seed)
  expect speeds_in(text) == "2/3 3/4 1"
  expect described(parse(text, reads_speeds: true)) == "A 1/50 1/4; B 1/20 1/5; C 0 1"
  expect parse(text, reads_speeds: each(false, true)).has_speed_column
}

test "unless speeds are asked for, their columns are ignored and every speed is 1" {
  text = "station,stop,restart,speed,speed\nA,0,1,quick,0\nB,0,1,1/2,1/2\nC,0,1,,2"
  expect speeds_in(text, reads_speeds: false) == "1 1 1"
  expect parse(text).has_speed_column
}

test "only a heading makes a speed column" {
  heading = each("speeds", "a;speed", "note")
  text = "station,stop,restart,{heading}\nspeed,0,1,speed\nB,0,1,\nC,0,1,"
  expect not parse(text).has_speed_column
}

test "the speed column is needed once, and a plain heading wins" {
  rows = "\nA,0,1,1/2,1/3\nB,0,1,1,1\nC,0,1,1,1"
  expect speeds_in("station,stop,restart,a,b{rows}") fails ColumnProblem.missing("speed")
  expect speeds_in("station,stop,restart,speed,Speed{rows}") fails ColumnProblem.repeated("speed")
  expect speeds_in("station,stop,restart,speed\u{a0},speed{rows}") == "1/3 1 1"
}

test "a bad or empty speed is reported with its line" {
  speed = each("", " ", "0", "0%", "0/3", "0E-999", "1.01", "6/4", "-0.5", "quick", "1/0")
  text = "station,stop,restart,speed\nA,0,1,1\n,,,\nB,0,1,{speed}\nC,0,1,1"
  expect speeds_in(text) fails Problem.bad_row(4, :bad_speed)
}
