// Reads the planner's stations from CSV.
import csv
import unicode
import ./fraction
import ./line { Chance, Station }

data Row { station: Text, stop: Text, restart: Text }

Row is csv.Csv

pub type Problem = wrong_count(Size) | bad_row(line_number: Size, Mistake)

pub table Mistake | message: Str {
  no_name         | "the station has no name"
  repeated_name   | "an earlier station has the same name"
  bad_stop        | "stop must be a chance from 0 to 1, such as 0.05, 5% or 1/20"
  bad_restart     | "restart must be a chance from 0 to 1, such as 0.25, 25% or 1/4"
  never_restarts  | "restart must be above 0, or one stop would halt the line for good"
}

pub Problem is Shown {
  fn text(self) -> Text {
    match self {
      :wrong_count(count) => "expected 3 or 4 stations, but found {count}"
      :bad_row(line_number, mistake) => "line {line_number}: {mistake.message}"
    }
  }
}

pub fn parse(text: Str) -> List<Station> {
  claim if succeeds { 3 <= result.size <= 4 }

  var reader = csv.named_reader(text, ','), stations = List<Station>(), names = Set<Text>()
  reader.rename_columns(name => name.trim().lower_ascii())
  while reader.next() {
    row = reader.decode<Row>()
    station = row.to_station() catch mistake { fail Problem.bad_row(reader.line, mistake) }
    if not names.add(unicode.name_key(station.name)) {
      fail Problem.bad_row(reader.line, :repeated_name)
    }

    stations.push(station)
  }

  if stations.size is not 3..=4 { fail Problem.wrong_count(stations.size) }
  stations
}

fn Row.to_station(self) -> Station {
  name = unicode.trim(@station)
  if name.is_empty() { fail Mistake.no_name }
  stop = parse_chance(@stop) else fail Mistake.bad_stop
  restart = parse_chance(@restart) else fail Mistake.bad_restart
  if restart.is_zero() { fail Mistake.never_restarts }
  Station { name, stop, restart }
}

pub fn parse_chance(text: Str) -> Chance? { Chance.of(try fraction.parse(unicode.trim(text))) }
