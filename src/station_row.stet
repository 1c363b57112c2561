// Reads one station from its row's cells.
import unicode
import ./chance { parse_chance }
import ./first_row { Columns }
import ./fraction { Fraction }
import ./line { Chance, Station }
import ./station_name

// A row that was accepted, and the line of the file where it begins.
pub data Row { line_number: Size, cells: List<Text>, station: Station }

pub table Mistake | message: Str {
  no_name         | "the station has no name"
  repeated_name   | "an earlier station has the same name"
  bad_stop        | "stop must be a chance from 0 to 1, such as 0.05, 5% or 1/20"
  bad_restart     | "restart must be a chance from 0 to 1, such as 0.25, 25% or 1/4"
  never_restarts  | "restart must be above 0, or one stop would halt the line for good"
  bad_speed       | "speed must be above 0 and at most 1, such as 0.75, 75% or 3/4"
}

pub fn station_in(cells: [Text], columns: Columns) -> Station {
  name = station_name.on_one_line(unicode.trim(cells[columns.name]))
  if station_name.for_comparing(name).is_empty() { fail Mistake.no_name }
  stop = parse_chance(cells[columns.stop]) else fail Mistake.bad_stop
  restart = parse_chance(cells[columns.restart]) else fail Mistake.bad_restart
  if restart.is_zero() { fail Mistake.never_restarts }
  speed: Chance = if columns.speed is some(at) { parse_speed(cells[at]) } else { Fraction(1, 1) }
  Station { name, stop, restart, speed }
}

fn parse_speed(text: Str) -> Chance {
  // Just the chances above 0 are speeds.
  claim succeeds == (parse_chance(text) is some(chance) and not chance.is_zero())
  claim if succeeds { parse_chance(text) == result }

  speed = parse_chance(text) else fail Mistake.bad_speed
  if speed.is_zero() { fail Mistake.bad_speed }
  speed
}
