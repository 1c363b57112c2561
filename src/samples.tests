// Lines for the other tests to use.
import ./fraction { Fraction }
import ./line { Station }

pub fn station(stop: Str, restart: Str, speed: Str = "1") -> Station {
  Station { name: "bench", stop: number(stop), restart: number(restart), speed: number(speed) }
}

pub fn number(text: Str) -> Fraction { fraction.parse(text) else panic("the test gave a number") }

pub fn furniture_line() -> List<Station> {
  [station("2%", "25%"), station("5%", "20%"), station("1%", "50%"), station("3%", "30%")]
}

// Chances come in quarters, so that ties, certainties and stations that never stop are all common.
pub type StopQuarters = u8 where it <= 4
pub type RestartQuarters = u8 where 1 <= it <= 4
pub data DrawnLine { quarters: [(StopQuarters, RestartQuarters); 4], has_fourth: Bool }

pub fn DrawnLine.stations(self) -> List<Station> {
  used = @quarters[..if @has_fourth { 4 } else { 3 }]
  used.map(((stop, restart)) => station("{stop}/4", "{restart}/4"))
}

// A drawn line whose speeds come in quarters too.
pub type SpeedQuarters = u8 where 1 <= it <= 4
pub data SlowLine { line: DrawnLine, speeds: [SpeedQuarters; 4] }

pub fn SlowLine.stations(self) -> List<Station> {
  var stations = @line.stations()
  for at, edit bench in stations { bench.speed = number("{@speeds[at]}/4") }
  stations
}

// Each chance is drawn as the ways for it and against it, so its denominator can be anything up
// to 510.
pub type Ways = u8 where it > 0
pub data FineStation { stop: (u8, Ways), restart: (Ways, u8) }
pub data FineLine { benches: [FineStation; 4], has_fourth: Bool }

pub fn FineLine.stations(self) -> List<Station> {
  used = @benches[..if @has_fourth { 4 } else { 3 }]
  used.map(
    bench => station(odds(bench.stop.0, bench.stop.1), odds(bench.restart.0, bench.restart.1))
  )
}

fn odds(ways_for: Int, ways_against: Int) -> Text { "{ways_for}/{ways_for + ways_against}" }

// All of Unicode's white space. The tab and the line breaks come first.
const white_space: List<Text> = [
  "\t",
  "\n",
  "\u{b}",
  "\u{c}",
  "\r",
  "\u{85}",
  "\u{2028}",
  "\u{2029}",
  " ",
  "\u{a0}",
  "\u{1680}",
  "\u{2000}",
  "\u{2001}",
  "\u{2002}",
  "\u{2003}",
  "\u{2004}",
  "\u{2005}",
  "\u{2006}",
  "\u{2007}",
  "\u{2008}",
  "\u{2009}",
  "\u{200a}",
  "\u{202f}",
  "\u{205f}",
  "\u{3000}",
]

pub type Space = Size where it < white_space.size

// A run of white space, which is never empty.
pub data Gap { first: Space, more: [Space?; 2] }

fn Gap.spaces(self) -> List<Space> { [@first] + @more.filter_map(space => space) }

pub fn Gap.text(self) -> Text { @spaces().map(space => white_space[space]).join("") }

pub fn Gap.has_break_or_tab(self) -> Bool { @spaces().any(space => space < 8) }
