// Lines, placements and white space for the other tests to use.
import ./fraction { Fraction }
import ./line { Station }

pub fn station(stop: Str, restart: Str, speed: Str = "1") -> Station {
  Station { name: "bench", stop: number(stop), restart: number(restart), speed: number(speed) }
}

pub fn number(text: Str) -> Fraction { fraction.parse(text) else panic("the test gave a number") }

pub fn furniture_line() -> List<Station> {
  [station("2%", "25%"), station("5%", "20%"), station("1%", "50%"), station("3%", "30%")]
}

// The stations on either side never stop and are never slow, so only the sander holds the line up.
pub fn lone_sander(sander: Station = station("1/10", "1/2")) -> List<Station> {
  [station("0", "1"), sander, station("0", "1")]
}

// These are counts of cart spaces, in the whole line and in one waiting area.
pub type SmallRoom = Size where it <= 3
pub type SmallArea = Size where it <= 2

// Chances come in quarters, so that ties, certainties and stations that never stop are all common.
pub type StopQuarters = u8 where it <= 4
pub type RestartQuarters = u8 where 1 <= it <= 4
pub data DrawnLine { quarters: [(StopQuarters, RestartQuarters); 4], has_fourth: Bool }

pub fn DrawnLine.stations(self) -> List<Station> {
  used = @quarters[..if @has_fourth { 4 } else { 3 }]
  used.map(((stop, restart)) => station("{stop}/4", "{restart}/4"))
}

// A drawn line whose speeds come in quarters too.
pub type SpeedQuarters = u8 where 1 <= it <= 4
pub data SlowLine { line: DrawnLine, speeds: [SpeedQuarters; 4] }

pub fn SlowLine.stations(self) -> List<Station> {
  var stations = @line.stations()
  for at, edit bench in stations { bench.speed = number("{@speeds[at]}/4") }
  stations
}

// Each chance is drawn as the ways for it and against it, so its denominator can be anything up
// to 510.
pub type Ways = u8 where it > 0
pub data FineStation { stop: (u8, Ways), restart: (Ways, u8) }
pub data FineLine { benches: [FineStation; 4], has_fourth: Bool }

pub fn FineLine.stations(self) -> List<Station> {
  used = @benches[..if @has_fourth { 4 } else { 3 }]
  used.map(
    bench => station(odds(bench.stop.0, bench.stop.1), odds(bench.restart.0, bench.restart.1))
  )
}

fn odds(ways_for: Int, ways_against: Int) -> Text { "{ways_for}/{ways_for + ways_against}" }

const tab_and_line_breaks: List<Text> = [
  "\t",
  "\n",
  "\u{b}",
  "\u{c}",
  "\r",
  "\u{85}",
  "\u{2028}",
  "\u{2029}",
]

const other_white_space: List<Text> = [
  " ",
  "\u{a0}",
  "\u{1680}",
  "\u{2000}",
  "\u{2001}",
  "\u{2002}",
  "\u{2003}",
  "\u{2004}",
  "\u{2005}",
  "\u{2006}",
  "\u{2007}",
  "\u{2008}",
  "\u{2009}",
  "\u{200a}",
  "\u{202f}",
  "\u{205f}",
  "\u{3000}",
]

// All of Unicode's white space.
const white_space: List<Text> = tab_and_line_breaks + other_white_space

type WhiteSpace = Size where it < white_space.size

// A run of white space, which is never empty.
pub data Gap { first: WhiteSpace, more: [WhiteSpace?; 2] }

pub fn Gap.text(self) -> Text {
  ([@first] + @more.filter_map(at => at)).map(at => white_space[at]).join("")
}

pub fn Gap.has_break_or_tab(self) -> Bool {
  tab_and_line_breaks.any(char => @text().contains(char))
}
