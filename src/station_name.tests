import ./samples { Gap }
import ./station_file { Problem, parse }

// The first and last of each range of Unicode's default-ignorable characters.
const invisible: Str =
  "\u{ad}\u{34f}\u{61c}\u{115f}\u{1160}\u{17b4}\u{17b5}\u{180b}\u{180f}\u{200b}"
    + "\u{200f}\u{202a}\u{202e}\u{2060}\u{206f}\u{3164}\u{fe00}\u{fe0f}\u{feff}\u{ffa0}\u{fff0}\u{fff8}"
    + "\u{1bca0}\u{1bca3}\u{1d173}\u{1d17a}\u{e0000}\u{e0fff}"

// One of the many ways to type the same words. Each invisible character has a place and a kind.
data Spelling {
  before: Gap?,
  between: Gap,
  after: Gap?,
  is_upper: Bool,
  is_split: Bool,
  hidden: List<(u8, u8)>,
}

fn Spelling.of(self, words: [Str]) -> Text {
  var typed = "{@before?.text() else ""}{words.join(@between.text())}{@after?.text() else ""}"
  if @is_upper { typed = unicode.upper(typed) }
  if @is_split { typed = unicode.nfd(typed) }

  var chars = typed.char_list()
  kinds = invisible.char_list()
  for (place, kind) in @hidden {
    chars.insert(Int(place) % (chars.size + 1), kinds[Int(kind) % kinds.size])
  }

  chars.map(char => "{char}").join("")
}

fn with_names(first: Str, second: Str) -> Text {
  "station,stop,restart\n\"{first}\",0,1\n\"{second}\",0,1\nC,0,1"
}

test "the same words are a repeat however they're typed, and other words aren't" (
  first: Spelling,
  second: Spelling,
) {
  name = first.of(["Chà", "nhám"])
  line_number = 3 + name.count("\n")
  expect parse(with_names(name, second.of(["Chà", "nhám"]))) fails Problem.bad_row(
    line_number, :repeated_name,
  )
  expect parse(with_names(name, second.of([]))) fails Problem.bad_row(line_number, :no_name)

  other: List<Str> = each(["Chànhám"], ["Cha", "nhám"], ["Ch", "ànhám"], ["Chà", "nhám", "2"])
  expect parse(with_names(name, second.of(other))).stations.size == 3
}
