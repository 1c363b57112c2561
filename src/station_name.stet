// How stations' names are compared and printed.
import unicode

// Names are compared by their visible words, whatever their case and however their accents were
// typed. The invisible characters go first, since one may be inside a run of white space, or
// between a letter and its accent.
pub fn for_comparing(name: Str) -> Text {
  visible = unicode.split_where(name, char => unicode.is_default_ignorable(char)).join("")
  unicode.name_key(unicode.words(visible).join(" "))
}

// Each run of white space that has a line break or a tab becomes one space. Other runs are kept.
pub fn on_one_line(name: Str) -> Text {
  var rest = name, shown = ""
  while not rest.is_empty() {
    (word, after_word) = unicode.split_prefix_where(rest, char => not char.is_space())
    (gap, after_gap) = unicode.split_prefix_where(after_word, char => char.is_space())
    shown.add(word)
    shown.add(if gap.has('\t') or gap.chars.any(is_line_break) { " " } else { gap })
    rest = after_gap
  }

  shown
}

// These are the characters that Unicode says always end a line.
pub fn is_line_break(char: Char) -> Bool {
  char is '\n' | '\u{b}' | '\u{c}' | '\r' | '\u{85}' | '\u{2028}' | '\u{2029}'
}
