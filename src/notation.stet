// The number that a text stands for, as README.md describes it, for claims to refer to. None of
// this runs, and it mustn't call the code that it judges.
import big { power }

pub spec data Ratio { above: Int, below: Int }

// Returns none if the text isn't a number.
pub spec fn number(text: [u8]) -> Ratio? {
  claim if result is some(value) { value.below > 0 }

  if text.find('/') is some(bar) {
    above = try whole(text[..bar], 5000)
    below = try whole(text[bar + 1..], 5000)
    return if below > 0 { Ratio { above, below } } else { none }
  }

  if text.last() != '%' { return scientific(text) }
  percent = try scientific(text[..text.size - 1])
  Ratio { above: percent.above, below: percent.below * 100 }
}

pub spec fn scientific(text: [u8]) -> Ratio? {
  claim if result is some(value) { value.below > 0 }

  e = text.find_where(c => c == 'E' or c == 'e') else return decimal(text)
  Ratio { above, below } = try decimal(text[..e])
  shift = try exponent(text[e + 1..])
  if shift >= 0 {
    Ratio { above: above * power(10, shift), below }
  } else {
    Ratio { above, below: below * power(10, -shift) }
  }
}

// All but the first mark has to be digits, so a second mark is refused.
pub spec fn decimal(text: [u8]) -> Ratio? {
  claim if result is some(value) { value.below > 0 }

  mark = text.find_where(c => c == '.' or c == ',')
    else return Ratio { above: try whole(text, 5000), below: 1 }
  places = text[mark + 1..]
  Ratio { above: try whole(text[..mark] + places, 5000), below: power(10, places.size) }
}

pub spec fn exponent(text: [u8]) -> Int? {
  if text.first() == '-' { return -(try whole(text[1..], 3)) }
  whole(if text.first() == '+' { text[1..] } else { text }, 3)
}

spec fn whole(text: [u8], max_digits: Int) -> Int? {
  is_digits = 1 <= text.size <= max_digits and every c in text { '0' <= c <= '9' }
  if is_digits { value_of_digits(text, 10) } else { none }
}
