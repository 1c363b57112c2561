// Reads a number from 0 to 1, whether it's in a cell of the file or is a cut on the command line.
import unicode
import ./fraction
import ./line { Chance }
import ./notation

pub fn parse_chance(text: Str) -> Chance? {
  // Just the numbers from 0 to 1 are read, each as exactly its value.
  spec written = notation.number(unicode.trim(text).bytes)
  claim (result is not none) == (written is some(number) and number.above <= number.below)
  claim if result is not none { fraction.is_read_as(written, result) }

  Chance.of(try fraction.parse(unicode.trim(text)))
}
