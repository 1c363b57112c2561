// Lines for the other tests to use.
import ./fraction { Fraction }
import ./line { Station }

pub fn station(stop: Str, restart: Str) -> Station {
  Station { name: "bench", stop: number(stop), restart: number(restart) }
}

pub fn number(text: Str) -> Fraction { fraction.parse(text) else panic("the test gave a number") }
