import random
import ./samples { furniture_line, number, station }

// The lines that were timed. A run says how many digits their long numbers have.
type TimedLine =
  | all_threes(station_count: Size)  // every chance is 0.333…
  | all_random(station_count: Size)  // every chance has random digits
  | one_random                       // three stations, and the sander's stop has random digits
  | one_thirtieth                    // the same, but the sander's stop is 0.0333…
  | chairs                           // README.md's example, which has no long numbers

type TimedSpeeds =
  | unread                  // the run has no --speeds
  | long(slow_count: Size)  // the first stations' speeds are 0.333…, and the others' are 1
  | given(List<Text>)

// Its cuts are 10%.
data Run { line: TimedLine, digits: Size, room: Size, speeds: TimedSpeeds }

fn Run.new(line: TimedLine, digits: Size, room: Size, take speeds: TimedSpeeds = :unread) -> Run {
  Run { line, digits, room, speeds }
}

// These took over ten seconds. Those with random digits are along the edge of the estimate.
const slow_runs: List<Run> = [
  Run(:all_threes(4), digits: 4, room: 9),
  Run(:all_threes(4), digits: 15, room: 7),
  Run(:all_threes(4), digits: 100, room: 4),
  Run(:all_threes(4), digits: 1000, room: 1),
  Run(:all_threes(4), digits: 4999, room: 0),
  Run(:all_threes(3), digits: 100, room: 8),
  Run(:all_threes(3), digits: 4999, room: 0),
  Run(:all_random(4), digits: 2500, room: 0),
  Run(:all_random(4), digits: 2000, room: 0),
  Run(:all_random(4), digits: 940, room: 1),
  Run(:all_random(4), digits: 500, room: 2),
  Run(:all_random(4), digits: 250, room: 3),
  Run(:all_random(3), digits: 2500, room: 1),
  Run(:all_random(3), digits: 250, room: 6),
  Run(:all_random(3), digits: 8, room: 18),
  Run(:one_random, digits: 1000, room: 6),
  Run(:one_random, digits: 100, room: 14),
  Run(:one_random, digits: 48, room: 15),
  Run(:one_random, digits: 37, room: 16),
  Run(:one_random, digits: 26, room: 17),
  Run(:one_random, digits: 24, room: 18),
  Run(:one_random, digits: 18, room: 19),
  Run(:one_random, digits: 14, room: 20),
  Run(:one_random, digits: 11, room: 21),
  Run(:one_thirtieth, digits: 16, room: 19),
  Run(:all_threes(4), digits: 2000, room: 0, speeds: :long(0)),
  Run(:all_threes(4), digits: 1000, room: 0, speeds: :long(1)),
  Run(:all_threes(4), digits: 2, room: 8, speeds: :long(2)),
  Run(:all_threes(4), digits: 250, room: 0, speeds: :long(3)),
  Run(:all_threes(4), digits: 2, room: 5, speeds: :long(4)),
  Run(:all_threes(3), digits: 4999, room: 0, speeds: :long(0)),
  Run(:all_threes(3), digits: 15, room: 12, speeds: :long(1)),
  Run(:all_threes(3), digits: 15, room: 10, speeds: :long(2)),
  Run(:all_threes(3), digits: 100, room: 3, speeds: :long(3)),
  Run(:all_threes(3), digits: 1000, room: 0, speeds: :long(3)),
  Run(:one_random, digits: 66, room: 13, speeds: :given(["1", "1", "1"])),
  Run(:one_random, digits: 1770, room: 3, speeds: :given(["1", "0.8", "1"])),
  Run(:one_random, digits: 260, room: 8, speeds: :given(["1", "0.8", "1"])),
  Run(:one_random, digits: 45, room: 13, speeds: :given(["1", "0.8", "1"])),
  Run(:one_random, digits: 66, room: 8, speeds: :given(["0.9", "0.8", "0.7"])),
]

// These took under five seconds.
const quick_runs: List<Run> = [
  Run(:chairs, digits: 2, room: 9),
  Run(:all_threes(4), digits: 2, room: 9),
  Run(:all_threes(4), digits: 15, room: 5),
  Run(:all_threes(4), digits: 100, room: 3),
  Run(:all_threes(4), digits: 1000, room: 0),
  Run(:all_threes(3), digits: 2, room: 20),
  Run(:all_threes(3), digits: 15, room: 12),
  Run(:all_threes(3), digits: 100, room: 6),
  Run(:all_random(4), digits: 1000, room: 0),
  Run(:all_random(4), digits: 500, room: 1),
  Run(:all_random(4), digits: 6, room: 7),
  Run(:all_random(3), digits: 2395, room: 0),
  Run(:all_random(3), digits: 1161, room: 1),
  Run(:all_random(3), digits: 367, room: 3),
  Run(:all_random(3), digits: 8, room: 14),
  Run(:one_random, digits: 4999, room: 1),
  Run(:one_random, digits: 2190, room: 3),
  Run(:one_random, digits: 100, room: 10),
  Run(:one_random, digits: 15, room: 15),
  Run(:all_threes(4), digits: 15, room: 5, speeds: :long(0)),
  Run(:all_threes(4), digits: 2, room: 7, speeds: :long(1)),
  Run(:all_threes(4), digits: 2, room: 6, speeds: :long(2)),
  Run(:all_threes(4), digits: 100, room: 0, speeds: :long(3)),
  Run(:all_threes(4), digits: 2, room: 3, speeds: :long(4)),
  Run(:all_threes(3), digits: 15, room: 10, speeds: :long(0)),
  Run(:all_threes(3), digits: 2, room: 16, speeds: :long(1)),
  Run(:all_threes(3), digits: 100, room: 3, speeds: :long(2)),
  Run(:all_threes(3), digits: 2, room: 10, speeds: :long(3)),
]

const most_digits = 4999  // With the 0 before its point, that's as long as a number can be.

fn threes(digits: Size) -> Text { "0.{"3".repeat(digits)}" }

// It ends in 7, so that it can't be reduced.
fn random_chance(digits: Size, seed: Int) -> Text {
  var rng = random.new(u64(seed)), chance = "0."
  for _ in 1..digits { chance.add("{rng.below(10)}") }
  "{chance}7"
}

fn line_with_sander(stop: Str) -> List<Station> {
  [station("0.02", "0.25"), station(stop, "0.2"), station("0.03", "0.3")]
}

fn Run.stations(self) -> List<Station> {
  var stations = match @line {
    :all_threes(count) => List.filled(count, station(threes(@digits), threes(@digits)))
    :all_random(count) => List.filled_by(
      count,
      at => station(random_chance(@digits, 2 * at), random_chance(@digits, 2 * at + 1)),
    )
    :one_random => line_with_sander(random_chance(@digits, 0))
    :one_thirtieth => line_with_sander("0.0{"3".repeat(@digits - 1)}")
    :chairs => furniture_line()
  }

  speeds: List<Text> = match @speeds {
    :unread => []
    :long(slow_count) => List.filled(slow_count, threes(@digits))
    :given(written) => written
  }

  for at, speed in speeds { stations[at].speed = number(speed) }
  stations
}

fn Run.is_warned_of(self) -> Bool {
  cut = number("10%")
  may_be_slow(@stations(), @room, cut, if @speeds is :unread { none } else { cut })
}

test "runs that were timed at over ten seconds are warned of" {
  expect each(slow_runs).is_warned_of()
}

test "so is any run that's larger than one of those" (more_digits: u8, more_room: u8) {
  set_time_limit(120s)
  run = each(slow_runs)
  digits = min(run.digits + Int(more_digits), most_digits)
  expect Run { ..run, digits, room: run.room + Int(more_room) }.is_warned_of()
}

test "runs that were timed at under five seconds aren't" {
  expect not each(quick_runs).is_warned_of()
}

test "the largest room and the longest numbers don't overflow the estimate" {
  count = each(3, 4)
  speeds: TimedSpeeds = each(:unread, :long(0), :long(count))
  expect Run(:all_threes(count), most_digits, room: each(9, 21, 1 << 56), speeds).is_warned_of()
}
