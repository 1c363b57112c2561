import random
import ./samples { furniture_line, number, station }

fn is_warned(station_count: Size, digits: Size, room: Size) -> Bool {
  chance = "0.{"3".repeat(digits)}"
  may_be_slow(List.filled(station_count, station(chance, chance)), room, number("10%"))
}

// Each case has the number of stations, the digits in each chance and the room.
test "runs that were timed at over ten seconds are warned of" {
  (station_count, digits, room) =
    each((4, 4, 9), (4, 15, 7), (4, 100, 4), (4, 1000, 1), (4, 4999, 0), (3, 100, 8), (3, 4999, 0))
  expect is_warned(station_count, digits, room)
}

test "runs that were timed at under five seconds aren't" {
  (station_count, digits, room) =
    each((4, 2, 9), (4, 15, 5), (4, 100, 3), (4, 1000, 0), (3, 2, 20), (3, 15, 12), (3, 100, 6))
  expect not is_warned(station_count, digits, room)
}

test "the largest room and the longest chances don't overflow the estimate" {
  expect is_warned(each(3, 4), 4999, each(9, 21, 1 << 56))
}

fn is_warned_with_speeds(station_count: Size, slow_count: Size, digits: Size, room: Size) -> Bool {
  chance = "0.{"3".repeat(digits)}"
  stations = List.filled_by(
    station_count,
    at => station(chance, chance, if at < slow_count { chance } else { "1" }),
  )
  may_be_slow_with_speeds(stations, room, number("10%"), number("10%"))
}

// Each case has the number of stations, how many are slow, the digits in each number and the room.
test "runs with speeds that were timed at over ten seconds are warned of" {
  (station_count, slow_count, digits, room) = each(
    (4, 0, 2000, 0),
    (4, 1, 1000, 0),
    (4, 2, 2, 8),
    (4, 3, 250, 0),
    (4, 4, 2, 5),
    (3, 0, 4999, 0),
    (3, 1, 15, 12),
    (3, 2, 15, 10),
    (3, 3, 100, 3),
    (3, 3, 1000, 0),
  )
  expect is_warned_with_speeds(station_count, slow_count, digits, room)
}

test "runs with speeds that were timed at under three seconds aren't" {
  (station_count, slow_count, digits, room) = each(
    (4, 0, 15, 5),
    (4, 1, 2, 7),
    (4, 2, 2, 6),
    (4, 3, 100, 0),
    (4, 4, 2, 3),
    (3, 0, 15, 10),
    (3, 1, 2, 16),
    (3, 2, 100, 3),
    (3, 3, 2, 10),
  )
  expect not is_warned_with_speeds(station_count, slow_count, digits, room)
}

test "the largest room and the longest speeds don't overflow the estimate" {
  expect is_warned_with_speeds(each(3, 4), each(0, 4), 4999, each(9, 21, 1 << 56))
}

// It ends in 7, so that it can't be reduced.
fn random_chance(digits: Size, seed: Int) -> Text {
  var rng = random.new(u64(seed)), chance = "0."
  for _ in 1..digits { chance.add("{rng.below(10)}") }
  "{chance}7"
}

fn random_line(station_count: Size, digits: Size) -> List<Station> {
  List.filled_by(
    station_count,
    at => station(random_chance(digits, 2 * at), random_chance(digits, 2 * at + 1)),
  )
}

fn line_with_sander(stop: Str) -> List<Station> {
  [station("0.02", "0.25"), station(stop, "0.2"), station("0.03", "0.3")]
}

test "very long chances with no room, and one long chance with much room, are warned of" {
  expect may_be_slow(random_line(4, 2500), 0, number("10%"))
  expect may_be_slow(line_with_sander("0.0333333333333333"), 19, number("10%"))
  expect not may_be_slow(furniture_line(), 9, number("10%"))
}

// These were timed with random digits, along the edge of the estimate. Each case has the number of
// stations, the digits in each chance and the room, or else the digits in the sander's stop and
// the room.
test "any run that's as large as one that took over ten seconds is warned of" (
  more_digits: u8,
  more_room: u8,
) {
  (stations, room) = if each(true, false) {
    (count, digits, timed_room) = each(
      (4, 2000, 0),
      (4, 940, 1),
      (4, 500, 2),
      (4, 250, 3),
      (3, 2500, 1),
      (3, 250, 6),
      (3, 8, 18),
    )
    (random_line(count, digits + Int(more_digits)), timed_room)
  } else {
    (digits, timed_room) = each(
      (1000, 6),
      (100, 14),
      (48, 15),
      (37, 16),
      (26, 17),
      (24, 18),
      (18, 19),
      (14, 20),
      (11, 21),
    )
    (line_with_sander(random_chance(digits + Int(more_digits), 0)), timed_room)
  }

  expect may_be_slow(stations, room + Int(more_room), number("10%"))
}

test "runs with random digits that took under three seconds aren't" {
  (count, digits, room) =
    each((4, 1000, 0), (4, 500, 1), (4, 6, 7), (3, 2395, 0), (3, 1161, 1), (3, 367, 3), (3, 8, 14))
  expect not may_be_slow(random_line(count, digits), room, number("10%"))
}

test "nor are those with one long chance" {
  (digits, room) = each((4999, 1), (2190, 3), (100, 10), (15, 15))
  expect not may_be_slow(line_with_sander(random_chance(digits, 0)), room, number("10%"))
}

// Each case has the speeds, the digits in the sander's stop and the room.
test "runs with speeds and one long chance that took over ten seconds are warned of" {
  (speeds, digits, room) = each(
    (["1", "1", "1"], 66, 13),
    (["1", "0.8", "1"], 1770, 3),
    (["1", "0.8", "1"], 260, 8),
    (["1", "0.8", "1"], 45, 13),
    (["0.9", "0.8", "0.7"], 66, 8),
  )
  var stations = line_with_sander(random_chance(digits, 0))
  for at, edit bench in stations { bench.speed = number(speeds[at]) }
  expect may_be_slow_with_speeds(stations, room, number("10%"), number("10%"))
}
