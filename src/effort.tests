import ./samples { number, station }

fn is_warned(station_count: Size, digits: Size, room: Size) -> Bool {
  chance = "0.{"3".repeat(digits)}"
  may_be_slow(List.filled(station_count, station(chance, chance)), room, number("10%"))
}

// Each case has the number of stations, the digits in each chance and the room.
test "runs that were timed at over ten seconds are warned of" {
  (station_count, digits, room) =
    each((4, 4, 9), (4, 15, 7), (4, 100, 4), (4, 1000, 1), (4, 4999, 0), (3, 100, 8), (3, 4999, 0))
  expect is_warned(station_count, digits, room)
}

test "runs that were timed at under five seconds aren't" {
  (station_count, digits, room) =
    each((4, 2, 9), (4, 15, 5), (4, 100, 3), (4, 1000, 0), (3, 2, 20), (3, 15, 12), (3, 100, 6))
  expect not is_warned(station_count, digits, room)
}

test "the largest room and the longest chances don't overflow the estimate" {
  expect is_warned(each(3, 4), 4999, each(9, 21, 1 << 56))
}

fn is_warned_with_speeds(station_count: Size, slow_count: Size, digits: Size, room: Size) -> Bool {
  chance = "0.{"3".repeat(digits)}"
  stations = List.filled_by(
    station_count,
    at => station(chance, chance, if at < slow_count { chance } else { "1" }),
  )
  may_be_slow_with_speeds(stations, room, number("10%"), number("10%"))
}

// Each case has the number of stations, how many are slow, the digits in each number and the room.
test "runs with speeds that were timed at over ten seconds are warned of" {
  (station_count, slow_count, digits, room) = each(
    (4, 0, 2000, 0),
    (4, 1, 1000, 0),
    (4, 2, 2, 8),
    (4, 3, 250, 0),
    (4, 4, 2, 5),
    (3, 0, 4999, 0),
    (3, 1, 15, 12),
    (3, 2, 15, 10),
    (3, 3, 100, 3),
    (3, 3, 1000, 0),
  )
  expect is_warned_with_speeds(station_count, slow_count, digits, room)
}

test "runs with speeds that were timed at under three seconds aren't" {
  (station_count, slow_count, digits, room) = each(
    (4, 0, 15, 5),
    (4, 1, 2, 7),
    (4, 2, 2, 6),
    (4, 3, 100, 0),
    (4, 4, 2, 3),
    (3, 0, 15, 10),
    (3, 1, 2, 16),
    (3, 2, 100, 3),
    (3, 3, 2, 10),
  )
  expect not is_warned_with_speeds(station_count, slow_count, digits, room)
}

test "the largest room and the longest speeds don't overflow the estimate" {
  expect is_warned_with_speeds(each(3, 4), each(0, 4), 4999, each(9, 21, 1 << 56))
}
