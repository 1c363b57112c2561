import ./samples { number, station }

fn is_warned(station_count: Size, digits: Size, room: Size) -> Bool {
  chance = "0.{"3".repeat(digits)}"
  may_be_slow(List.filled(station_count, station(chance, chance)), room, number("10%"))
}

// Each case has the number of stations, the digits in each chance and the room.
test "runs that were timed at over ten seconds are warned of" {
  (station_count, digits, room) =
    each((4, 4, 9), (4, 15, 7), (4, 100, 4), (4, 1000, 1), (4, 4999, 0), (3, 100, 8), (3, 4999, 0))
  expect is_warned(station_count, digits, room)
}

test "runs that were timed at under five seconds aren't" {
  (station_count, digits, room) =
    each((4, 2, 9), (4, 15, 5), (4, 100, 3), (4, 1000, 0), (3, 2, 20), (3, 15, 12), (3, 100, 6))
  expect not is_warned(station_count, digits, room)
}

test "the largest room and the longest chances don't overflow the estimate" {
  expect is_warned(each(3, 4), 4999, each(9, 21, 1 << 56))
}
