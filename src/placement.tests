import ./samples { DrawnLine, SmallArea, SmallRoom, lone_sander, station }

expect "{placements(2, 2)}" == "[[0, 2], [1, 1], [2, 0]]"
expect "{placements(3, 0)}" == "[[0, 0, 0]]"
expect placements(3, 6).size == 28

expect parse("2+30+0") == [2, 30, 0]
expect parse("007+{"0".repeat(40)}") == [7, 0]

expect fits_room([2, 3, 1], 6) and not fits_room([2, 3, 1], 5)

test "a placement is only digits, joined by single plus signs" {
  expect parse(each("", "+", "+2+2", "2+2+", "2++2", "2+-2", "2,2", "2+two")) is none
  expect parse(each(" 2+2", "2 +2", "2+ 2", "2+2\n", "2+2\u{a0}")) is none
  expect parse(each("1.5+2", "1.0+2", "1e1+2", "1_0+2", "0x1+2", "2+\u{ff12}")) is none
}

test "a number that's too large for a room is refused, and doesn't wrap" {
  expect parse("{1 << 56}+0") == [1 << 56, 0]
  expect parse(each("{(1 << 56) + 1}+0", "0+18446744073709551617")) is none
}

test "the room goes between the stations that stop" {
  shaky = station("1/10", "1/2")
  steady = station("0", "1")
  expect survey([shaky, shaky, steady], 3).recommended.spaces == [3, 0]
  expect survey([steady, shaky, shaky, steady], 3).recommended.spaces == [0, 3, 0]
}

test "equal stations share the room equally, and an odd space goes downstream" {
  stations = List.filled(3, station("1/10", "1/2"))
  expect survey(stations, 4).recommended.spaces == [2, 2]
  expect survey(stations, 3).recommended.spaces == [1, 2]
}

test "among four equal stations, a tie between mirror images goes downstream" {
  stations = List.filled(4, station("1/10", "1/2"))
  expect performance.solve(stations, [1, 1, 0])
      .output()
      .compare(performance.solve(stations, [0, 1, 1]).output())
    == 0
  expect survey(stations, 2).recommended.spaces == [0, 1, 1]
}

test "room that adds nothing is left unused" {
  expect survey(lone_sander(), 3).recommended.spaces == [0, 0]
}

test "a difference far too small to print decides the placement" {
  usual = station("0.1", "1/2")
  worse = station("0.100000000000000000000000000001", "1/2")
  expect survey([worse, usual, usual], 1).recommended.spaces == [1, 0]
  expect survey([usual, usual, worse], 1).recommended.spaces == [0, 1]
}

test "nothing that fits beats the recommended placement" (drawn: DrawnLine, room: SmallRoom) {
  set_time_limit(120s)
  stations = drawn.stations()
  best = survey(stations, room).recommended
  expect best.spaces.sum() <= room
  for code in 0..4.pow(stations.size - 1) {
    spaces = List.filled_by(stations.size - 1, area => Size(code / 4.pow(area) % 4))
    if spaces.sum() > room { continue }
    expect performance.solve(stations, spaces).output().compare(best.output()) <= 0
  }
}

test "today's placement wins a tie with one that's further downstream, or has fewer spaces" {
  equal = List.filled(3, station("1/10", "1/2"))
  expect survey(equal, 3, today: [2, 1]).recommended.spaces == [2, 1]
  expect survey(lone_sander(), 3, today: [2, 0]).recommended.spaces == [2, 0]
}

test "a gain far too small to print is worth a move" {
  usual = station("0.1", "1/2")
  worse = station("0.100000000000000000000000000001", "1/2")
  expect survey([worse, usual, usual], 1, today: [0, 1]).recommended.spaces == [1, 0]
}

test "today's placement isn't recommended if it doesn't fit, even if it's as good or better" {
  equal = List.filled(3, station("1/10", "1/2"))
  expect survey(equal, 3, today: [2, 2]).recommended.spaces == [1, 2]
  expect survey(lone_sander(), 3, today: [2, 2]).recommended.spaces == [0, 0]
}

test "today's placement is kept just when it fits and ties, and changes nothing else" (
  drawn: DrawnLine,
  room: SmallRoom,
  areas: [SmallArea; 3],
) {
  set_time_limit(120s)
  stations = drawn.stations()
  today = areas[..stations.size - 1].map(space => Size(space))
  current = performance.solve(stations, today)
  usual = survey(stations, room)
  is_kept = today.sum() <= room and current.output().exact() == usual.recommended.output().exact()
  recommended = if is_kept { current } else { usual.recommended }

  found = survey(stations, room, today)
  expect found == Survey { ..usual, recommended, today: current }
  expect found.keeps_today() == is_kept and not usual.keeps_today()
}
