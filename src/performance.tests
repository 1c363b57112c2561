import ./plain_model
import ./samples { DrawnLine, FineLine, SlowLine, SmallArea, lone_sander, number, station }

fn Performance.exact_shares(self, at: Size) -> Text {
  Activity.all.map(activity => @share(at, activity).exact()).join(" ")
}

test "a line that never stops finishes a cart every period" {
  expect solve(List.filled(4, station("0", "1/2")), [1, 0, 2]).output().exact() == "1"
}

test "a lone unreliable sander blocks the cutters and starves the finishers, whatever the space" {
  solved = solve(lone_sander(), [each(0, 3), each(0, 3)])
  expect solved.exact_shares(0) == "5/6 0 1/6 0"
  expect solved.exact_shares(1) == "5/6 1/6 0 0"
  expect solved.exact_shares(2) == "5/6 0 0 1/6"
}

// After a period of work, the line loses one period unless all three carry on, which they do with a
// chance of 1/8. So a cart takes 1 + 7/8 periods.
test "with no space and repairs of one period, any stop costs the whole line a period" {
  expect solve(List.filled(3, station("1/2", "1")), [0, 0]).output().exact() == "8/15"
}

test "a chance far too small for a float still counts" {
  zeros = "0".repeat(400)
  stations = [station("1/1{zeros}0", "1"), station("0", "1"), station("0", "1")]
  expect solve(stations, [1, 1]).output().exact() == "1{zeros}0/1{zeros}1"
}

test "a lone slow sander works all the time, and sets the pace whatever the space" {
  solved = solve(lone_sander(station("0", "1", "2/3")), [each(0, 3), each(0, 3)])
  expect solved.output().exact() == "2/3"
  expect solved.exact_shares(0) == "2/3 0 1/3 0"
  expect solved.exact_shares(1) == "1 0 0 0"
  expect solved.exact_shares(2) == "2/3 0 0 1/3"
}

// Where a line can get to depends only on which of its chances and speeds are 0 or 1. So these are
// all the kinds of line that there are, and solving would panic if one had two long runs. With slow
// stations there are far more kinds, so those are only tried on three stations.
test "every kind of line has one long run" {
  set_time_limit(120s)
  (speeds, spaces): (List<Text>, List<Size>) = each(
    (["1"], [0, 0]),
    (["1"], [1, 2]),
    (["1"], [2, 1]),
    (["1"], [0, 0, 0]),
    (["1"], [1, 0, 1]),
    (["1"], [0, 2, 0]),
    (["1/2", "1"], [0, 0]),
    (["1/2", "1"], [1, 0]),
    (["1/2", "1"], [1, 2]),
  )
  kinds = ["0", "1/2", "1"].flat_map(
    stop => ["1/2", "1"].flat_map(restart => speeds.map(speed => station(stop, restart, speed)))
  )
  for code in 0..kinds.size.pow(spaces.size + 1) {
    stations = List.filled_by(spaces.size + 1, at => kinds[code / kinds.size.pow(at) % kinds.size])
    expect not solve(stations, spaces).output().is_zero()
  }
}

fn expect_plain_shares(stations: [Station], spaces: [Size]) {
  solved = solve(stations, spaces)
  plain = plain_model.long_run(stations, spaces)
  expect (plain_model.float(solved.output()) - plain.output).abs() < 1e-9
  for at, expected in plain.shares {
    for activity in Activity.all {
      expect (plain_model.float(solved.share(at, activity)) - expected[Int(activity)]).abs() < 1e-9
    }
  }
}

test "every share agrees with the plain model" (drawn: DrawnLine, drawn_spaces: [SmallArea; 3]) {
  set_time_limit(120s)
  stations = drawn.stations()
  expect_plain_shares(stations, drawn_spaces[..stations.size - 1].map(space => Size(space)))
}

// The plain model's time grows with the product of the areas' sizes.
type WideSpace = Size where it <= 12
type RoomyAreas = [WideSpace; 3] where (it[0] + 1) * (it[1] + 1) * (it[2] + 1) <= 26

test "the plain model agrees for finer chances and larger areas" (
  drawn: FineLine,
  areas: RoomyAreas,
) {
  set_time_limit(120s)
  stations = drawn.stations()
  expect_plain_shares(stations, areas[..stations.size - 1].map(space => Size(space)))
}

test "the plain model agrees on the example line, with one large area or several" {
  set_time_limit(120s)
  spaces: List<Size> = each([2, 3, 1], [12, 0, 1], [0, 12, 0], [1, 0, 12], [7, 6])
  expect_plain_shares(samples.furniture_line()[..spaces.size + 1], spaces)
}

// A slow station has three conditions to be in, so these lines get less room.
type TightAreas = [SmallArea; 3] where it[0] + it[1] + it[2] <= 2

test "the plain model agrees when stations are slow" (drawn: SlowLine, areas: TightAreas) {
  set_time_limit(120s)
  stations = drawn.stations()
  expect_plain_shares(stations, areas[..stations.size - 1].map(space => Size(space)))
}

test "the plain model agrees on the example line with finer speeds and more room" {
  set_time_limit(120s)
  (speeds, spaces): (List<Text>, List<Size>) = each(
    (["1", "1", "4/6", "1"], [0, 5, 1]),
    (["0.9", "1", "1", "5/7"], [2, 1, 1]),
    (["0.93", "3/11", "0.61"], [4, 3]),
  )
  stations = List.filled_by(speeds.size, at => Station {
    ..samples.furniture_line()[at],
    speed: number(speeds[at]),
  })

  expect_plain_shares(stations, spaces)
}

// These are exact, and the solver relies on none of them.
fn expect_balance(stations: [Station], areas: [SmallArea; 3]) {
  spaces = areas[..stations.size - 1].map(space => Size(space))
  solved = solve(stations, spaces)
  for at, bench in stations {
    working = solved.share(at, :working)
    expect working.times(bench.speed).compare(solved.output()) == 0
    expect working.times(bench.stop).compare(solved.share(at, :broken).times(bench.restart)) == 0
  }

  expect solve(stations.reversed(), spaces.reversed()).output().compare(solved.output()) == 0
}

test "speed times work is the output, stops equal restarts, and a reversed line does the same" (
  drawn: SlowLine,
  areas: [SmallArea; 3],
  tight_areas: TightAreas,
) {
  set_time_limit(120s)
  at_full_speed = drawn.line.stations()
  expect_balance(at_full_speed, areas)
  expect_balance(drawn.stations(), tight_areas)
}
