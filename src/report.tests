import ./improvement
import ./placement
import ./samples { DrawnLine, SmallRoom, number }

test "placements are ranked best first, with ties furthest downstream first" (
  drawn: DrawnLine,
  room: SmallRoom,
) {
  set_time_limit(120s)
  stations = drawn.stations()
  cut = number("0")
  survey = placement.survey(stations, room)
  repairs = improvement.advise(:repair, stations, survey.recommended, cut)
  ranked = Findings { stations, room, survey, repairs }.ranked()
  expect ranked[0] == survey.best_by_total[room]
  for at in 1..ranked.size {
    order = ranked[at - 1].output().compare(ranked[at].output())
    expect order > 0 or (order == 0 and ranked[at - 1].spaces < ranked[at].spaces)
  }
}

test "a change in output has its sign" {
  expect change(number("1/2"), number("2/3")) == "+0.166667"
  expect change(number("2/3"), number("1/2")) == "-0.166667"
  expect change(number("1/2"), number("1/2")) == "+0.000000"
}

test spaces_in_words {
  0, true     => "0 spaces"
  1, true     => "1 space"
  1, false    => "1 space"
  1200, true  => "1,200 spaces"
  1200, false => "1200 spaces"
}

test "the gain from moving is worded as it really is, and says so just if today's doesn't fit" (
  drawn: DrawnLine,
  room: SmallRoom,
  counts: [SmallRoom; 3],
) {
  set_time_limit(120s)
  stations = drawn.stations()
  spaces: List<Size> = counts[..stations.size - 1].map(count => Size(count))
  survey = placement.survey(stations, room, spaces)
  repairs = improvement.advise(:repair, stations, survey.recommended, number("0"))
  lines = Findings { stations, room, survey, repairs }.rounded().lines().map(text => "{text}")
  at = lines.find_where(text => text.starts_with("Gain from moving: ")) else panic("it has a gain")

  total = spaces.sum()
  order = survey.recommended.output().compare(performance.solve(stations, spaces).output())
  if order != 0 {
    expect lines[at].starts_with("Gain from moving: {if order > 0 { "+" } else { "-" }}0.")
  } else if total > room {
    expect lines[at] == "Gain from moving: none"
  } else {
    expect lines[at] == "Gain from moving: none, so keep today's placement"
  }

  expect lines.count(text => text.contains("can't be kept")) == if total > room { 1 } else { 0 }
  if total > room {
    has = if total == 1 { "1 space" } else { "{total} spaces" }
    expect lines[at + 1]
      == "Today's placement can't be kept: it has {has}, and the room holds {room}"
  }
}
