import ./improvement
import ./placement
import ./samples { DrawnLine, number }

type SmallRoom = Size where it <= 3

test "placements are ranked best first, with ties furthest downstream first" (
  drawn: DrawnLine,
  room: SmallRoom,
) {
  set_time_limit(120s)
  stations = drawn.stations()
  cut = number("0")
  survey = placement.survey(stations, room)
  repairs = improvement.advise(:repair, stations, survey.recommended, cut)
  ranked = Findings { stations, room, survey, repairs }.ranked()
  expect ranked[0] == survey.best_by_total[room]
  for at in 1..ranked.size {
    order = ranked[at - 1].output().compare(ranked[at].output())
    expect order > 0 or (order == 0 and ranked[at - 1].spaces < ranked[at].spaces)
  }
}

test "a change in output has its sign" {
  expect change(number("1/2"), number("2/3")) == "+0.166667"
  expect change(number("2/3"), number("1/2")) == "-0.166667"
  expect change(number("1/2"), number("1/2")) == "+0.000000"
}
