import ./samples { lone_sander, station }

fn activities(state: State, spaces: [Size]) -> List<Activity> {
  List.filled_by(state.conditions.size, at => state.activity(spaces, at))
}

test "waiting carts and free space keep a broken station's neighbors working" {
  state = State { waiting: [1, 1], conditions: [:ready, :broken, :ready] }
  expect activities(state, [2, 2]) == [:working, :broken, :working]
  expect state.waiting_after([2, 2]) == [2, 0]
}

test "once those run out, the cutters are blocked and the finishers starved" {
  state = State { waiting: [2, 0], conditions: [:ready, :broken, :ready] }
  expect activities(state, [2, 2]) == [:blocked, :broken, :starved]
  expect state.waiting_after([2, 2]) == [2, 0]
}

test "working stations hand work on without any space" {
  expect activities(State(2), [0, 0]) == [:working, :working, :working]
}

test "a stop spreads as far as the areas are full or empty" {
  last_is_broken = State { waiting: [0, 1, 1], conditions: [:ready, :ready, :ready, :broken] }
  expect activities(last_is_broken, [1, 1, 1]) == [:working, :blocked, :blocked, :broken]

  first_is_broken = State { waiting: [0, 0, 1], conditions: [:broken, :ready, :ready, :ready] }
  expect activities(first_is_broken, [1, 1, 1]) == [:broken, :starved, :starved, :working]
}

test "a station with neither work nor room counts as starved" {
  expect State { waiting: [0, 1], conditions: [:broken, :ready, :broken] }.activity([1, 1], 1)
    == :starved
}

test "a working station may stop, a broken one may restart, and an idle one stays ready" {
  stations = [station("1/10", "1/2"), station("1/7", "1/4"), station("1/2", "1/2")]
  outcomes =
    State { waiting: [0, 0], conditions: [:ready, :broken, :ready] }.outcomes(stations, [1, 1])
  expect outcomes.all(outcome => outcome.state.waiting == [1, 0])
  expect outcomes.map(outcome => "{outcome.state.conditions} {outcome.weight}") == [
    "[ready, ready, ready] 9",
    "[ready, broken, ready] 27",
    "[broken, ready, ready] 1",
    "[broken, broken, ready] 3",
  ]
}

test "an outcome that has no chance is left out" {
  outcomes = State(2).outcomes(lone_sander(station("1", "1")), [1, 1])
  expect outcomes is [only] and only.state.conditions == [:ready, :broken, :ready]
}

test "a busy station works, but moves no cart and holds up its neighbors" {
  state = State { waiting: [1, 1], conditions: [:ready, :busy, :ready] }
  expect activities(state, [2, 2]) == [:working, :working, :working]
  expect state.waiting_after([2, 2]) == [2, 0]
  expect activities(State { ..state, waiting: [2, 0] }, [2, 2]) == [:blocked, :working, :starved]
}

test "a busy station is never starved or blocked" {
  state = State { waiting: [0, 0], conditions: [:broken, :busy, :broken] }
  expect activities(state, [0, 0]) == [:broken, :working, :broken]
}

test "after work or a repair, a sound station is ready at its speed, and an idle one stays ready" {
  stations = List.filled(3, station("1/5", "1/4", "2/3"))
  (condition, expected): (Condition, List<Text>) = each(
    (:busy, ["[ready, ready, ready] 8", "[ready, busy, ready] 4", "[ready, broken, ready] 3"]),
    (:broken, ["[ready, ready, ready] 2", "[ready, busy, ready] 1", "[ready, broken, ready] 9"]),
  )
  state = State { waiting: [0, 0], conditions: [:ready, condition, :ready] }
  outcomes = state.outcomes(stations, [0, 0])
  expect outcomes.map(outcome => "{outcome.state.conditions} {outcome.weight}") == expected
}
