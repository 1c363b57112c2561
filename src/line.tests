import ./samples { station }

fn activities(state: State, spaces: [Size]) -> List<Activity> {
  List.filled_by(state.conditions.size, at => state.activity(spaces, at))
}

test "waiting carts and free space keep a broken station's neighbors working" {
  state = State { waiting: [1, 1], conditions: [:ready, :broken, :ready] }
  expect activities(state, [2, 2]) == [:working, :broken, :working]
  expect state.waiting_after([2, 2]) == [2, 0]
}

test "once those run out, the cutters are blocked and the finishers starved" {
  state = State { waiting: [2, 0], conditions: [:ready, :broken, :ready] }
  expect activities(state, [2, 2]) == [:blocked, :broken, :starved]
  expect state.waiting_after([2, 2]) == [2, 0]
}

test "working stations hand work on without any space" {
  expect activities(State(2), [0, 0]) == [:working, :working, :working]
}

test "a stop spreads as far as the areas are full or empty" {
  last_is_broken = State { waiting: [0, 1, 1], conditions: [:ready, :ready, :ready, :broken] }
  expect activities(last_is_broken, [1, 1, 1]) == [:working, :blocked, :blocked, :broken]

  first_is_broken = State { waiting: [0, 0, 1], conditions: [:broken, :ready, :ready, :ready] }
  expect activities(first_is_broken, [1, 1, 1]) == [:broken, :starved, :starved, :working]
}

test "a station with neither work nor room counts as starved" {
  expect State { waiting: [0, 1], conditions: [:broken, :ready, :broken] }.activity([1, 1], 1)
    == :starved
}

test "a working station may stop, a broken one may restart, and an idle one stays ready" {
  stations = [station("1/10", "1/2"), station("1/7", "1/4"), station("1/2", "1/2")]
  outcomes =
    State { waiting: [0, 0], conditions: [:ready, :broken, :ready] }.outcomes(stations, [1, 1])
  expect outcomes.all(outcome => outcome.state.waiting == [1, 0])
  expect outcomes.map(outcome => "{outcome.state.conditions} {outcome.weight}") == [
    "[ready, ready, ready] 9",
    "[ready, broken, ready] 27",
    "[broken, ready, ready] 1",
    "[broken, broken, ready] 3",
  ]
}

test "an outcome that has no chance is left out" {
  outcomes = State(2).outcomes([station("0", "1"), station("1", "1"), station("0", "1")], [1, 1])
  expect outcomes is [only] and only.state.conditions == [:ready, :broken, :ready]
}
