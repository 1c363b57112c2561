import runtime
import sim
import tasks

type Weight = u64 where it > 0

fn move_of(from: Size, to: Size, weight: Weight) -> Move {
  Move { from, to, weight: Nat.from_u64(weight) }
}

// It stops with a chance of 1/10, and restarts with a chance of 1/2.
fn lone_machine() -> List<Move> {
  [move_of(0, 0, 9), move_of(0, 1, 1), move_of(1, 0, 1), move_of(1, 1, 1)]
}

test "a lone machine is up for restart / (stop + restart) of the time" {
  expect "{long_run(2, lone_machine()).periods}" == "[10, 2]"
}

test "a state that's left for good takes no time in the long run" {
  expect "{long_run(2, [move_of(0, 0, 99), move_of(0, 1, 1), move_of(1, 1, 1)]).periods}"
    == "[0, 1]"
}

test "a fixed cycle shares the time equally" {
  expect "{long_run(3, [move_of(0, 1, 1), move_of(1, 2, 2), move_of(2, 0, 3)]).periods}"
    == "[6, 6, 6]"
}

test "the check refuses repeats that don't balance" {
  expect balanced(lone_machine(), [Nat.from_u64(3), Nat.from_u64(3)]) is not none
  expect balanced(lone_machine(), [Nat.from_u64(3), Nat.from_u64(each(0, 2, 4))]) is none
}

type Place = Int where 0 <= it < 6

test "a ring with any shortcuts is solved, and spends time everywhere" (
  shortcuts: List<(Place, Place, Weight)>,
) {
  var moves = List.filled_by(6, place => move_of(place, (place + 1) % 6, 1))
  for (from, to, weight) in shortcuts { moves.push(move_of(from, to, weight)) }
  expect long_run(6, moves).periods.all(periods => not periods.is_zero())
}

// Returns why the chain was refused, or none if it was solved.
fn refusal(state_count: Size, moves: [Move]) -> Text? {
  sim.allow_panics(1)
  _ = tasks.isolated(() => long_run(state_count, moves)) catch _ {
    return runtime.last_stop()?.message
  }

  none
}

test "a chain that can settle in either of two places is refused" {
  fork = [move_of(0, 1, 1), move_of(0, 2, 1), move_of(1, 1, 1), move_of(2, 2, 1)]
  expect refusal(3, fork) == "the chain has only one long run"
}

test "a chain is solved just if some state can be reached from all the others" (
  next: [Place; 6],
  extras: [(Place, Place, Weight); 2],
) {
  var moves = List.filled_by(6, place => move_of(place, next[place], 1))
  for (from, to, weight) in extras { moves.push(move_of(from, to, weight)) }

  var reaches = List.filled_by(6, from => List.filled_by(6, to => from == to))
  for _ in 0..6 {
    for move in moves {
      for edit row in reaches { row[move.to] = row[move.to] or row[move.from] }
    }
  }

  is_lasting = List.filled_by(6, to => reaches.all(row => row[to]))
  if is_lasting.has(true) {
    expect long_run(6, moves).periods.map(periods => not periods.is_zero()) == is_lasting
  } else {
    expect refusal(6, moves) == "the chain has only one long run"
  }
}
