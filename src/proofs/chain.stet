// Why nothing builds up or drains away over a balanced run.
part of chain

// Give each state a level, such as the carts in one waiting area. If every move adds its state's
// gain to the level and takes away its loss, then the gains over the run equal the losses.
pub proof fn gains_equal_losses(
  moves: [Move],
  run: LongRun,
  level: [Int],
  gain: [Int],
  loss: [Int],
) {
  require level.size == run.periods.size, gain.size == level.size, loss.size == level.size
  require run.balances(moves)
  require every move in moves { move.from < run.periods.size and move.to < run.periods.size }
  require every move in moves {
    level[move.to] == level[move.from] + gain[move.from] - loss[move.from]
  }

  claim run.sum_below(level.size, gain) == run.sum_below(level.size, loss)

  sum_by_state(moves, run, :finish, level, level.size)
  sum_by_state(moves, run, :start, level, level.size)
  sum_by_state(moves, run, :start, gain, level.size)
  sum_by_state(moves, run, :start, loss, level.size)
  changes_add_up(moves, run.repeats, level, gain, loss)
}

// A state is left as often as its repeats say, for each of its moves.
pub proof fn periods_are_repeats(moves: [Move], run: LongRun, state: Int) {
  require run.balances(moves), 0 <= state < run.periods.size, run.repeats.size == run.periods.size
  claim run.periods[state].value() == run.repeats[state].value() * weight_from(state, moves)

  sum_scaled(
    moves,
    run.repeats[state].value(),
    move => if move.from == state { move.weight.value() } else { 0 },
    move => if move.from == state { move.times(run.repeats) } else { 0 },
  )
}

pub type End = start | finish

pub spec fn Move.state_at(self, end: End) -> Int {
  if end is :start { @from } else { @to }
}

// Adds up each state's amount over the periods spent in it, for the states below `count`.
pub spec fn LongRun.sum_below(self, count: Int, amount: [Int]) -> Int {
  range_list(0, count).sum(state => @periods[state].value() * amount[state])
}

// Adds up the amount of the state at one end of each move, for the states below `count`.
pub spec fn sum_over_moves(
  moves: [Move],
  repeats: [Nat],
  end: End,
  amount: [Int],
  count: Int,
) -> Int {
  moves.sum(move => if move.state_at(end) < min(count, amount.size) {
    move.times(repeats) * amount[move.state_at(end)]
  } else {
    0
  })
}

proof fn changes_add_up(moves: [Move], repeats: [Nat], level: [Int], gain: [Int], loss: [Int]) {
  require gain.size == level.size, loss.size == level.size
  require every move in moves { move.from < level.size and move.to < level.size }
  require every move in moves {
    level[move.to] == level[move.from] + gain[move.from] - loss[move.from]
  }

  claim sum_over_moves(moves, repeats, :finish, level, level.size)
    == sum_over_moves(moves, repeats, :start, level, level.size)
      + sum_over_moves(moves, repeats, :start, gain, level.size)
      - sum_over_moves(moves, repeats, :start, loss, level.size)

  if moves.size > 0 {
    changes_add_up(moves[..moves.size - 1], repeats, level, gain, loss)
  }
}

// In a balanced run, adding up by moves or by periods comes to the same.
pub proof fn sum_by_state(moves: [Move], run: LongRun, end: End, amount: [Int], count: Int) {
  require 0 <= count <= amount.size, amount.size == run.periods.size, run.balances(moves)
  claim sum_over_moves(moves, run.repeats, end, amount, count) == run.sum_below(count, amount)

  if count > 0 {
    sum_by_state(moves, run, end, amount, count - 1)
    one_more_state(moves, run.repeats, end, amount, count - 1)
  }
}

proof fn one_more_state(moves: [Move], repeats: [Nat], end: End, amount: [Int], state: Int) {
  require 0 <= state < amount.size
  claim sum_over_moves(moves, repeats, end, amount, state + 1)
    == sum_over_moves(moves, repeats, end, amount, state)
      + amount[state]
        * (if end is :start {
          times_left(state, moves, repeats)
        } else {
          times_entered(state, moves, repeats)
        })

  if moves.size > 0 {
    one_more_state(moves[..moves.size - 1], repeats, end, amount, state)
  }
}
