// Why the chain is the line's own, and the same number of carts passes through every station.
part of performance

// A waiting area gains each cart that the station before it does, and loses each that the next
// does.
proof fn flow_is_equal(
  area: Size,
  states: [State],
  spaces: [Size],
  moves: [Move],
  run: chain.LongRun,
) {
  require area < spaces.size and run.periods.size == states.size and run.balances(moves)
  require every state in states { line.fits(state.waiting, spaces) }
  require every move in moves { passes_carts(move, states, spaces) }
  claim rules.carts_through(area, states, run.periods, spaces)
    == rules.carts_through(area + 1, states, run.periods, spaces)

  gain = states.map(state => rules.carts_done(state, spaces, area))
  loss = states.map(state => rules.carts_done(state, spaces, area + 1))
  chain.gains_equal_losses(moves, run, states.map(state => state.waiting[area]), gain, loss)

  // The gains are the carts that the station before the area gets through.
  prove run.sum_below(states.size, gain) == rules.carts_through(area, states, run.periods, spaces)

  // The losses are the next station's.
  prove run.sum_below(states.size, loss)
    == rules.carts_through(area + 1, states, run.periods, spaces)
}

proof fn same_carts_downstream(solved: Performance, station: Int, later: Int) {
  require 0 <= station <= later < solved.tallies.size
  claim solved.tallies[station].carts.value() == solved.tallies[later].carts.value()

  if station < later { same_carts_downstream(solved, station, later - 1) }
}

// There's a move for each outcome, in the same order.
spec fn lead_to(outcomes: [Outcome], moves: [Move], from: Int, states: [State]) -> Bool {
  moves.size == outcomes.size and every at, move in moves {
    move.from == from
      and move.weight == outcomes[at].weight
      and move.to < states.size
      and states[move.to] == outcomes[at].state
  }
}

// The known states keep their positions, and any new one is among the outcomes.
spec fn only_adds(outcomes: [Outcome], known: [State], states: [State]) -> Bool {
  known.is_prefix_of(states) and every at in known.size..states.size {
    any outcome in outcomes { outcome.state == states[at] and outcome.weight.value() > 0 }
  }
}

proof fn moves_are_added(
  from: Int,
  moves: [Move],
  leaving: [Move],
  outcomes: [Outcome],
  known: [State],
  states: [State],
  stations: [Station],
  spaces: [Size],
) {
  require 0 <= from < known.size,
    known.is_prefix_of(states),
    lead_to(outcomes, leaving, from, states)
  require every move in moves { move.from < from and move.to < known.size }
  require every earlier in 0..from { has_its_moves(earlier, moves, known, stations, spaces) }
  require line.total_weight(outcomes) == rules.ways_from(known[from], stations, spaces)
  require every next: State {
    line.weight_of(next, outcomes) == rules.ways_between(known[from], next, stations, spaces)
  }

  claim every at in 0..from + 1 { has_its_moves(at, moves + leaving, states, stations, spaces) }

  prove every at in 0..from + 1 {
    has_its_moves(at, moves + leaving, states, stations, spaces)
  } by {
    prove states[at] == known[at]
    prove chain.weight_from(at, moves + leaving)
      == if at < from { chain.weight_from(at, moves) } else { line.total_weight(outcomes) }
    prove every next: State {
      weight_between(at, next, moves + leaving, states)
        == if at < from {
          weight_between(at, next, moves, known)
        } else {
          line.weight_of(next, outcomes)
        }
    }
  }
}

proof fn new_states_are_reached(
  from: Int,
  outcomes: [Outcome],
  known: [State],
  states: [State],
  stations: [Station],
  spaces: [Size],
) {
  require 0 <= from < known.size, only_adds(outcomes, known, states)
  require rules.are_reached(known, stations, spaces)
  require every next: State {
    line.weight_of(next, outcomes) == rules.ways_between(known[from], next, stations, spaces)
  }

  claim rules.are_reached(states, stations, spaces)
}

// Add up the moves into a state by where they end, and again by where they start.
proof fn balanced_is_steady(
  states: [State],
  moves: [Move],
  run: chain.LongRun,
  stations: [Station],
  spaces: [Size],
) {
  require run.periods.size == states.size, run.repeats.size == states.size, run.balances(moves)
  require every move in moves { move.from < states.size and move.to < states.size }
  require every from in 0..states.size { has_its_moves(from, moves, states, stations, spaces) }
  claim rules.is_steady(states, run.periods, stations, spaces)

  prove every at in 0..states.size {
    run.periods[at].value() % rules.ways_from(states[at], stations, spaces) == 0
      and run.periods[at].value() / rules.ways_from(states[at], stations, spaces)
        == run.repeats[at].value()
  } by {
    chain.periods_are_repeats(moves, run, at)
  }

  prove every next: State {
    rules.arrivals(next, states, run.periods, stations, spaces)
      == rules.time_in(next, states, run.periods)
  } by {
    is_next = states.map(state => if state == next { 1 } else { 0 })
    chain.sum_by_state(moves, run, :finish, is_next, states.size)
    prove chain.sum_over_moves(moves, run.repeats, :finish, is_next, states.size)
      == times_into(next, moves, run.repeats, states, states.size)
    prove run.sum_below(states.size, is_next) == rules.time_in(next, states, run.periods)
    arrivals_by_origin(next, moves, run.repeats, states, states.size)
    prove every at in 0..states.size {
      weight_between(at, next, moves, states)
        == rules.ways_between(states[at], next, stations, spaces)
    }
  }
}

// How often `next` is entered from the states below `count`.
spec fn times_into(next: State, moves: [Move], repeats: [Nat], states: [State], count: Int) -> Int {
  moves.sum(move => if move.from < count and states.get(move.to) == next {
    move.times(repeats)
  } else {
    0
  })
}

proof fn arrivals_by_origin(
  next: State,
  moves: [Move],
  repeats: [Nat],
  states: [State],
  count: Int,
) {
  require 0 <= count <= repeats.size
  claim times_into(next, moves, repeats, states, count) == range_list(0, count)
    .sum(from => repeats[from].value() * weight_between(from, next, moves, states))

  if count > 0 {
    arrivals_by_origin(next, moves, repeats, states, count - 1)
    one_more_origin(next, moves, repeats, states, count - 1)
  }
}

proof fn one_more_origin(next: State, moves: [Move], repeats: [Nat], states: [State], from: Int) {
  require 0 <= from < repeats.size
  claim times_into(next, moves, repeats, states, from + 1)
    == times_into(next, moves, repeats, states, from)
      + repeats[from].value() * weight_between(from, next, moves, states)

  if moves.size > 0 {
    one_more_origin(next, moves[..moves.size - 1], repeats, states, from)
  }
}
