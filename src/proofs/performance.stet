// Why the same number of carts passes through every station.
part of performance

// A waiting area gains a cart when the station before it works, and loses one when the next does.
proof fn flow_is_equal(
  area: Size,
  states: [State],
  spaces: [Size],
  moves: [Move],
  run: chain.LongRun,
) {
  require area < spaces.size and run.periods.size == states.size and run.balances(moves)
  require every state in states { line.fits(state.waiting, spaces) }
  require every move in moves { passes_carts(move, states, spaces) }
  claim carts_through(area, states, spaces, run.periods)
    == carts_through(area + 1, states, spaces, run.periods)

  chain.gains_equal_losses(
    moves,
    run,
    states.map(state => state.waiting[area]),
    states.map(state => rules.carts_done(state, spaces, area)),
    states.map(state => rules.carts_done(state, spaces, area + 1)),
  )
}

proof fn same_work_downstream(solved: Performance, station: Int, later: Int) {
  require 0 <= station <= later < solved.tallies.size
  claim solved.tallies[station].working.value() == solved.tallies[later].working.value()

  if station < later { same_work_downstream(solved, station, later - 1) }
}

// There's a move for each outcome, in the same order.
spec fn lead_to(outcomes: [Outcome], moves: [Move], from: Int, states: [State]) -> Bool {
  moves.size == outcomes.size and every at, move in moves {
    move.from == from
      and move.weight == outcomes[at].weight
      and move.to < states.size
      and states[move.to] == outcomes[at].state
  }
}

// The known states keep their positions, and any new one is among the outcomes.
spec fn only_adds(outcomes: [Outcome], known: [State], states: [State]) -> Bool {
  known.is_prefix_of(states) and every at in known.size..states.size {
    any outcome in outcomes { outcome.state == states[at] and outcome.weight.value() > 0 }
  }
}

proof fn moves_are_added(
  from: Int,
  moves: [Move],
  leaving: [Move],
  outcomes: [Outcome],
  known: [State],
  states: [State],
  stations: [Station],
  spaces: [Size],
) {
  require 0 <= from < known.size,
    known.is_prefix_of(states),
    lead_to(outcomes, leaving, from, states)
  require every move in moves { move.from < from and move.to < known.size }
  require every earlier in 0..from { has_its_moves(earlier, moves, known, stations, spaces) }
  require line.total_weight(outcomes) == rules.ways_from(known[from], stations, spaces)
  require every next: State {
    line.weight_of(next, outcomes) == rules.ways_between(known[from], next, stations, spaces)
  }

  claim every at in 0..from + 1 { has_its_moves(at, moves + leaving, states, stations, spaces) }

  prove every at in 0..from + 1 {
    has_its_moves(at, moves + leaving, states, stations, spaces)
  } by {
    prove states[at] == known[at]
    prove chain.weight_from(at, moves + leaving)
      == if at < from { chain.weight_from(at, moves) } else { line.total_weight(outcomes) }
    prove every next: State {
      weight_between(at, next, moves + leaving, states)
        == if at < from {
          weight_between(at, next, moves, known)
        } else {
          line.weight_of(next, outcomes)
        }
    }
  }
}

proof fn new_states_are_reached(
  from: Int,
  outcomes: [Outcome],
  known: [State],
  states: [State],
  stations: [Station],
  spaces: [Size],
) {
  require 0 <= from < known.size, only_adds(outcomes, known, states)
  require rules.are_reached(known, stations, spaces)
  require every next: State {
    line.weight_of(next, outcomes) == rules.ways_between(known[from], next, stations, spaces)
  }

  claim rules.are_reached(states, stations, spaces)

  prove every outcome in outcomes {
    line.weight_of(outcome.state, outcomes) >= outcome.weight.value()
  }

  prove every at in known.size..states.size {
    rules.ways_between(states[from], states[at], stations, spaces) > 0
  }
}
