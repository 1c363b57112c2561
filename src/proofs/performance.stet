// Why the same number of carts passes through every station.
part of performance

// A waiting area gains a cart when the station before it works, and loses one when the next does.
proof fn flow_is_equal(
  area: Size,
  states: [State],
  spaces: [Size],
  moves: [Move],
  run: chain.LongRun,
) {
  require area < spaces.size and run.periods.size == states.size and run.balances(moves)
  require every state in states { line.fits(state.waiting, spaces) }
  require every move in moves { passes_carts(move, states, spaces) }
  claim carts_through(area, states, spaces, run.periods)
    == carts_through(area + 1, states, spaces, run.periods)

  chain.gains_equal_losses(
    moves,
    run,
    states.map(state => state.waiting[area]),
    states.map(state => rules.carts_done(state, spaces, area)),
    states.map(state => rules.carts_done(state, spaces, area + 1)),
  )
}

proof fn same_work_downstream(solved: Performance, station: Int, later: Int) {
  require 0 <= station <= later < solved.tallies.size
  claim solved.tallies[station].working.value() == solved.tallies[later].working.value()

  if station < later { same_work_downstream(solved, station, later - 1) }
}
