// Why a station's carts are its speed times its working time.
//
// Every period in a condition begins with a move into it. So a station's time broken, or busy,
// follows from its time on each activity and its own chances, whatever the other stations do.
part of performance

// The moves are the line's own, and the run balances them.
spec fn is_run_of(
  states: [State],
  moves: [Move],
  run: chain.LongRun,
  stations: [Station],
  spaces: [Size],
) -> Bool {
  run.periods.size == states.size
    and run.repeats.size == states.size
    and run.balances(moves)
    and every state in states { state.conditions.size == stations.size }
    and every move in moves { passes_carts(move, states, spaces) }
    and every from in 0..states.size { has_its_moves(from, moves, states, stations, spaces) }
}

proof fn station_keeps_pace(
  at: Int,
  states: [State],
  moves: [Move],
  run: chain.LongRun,
  stations: [Station],
  spaces: [Size],
) {
  require is_run_of(states, moves, run, stations, spaces), 0 <= at < stations.size

  spec working = rules.time_spent(at, :working, states, run.periods, spaces)
  spec broken = rules.time_spent(at, :broken, states, run.periods, spaces)
  spec carts = rules.carts_through(at, states, run.periods, spaces)
  claim rules.keeps_pace(stations[at], working, broken, carts)

  is_broken = states.map(state => if rules.condition(state, at) == :broken { 1 } else { 0 })
  is_busy = states.map(state => if rules.condition(state, at) == :busy { 1 } else { 0 })
  chain.sum_by_state(moves, run, :finish, is_broken, states.size)
  chain.sum_by_state(moves, run, :finish, is_busy, states.size)
  prove run.sum_below(states.size, is_broken) == broken
  prove run.sum_below(states.size, is_busy) == working - carts
  entries_by_activity(:broken, is_broken, at, states, moves, run.repeats, spaces)
  entries_by_activity(:busy, is_busy, at, states, moves, run.repeats, spaces)

  prove every next: Condition {
    every doing: Activity {
      entries(next, doing, at, states.size, states, moves, run.repeats, spaces)
          * rules.station_ways(stations[at], doing)
        == rules.time_spent(at, doing, states, run.periods, spaces)
          * rules.station_ways_to(next, stations[at], doing)
    }
  } by {
    entries_by_chance(next, doing, at, states.size, states, moves, run, stations, spaces)
  }

  pace_from_entries(
    stations[at],
    working,
    broken,
    carts,
    entries(:broken, :working, at, states.size, states, moves, run.repeats, spaces),
    entries(:broken, :broken, at, states.size, states, moves, run.repeats, spaces),
    entries(:busy, :working, at, states.size, states, moves, run.repeats, spaces),
    entries(:busy, :broken, at, states.size, states, moves, run.repeats, spaces),
  )
}

proof fn pace_from_entries(
  station: Station,
  working: Int,
  broken: Int,
  carts: Int,
  stops: Int,
  stays_broken: Int,
  busy_after_work: Int,
  busy_after_repair: Int,
) {
  spec work_ways = rules.station_ways(station, :working)
  spec repair_ways = rules.station_ways(station, :broken)

  require stops * work_ways == working * rules.station_ways_to(:broken, station, :working)
  require stays_broken * repair_ways == broken * rules.station_ways_to(:broken, station, :broken)
  require busy_after_work * work_ways == working * rules.station_ways_to(:busy, station, :working)
  require busy_after_repair * repair_ways == broken * rules.station_ways_to(:busy, station, :broken)
  require broken == stops + stays_broken, working - carts == busy_after_work + busy_after_repair

  claim rules.keeps_pace(station, working, broken, carts)

  Station { stop, restart, speed, .. } = station
  slack = speed.denominator.value() - speed.numerator.value()
  prove stops * stop.denominator.value() == working * stop.numerator.value()
  prove stops * restart.denominator.value() == broken * restart.numerator.value()
  prove busy_after_work * speed.denominator.value() == (working - stops) * slack
  prove busy_after_repair * speed.denominator.value() == stops * slack
}

// How often a station ends a period of this activity in the condition `next`, counting only the
// periods in the states below `count`.
spec fn entries(
  next: Condition,
  doing: Activity,
  at: Int,
  count: Int,
  states: [State],
  moves: [Move],
  repeats: [Nat],
  spaces: [Size],
) -> Int {
  moves.sum(
    move => if move.from < min(count, states.size)
        and rules.activity(states[move.from], spaces, at) == doing
        and ends_in(next, at, move, states) {
      move.times(repeats)
    } else {
      0
    }
  )
}

spec fn ends_in(next: Condition, at: Int, move: Move, states: [State]) -> Bool {
  move.to < states.size and rules.condition(states[move.to], at) == next
}

spec fn weight_into(next: Condition, at: Int, from: Int, moves: [Move], states: [State]) -> Int {
  moves.sum(move => if move.from == from and ends_in(next, at, move, states) {
    move.weight.value()
  } else {
    0
  })
}

proof fn entries_by_activity(
  next: Condition,
  is_next: [Int],
  at: Int,
  states: [State],
  moves: [Move],
  repeats: [Nat],
  spaces: [Size],
) {
  require is_next == states.map(state => if rules.condition(state, at) == next { 1 } else { 0 })
  require every move in moves { move.from < states.size and move.to < states.size }
  claim chain.sum_over_moves(moves, repeats, :finish, is_next, states.size)
    == entries(next, :working, at, states.size, states, moves, repeats, spaces)
      + entries(next, :broken, at, states.size, states, moves, repeats, spaces)
      + entries(next, :blocked, at, states.size, states, moves, repeats, spaces)
      + entries(next, :starved, at, states.size, states, moves, repeats, spaces)

  if moves.size > 0 {
    entries_by_activity(next, is_next, at, states, moves[..moves.size - 1], repeats, spaces)
  }
}

proof fn entries_by_chance(
  next: Condition,
  doing: Activity,
  at: Int,
  count: Int,
  states: [State],
  moves: [Move],
  run: chain.LongRun,
  stations: [Station],
  spaces: [Size],
) {
  require is_run_of(states, moves, run, stations, spaces),
    0 <= at < stations.size,
    0 <= count <= states.size
  claim entries(next, doing, at, count, states, moves, run.repeats, spaces)
      * rules.station_ways(stations[at], doing)
    == rules.time_spent(at, doing, states, run.periods[..count], spaces)
      * rules.station_ways_to(next, stations[at], doing)

  if count > 0 {
    from = count - 1
    entries_by_chance(next, doing, at, from, states, moves, run, stations, spaces)
    one_more_entry(next, doing, at, from, states, moves, run.repeats, spaces)
    chain.periods_are_repeats(moves, run, from)
    moves_have_own_chance(next, at, from, states, moves, stations, spaces)
    prove rules.time_spent(at, doing, states, run.periods[..count], spaces)
      == rules.time_spent(at, doing, states, run.periods[..from], spaces)
        + if rules.activity(states[from], spaces, at) == doing {
          run.periods[from].value()
        } else {
          0
        }
  }
}

proof fn one_more_entry(
  next: Condition,
  doing: Activity,
  at: Int,
  from: Int,
  states: [State],
  moves: [Move],
  repeats: [Nat],
  spaces: [Size],
) {
  require 0 <= from < states.size, repeats.size == states.size
  claim entries(next, doing, at, from + 1, states, moves, repeats, spaces)
    == entries(next, doing, at, from, states, moves, repeats, spaces)
      + if rules.activity(states[from], spaces, at) == doing {
        repeats[from].value() * weight_into(next, at, from, moves, states)
      } else {
        0
      }

  if moves.size > 0 {
    one_more_entry(next, doing, at, from, states, moves[..moves.size - 1], repeats, spaces)
  }
}

proof fn moves_have_own_chance(
  next: Condition,
  at: Int,
  from: Int,
  states: [State],
  moves: [Move],
  stations: [Station],
  spaces: [Size],
) {
  require has_its_moves(from, moves, states, stations, spaces), 0 <= at < stations.size
  require states[from].conditions.size == stations.size
  require every move in moves { passes_carts(move, states, spaces) }

  spec doing = rules.activity(states[from], spaces, at)
  claim weight_into(next, at, from, moves, states) * rules.station_ways(stations[at], doing)
    == chain.weight_from(from, moves) * rules.station_ways_to(next, stations[at], doing)

  moves_are_outcomes(next, at, from, states, moves, spaces)
  line.has_own_chance(states[from], outcomes_of(from, moves, states), stations, spaces, at, next)
}

// The moves from one state, turned back into the outcomes that they came from.
spec fn outcomes_of(from: Int, moves: [Move], states: [State]) -> [Outcome] {
  last = moves.last() else return []
  earlier = outcomes_of(from, moves[..moves.size - 1], states)
  if last.from == from and states.get(last.to) is some(state) {
    earlier + [Outcome { state, weight: last.weight }]
  } else {
    earlier
  }
}

proof fn moves_are_outcomes(
  next: Condition,
  at: Int,
  from: Int,
  states: [State],
  moves: [Move],
  spaces: [Size],
) {
  require 0 <= from < states.size, every move in moves { passes_carts(move, states, spaces) }

  spec outcomes = outcomes_of(from, moves, states)
  claim every outcome in outcomes {
    rules.passes_carts(states[from], outcome.state.waiting, spaces)
  }

  claim every state: State {
    line.weight_of(state, outcomes) == weight_between(from, state, moves, states)
  }

  claim line.total_weight(outcomes) == chain.weight_from(from, moves)
  claim line.weight_with(next, at, outcomes) == weight_into(next, at, from, moves, states)

  if moves.size > 0 {
    moves_are_outcomes(next, at, from, states, moves[..moves.size - 1], spaces)
  }
}
