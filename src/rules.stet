// The line as README.md describes it, for claims to refer to. None of this runs, and it mustn't
// call the code that it judges.
import big { Nat }
import ./fraction { Fraction }
import ./line { Activity, Condition, State, Station }

pub spec fn condition(state: State, station: Int) -> Condition {
  state.conditions.get(station) else :ready
}

// It's ready, no cart is waiting for it, and the station before it is broken, busy or starved.
pub spec fn is_starved(state: State, station: Int) -> Bool {
  0 < station <= state.waiting.size
    and state.conditions[station] is :ready
    and state.waiting[station - 1] == 0
    and (state.conditions[station - 1] is :broken | :busy or is_starved(state, station - 1))
}

// It's ready, the waiting area after it is full, and the station after it is broken, busy or
// blocked.
pub spec fn is_blocked(state: State, spaces: [Size], station: Int) -> Bool {
  decreases spaces.size - station

  0 <= station < min(spaces.size, state.waiting.size)
    and state.conditions[station] is :ready
    and not is_starved(state, station)
    and state.waiting[station] == spaces[station]
    and (state.conditions[station + 1] is :broken | :busy or is_blocked(state, spaces, station + 1))
}

pub spec fn activity(state: State, spaces: [Size], station: Int) -> Activity {
  if condition(state, station) is :broken { return :broken }
  if is_starved(state, station) { return :starved }
  if is_blocked(state, spaces, station) { return :blocked }
  :working
}

// A working station gets through one cart, unless it's busy.
pub spec fn carts_done(state: State, spaces: [Size], station: Int) -> Int {
  if condition(state, station) is :busy { return 0 }
  if activity(state, spaces, station) is :working { 1 } else { 0 }
}

// Each area gains what the station before it does, and loses what the station after it does.
pub spec fn passes_carts(state: State, next: [Int], spaces: [Size]) -> Bool {
  next.size == state.waiting.size and every area in 0..next.size {
    next[area]
      == state.waiting[area] + carts_done(state, spaces, area) - carts_done(state, spaces, area + 1)
  }
}

// Chances are counted in equally likely ways, so that they're whole numbers. This is how many ways
// a period can end for a station that spends it on this activity.
pub spec fn station_ways(station: Station, doing: Activity) -> Int {
  claim result > 0

  match doing {
    :working => station.stop.denominator.value() * station.speed.denominator.value()
    :broken => station.restart.denominator.value() * station.speed.denominator.value()
    :blocked | :starved => 1
  }
}

// How many of those leave it in this condition. A station that worked may stop, and a broken one
// may restart. If it's then sound, its speed is its chance of being ready. An idle one stays ready.
pub spec fn station_ways_to(next: Condition, station: Station, doing: Activity) -> Int {
  Station { stop, restart, speed, .. } = station
  sound_ways = match doing {
    :working => stop.denominator.value() - stop.numerator.value()
    :broken => restart.numerator.value()
    :blocked | :starved => return if next is :ready { 1 } else { 0 }
  }

  match next {
    :ready => sound_ways * speed.numerator.value()
    :busy => sound_ways * (speed.denominator.value() - speed.numerator.value())
    :broken => station_ways(station, doing) - sound_ways * speed.denominator.value()
  }
}

// How many ways a period that starts in this state can end. The stations are independent, so their
// ways multiply.
pub spec fn ways_from(state: State, stations: [Station], spaces: [Size]) -> Int {
  claim result > 0

  last = stations.last() else return 1
  at = stations.size - 1
  ways_from(state, stations[..at], spaces) * station_ways(last, activity(state, spaces, at))
}

// How many of those leave each station in the condition that it has in `next`.
pub spec fn condition_ways(state: State, next: State, stations: [Station], spaces: [Size]) -> Int {
  last = stations.last() else return 1
  at = stations.size - 1
  condition_ways(state, next, stations[..at], spaces)
    * station_ways_to(condition(next, at), last, activity(state, spaces, at))
}

// The chance that `next` follows `state` is this over `ways_from(state, …)`.
pub spec fn ways_between(state: State, next: State, stations: [Station], spaces: [Size]) -> Int {
  if passes_carts(state, next.waiting, spaces) {
    condition_ways(state, next, stations, spaces)
  } else {
    0
  }
}

// The first state is the empty line with every station ready, and each other can follow an earlier
// one.
pub spec fn are_reached(states: [State], stations: [Station], spaces: [Size]) -> Bool {
  states.size > 0
    and states[0].waiting.all(carts => carts == 0)
    and states[0].conditions.all(first => first is :ready)
    and every at in 1..states.size {
      any earlier in 0..at {
        ways_between(states[earlier], states[at], stations, spaces) > 0
      }
    }
}

// `periods` has the time that the line spends in each of the states. Any other state gets none.
pub spec fn time_in(state: State, states: [State], periods: [Nat]) -> Int {
  range_list(0, min(states.size, periods.size))
    .sum(at => if states[at] == state { periods[at].value() } else { 0 })
}

// How many periods lead into `next`, if those in each state are shared out by its chances.
pub spec fn arrivals(
  next: State,
  states: [State],
  periods: [Nat],
  stations: [Station],
  spaces: [Size],
) -> Int {
  range_list(0, min(states.size, periods.size)).sum(at => {
    periods[at].value() / ways_from(states[at], stations, spaces)
      * ways_between(states[at], next, stations, spaces)
  })
}

// The periods share out with nothing left over, and every state gets back just the time that it
// had.
pub spec fn is_steady(
  states: [State],
  periods: [Nat],
  stations: [Station],
  spaces: [Size],
) -> Bool {
  periods.size == states.size
    and every at, state in states {
      periods[at].value() % ways_from(state, stations, spaces) == 0
    }
    and every next: State {
      arrivals(next, states, periods, stations, spaces) == time_in(next, states, periods)
    }
}

// How many of the periods a station spends on one activity.
pub spec fn time_spent(
  station: Int,
  doing: Activity,
  states: [State],
  periods: [Nat],
  spaces: [Size],
) -> Int {
  range_list(0, min(states.size, periods.size))
    .sum(at => if activity(states[at], spaces, station) == doing { periods[at].value() } else { 0 })
}

// How many carts a station gets through in those periods.
pub spec fn carts_through(station: Int, states: [State], periods: [Nat], spaces: [Size]) -> Int {
  range_list(0, min(states.size, periods.size))
    .sum(at => periods[at].value() * carts_done(states[at], spaces, station))
}

// Over these times, a station restarts as often as it stops, and its carts are its speed times its
// working time.
pub spec fn keeps_pace(station: Station, working: Int, broken: Int, carts: Int) -> Bool {
  Station { stop, restart, speed, .. } = station
  working * stop.numerator.value() * restart.denominator.value()
      == broken * restart.numerator.value() * stop.denominator.value()
    and working * speed.numerator.value() == carts * speed.denominator.value()
}

// A station's output on its own is speed × restart / (restart + stop). In whole numbers, that's
// `carts_alone` in `periods_alone`.
pub spec fn carts_alone(station: Station) -> Int {
  Station { stop, restart, speed, .. } = station
  speed.numerator.value() * (restart.numerator.value() * stop.denominator.value())
}

pub spec fn periods_alone(station: Station) -> Int {
  Station { stop, restart, speed, .. } = station
  speed.denominator.value() * (
    restart.numerator.value() * stop.denominator.value()
      + stop.numerator.value() * restart.denominator.value()
  )
}

// This has the sign of the station's output on its own less `output`.
pub spec fn lead_over(output: Fraction, station: Station) -> Int {
  carts_alone(station) * output.denominator.value()
    - output.numerator.value() * periods_alone(station)
}
