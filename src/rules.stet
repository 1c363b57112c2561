// The line as README.md describes it, for claims to refer to. None of this runs, and it mustn't
// call the code that it judges.
import ./line { Activity, State }

// No cart is waiting for it, and the station before it is broken or starved.
pub spec fn is_starved(state: State, station: Int) -> Bool {
  0 < station <= state.waiting.size
    and not state.is_broken[station]
    and state.waiting[station - 1] == 0
    and (state.is_broken[station - 1] or is_starved(state, station - 1))
}

// The waiting area after it is full, and the station after it is broken or blocked.
pub spec fn is_blocked(state: State, spaces: [Size], station: Int) -> Bool {
  decreases spaces.size - station

  0 <= station < min(spaces.size, state.waiting.size)
    and not state.is_broken[station]
    and not is_starved(state, station)
    and state.waiting[station] == spaces[station]
    and (state.is_broken[station + 1] or is_blocked(state, spaces, station + 1))
}

pub spec fn activity(state: State, spaces: [Size], station: Int) -> Activity {
  if state.is_broken.get(station) == true { return :broken }
  if is_starved(state, station) { return :starved }
  if is_blocked(state, spaces, station) { return :blocked }
  :working
}

pub spec fn carts_done(state: State, spaces: [Size], station: Int) -> Int {
  if activity(state, spaces, station) is :working { 1 } else { 0 }
}

// Each area gains what the station before it does, and loses what the station after it does.
pub spec fn passes_carts(state: State, next: [Int], spaces: [Size]) -> Bool {
  next.size == state.waiting.size and every area in 0..next.size {
    next[area]
      == state.waiting[area] + carts_done(state, spaces, area) - carts_done(state, spaces, area + 1)
  }
}
