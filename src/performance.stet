// How a line performs in the long run, with one placement of its room.
import big { Nat }
import ./chain { Move }
import ./fraction { Fraction }
import ./line { Activity, State, Station }

// The number of periods that one station spends on each activity.
pub data Tally { working: Nat, broken: Nat, blocked: Nat, starved: Nat }

// Each station's tally, over a number of periods that has the long run's proportions exactly.
pub type Performance {
  pub readonly spaces: List<Size>,
  pub readonly periods: Nat,
  pub readonly tallies: List<Tally>,
} where not periods.is_zero(), tallies.size == spaces.size + 1

pub fn Performance.share(self, station: Size, activity: Activity) -> Fraction {
  tally = @tallies[station]
  numerator = match activity {
    :working => tally.working
    :broken => tally.broken
    :blocked => tally.blocked
    :starved => tally.starved
  }

  Fraction { numerator, denominator: @periods }
}

// The mean of all the stations' shares.
pub fn Performance.average_share(self, activity: Activity) -> Fraction {
  times = List.filled_by(@tallies.size, station => @share(station, activity).numerator)
  Fraction { numerator: total(times), denominator: @periods }.times(Fraction(1, u64(times.size)))
}

// The carts that leave the last station in an average period.
pub fn Performance.output(self) -> Fraction { @share(@spaces.size, :working) }

pub fn solve(stations: [Station], spaces: [Size]) -> Performance {
  require stations.size == spaces.size + 1

  (states, moves) = explore(stations, spaces)
  run = chain.long_run(states.size, moves)

  var tallies = List<Tally>()
  for station in 0..stations.size {
    tallies.push(tally_up(states.map(state => state.activity(spaces, station)), run.periods))
  }

  Performance { spaces, periods: total(run.periods), tallies }
}

// Returns every state that the line can reach, and the moves between their positions in that list.
fn explore(stations: [Station], spaces: [Size]) -> (List<State>, List<Move>) {
  claim every state in result.0 { line.fits(state.waiting, spaces) }
  claim every move in result.1 { passes_carts(move, result.0, spaces) }

  var found = Numbering {}, moves = List<Move>()
  var from = found.number(State(spaces.size))
  while from < found.states.size {
    invariant every state in found.states { line.fits(state.waiting, spaces) }
    invariant every move in moves { passes_carts(move, found.states, spaces) }

    spec current = found.states[from]
    for outcome in found.states[from].outcomes(stations, spaces) {
      invariant every state in found.states { line.fits(state.waiting, spaces) }
      invariant every move in moves { passes_carts(move, found.states, spaces) }
      invariant from < found.states.size and found.states[from] == current

      moves.push(Move { from, to: found.number(outcome.state), weight: outcome.weight })
    }

    from += 1
  }

  (found.states, moves)
}

spec fn passes_carts(move: Move, states: [State], spaces: [Size]) -> Bool {
  move.from < states.size
    and move.to < states.size
    and states[move.from].passes_carts_to(states[move.to].waiting, spaces)
}

type Numbering { states: List<State> = [], positions: Map<State, Size> = Map() }
  claim every state, position in @positions {
    position < @states.size and @states[position] == state
  }

// Returns the state's position, after adding it at the end if it's new.
fn Numbering.number(edit self, state: State) -> Size {
  claim result < @states.size and @states[result] == state
  claim @states == old @states or @states == old @states + [state]

  if @positions.get(state) is some(position) { return position }
  @positions[state] = @states.size
  @states.push(state)
  @states.size - 1
}

// Takes a station's activity in each state, and the periods that the line spends in each.
fn tally_up(activities: [Activity], periods: [Nat]) -> Tally {
  var tally = Tally {
    working: Nat.zero(),
    broken: Nat.zero(),
    blocked: Nat.zero(),
    starved: Nat.zero(),
  }

  for state, time in periods {
    match activities[state] {
      :working => tally.working = tally.working.add(time)
      :broken => tally.broken = tally.broken.add(time)
      :blocked => tally.blocked = tally.blocked.add(time)
      :starved => tally.starved = tally.starved.add(time)
    }
  }

  tally
}

fn total(periods: [Nat]) -> Nat {
  var sum = Nat.zero()
  for time in periods { sum = sum.add(time) }
  sum
}
