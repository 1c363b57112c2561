// How a line performs in the long run, with one placement of its room.
import big { Nat }
import ./chain { Move }
import ./fraction { Fraction }
import ./line { Activity, Condition, Outcome, State, Station }
import ./rules

part proofs/performance, proofs/pace

// The number of periods that one station spends on each activity, and the carts that it gets
// through in them.
pub data Tally { working: Nat, broken: Nat, blocked: Nat, starved: Nat, carts: Nat }

pub spec fn Tally.total(self) -> Int {
  @working.value() + @broken.value() + @blocked.value() + @starved.value()
}

pub spec fn Tally.of(self, activity: Activity) -> Int {
  match activity {
    :working => @working.value()
    :broken => @broken.value()
    :blocked => @blocked.value()
    :starved => @starved.value()
  }
}

// Each station's tally, over a number of periods that has the long run's proportions exactly.
pub type Performance {
  pub readonly spaces: List<Size>,
  pub readonly periods: Nat,
  pub readonly tallies: List<Tally>,
} where not periods.is_zero(), tallies.size == spaces.size + 1
  // Each station's four shares total one.
  claim every tally in @tallies { tally.total() == @periods.value() }
  // The same number of carts passes through each station as through the next.
  claim every area in 0..@spaces.size {
    @tallies[area].carts.value() == @tallies[area + 1].carts.value()
  }

pub fn Performance.share(self, station: Size, activity: Activity) -> Fraction {
  claim result.numerator.value() == @tallies[station].of(activity)
    and result.denominator == @periods

  tally = @tallies[station]
  numerator = match activity {
    :working => tally.working
    :broken => tally.broken
    :blocked => tally.blocked
    :starved => tally.starved
  }

  Fraction { numerator, denominator: @periods }
}

// The mean of all the stations' shares.
pub fn Performance.average_share(self, activity: Activity) -> Fraction {
  claim result.numerator.value() == @tallies.sum(tally => tally.of(activity))
  claim result.denominator.value() == @periods.value() * @tallies.size

  times = List.filled_by(@tallies.size, station => @share(station, activity).numerator)
  Fraction { numerator: total(times), denominator: @periods }.times(Fraction(1, u64(times.size)))
}

// The carts that leave the last station in an average period.
pub fn Performance.output(self) -> Fraction {
  claim result == @carts_a_period()

  Fraction { numerator: @tallies[@spaces.size].carts, denominator: @periods }
}

pub spec fn Performance.carts_a_period(self) -> Fraction {
  Fraction { numerator: @tallies[@spaces.size].carts, denominator: @periods }
}

// The two rules again, in terms of the fractions that the report is given.
pub proof fn shares_keep_the_rules(solved: Performance, station: Size) {
  require station < solved.tallies.size
  claim Fraction { numerator: solved.tallies[station].carts, denominator: solved.periods }
    == solved.output()
  claim every activity: Activity {
    solved.share(station, activity).denominator == solved.periods
  }

  claim solved.share(station, :working).numerator.value()
      + solved.share(station, :broken).numerator.value()
      + solved.share(station, :blocked).numerator.value()
      + solved.share(station, :starved).numerator.value()
    == solved.periods.value()

  same_carts_downstream(solved, station, solved.spaces.size)
  solved.tallies[station].carts.equals_by_value(solved.tallies[solved.spaces.size].carts)
}

// Every station's speed times its working share is exactly the line's output.
pub proof fn speeds_give_the_output(stations: [Station], spaces: [Size], at: Size) {
  require stations.size == spaces.size + 1, at < stations.size

  claim if solve(stations, spaces) returns solved {
    solved.share(at, :working).numerator.value() * stations[at].speed.numerator.value()
        == solved.output().numerator.value() * stations[at].speed.denominator.value()
      and solved.share(at, :working).denominator == solved.output().denominator
  }

  if solve(stations, spaces) returns solved { same_carts_downstream(solved, at, spaces.size) }
}

pub fn solve(stations: [Station], spaces: [Size]) -> Performance {
  require stations.size == spaces.size + 1
  claim result.spaces == spaces

  // The figures are those of a steady spread of time over the states that the line can reach.
  claim any states: List<State> {
    any periods: List<Nat> {
      rules.are_reached(states, stations, spaces)
        and every state in states { line.fits(state.waiting, spaces) }
        and rules.is_steady(states, periods, stations, spaces)
        and result.counts(states, periods)
    }
  }

  claim every at, tally in result.tallies {
    rules.keeps_pace(stations[at], tally.working.value(), tally.broken.value(), tally.carts.value())
  }

  (states, moves) = explore(stations, spaces)
  run = chain.long_run(states.size, moves)
  proof balanced_is_steady(states, moves, run, stations, spaces)

  var tallies = List<Tally>()
  for station in 0..stations.size {
    invariant tallies.size == station
    invariant every at in 0..station {
      every doing: Activity {
        tallies[at].of(doing) == rules.time_spent(at, doing, states, run.periods, spaces)
      }
    }

    invariant every at in 0..station {
      tallies[at].carts.value() == rules.carts_through(at, states, run.periods, spaces)
    }

    tallies.push(tally_up(station, states, spaces, run.periods))
  }

  prove every area in 0..spaces.size {
    rules.carts_through(area, states, run.periods, spaces)
      == rules.carts_through(area + 1, states, run.periods, spaces)
  } by {
    flow_is_equal(area, states, spaces, moves, run)
  }

  prove every at, tally in tallies {
    rules.keeps_pace(stations[at], tally.working.value(), tally.broken.value(), tally.carts.value())
  } by {
    station_keeps_pace(at, states, moves, run, stations, spaces)
  }

  Performance { spaces, periods: total(run.periods), tallies }
}

// Every one of these periods is counted, under the heading for what each station does in it, and
// so is every cart.
pub spec fn Performance.counts(self, states: [State], periods: [Nat]) -> Bool {
  @periods.value() == periods.sum(time => time.value()) and every station, tally in @tallies {
    tally.carts.value() == rules.carts_through(station, states, periods, @spaces)
      and every doing: Activity {
        tally.of(doing) == rules.time_spent(station, doing, states, periods, @spaces)
      }
  }
}

// Returns every state that the line can reach, and the moves between their positions in that list.
fn explore(stations: [Station], spaces: [Size]) -> (List<State>, List<Move>) {
  claim every state in result.0 { line.fits(state.waiting, spaces) }
  claim every move in result.1 { passes_carts(move, result.0, spaces) }
  claim rules.are_reached(result.0, stations, spaces)
  claim every from in 0..result.0.size { has_its_moves(from, result.1, result.0, stations, spaces) }

  var found = Numbering {}, moves = List<Move>()
  var from = found.number(State(spaces.size))
  while from < found.states.size {
    invariant every state in found.states { line.fits(state.waiting, spaces) }

    // The states from `from` on have no moves yet.
    invariant every move in moves { move.from < from }

    // Those before it have all of theirs.
    invariant every earlier in 0..from {
      has_its_moves(earlier, moves, found.states, stations, spaces)
    }

    outcomes = found.states[from].outcomes(stations, spaces)
    spec known = found.states
    leaving = found.moves_to(outcomes, from)
    proof moves_are_added(from, moves, leaving, outcomes, known, found.states, stations, spaces)
    proof new_states_are_reached(from, outcomes, known, found.states, stations, spaces)
    moves.append(leaving)
    from += 1
  }

  (found.states, moves)
}

spec fn passes_carts(move: Move, states: [State], spaces: [Size]) -> Bool {
  move.from < states.size
    and move.to < states.size
    and rules.passes_carts(states[move.from], states[move.to].waiting, spaces)
}

spec fn weight_between(from: Int, next: State, moves: [Move], states: [State]) -> Int {
  moves.sum(move => if move.from == from and states.get(move.to) == next {
    move.weight.value()
  } else {
    0
  })
}

// The moves from this state give whatever could follow it exactly its chance.
spec fn has_its_moves(
  from: Int,
  moves: [Move],
  states: [State],
  stations: [Station],
  spaces: [Size],
) -> Bool {
  0 <= from < states.size
    and chain.weight_from(from, moves) == rules.ways_from(states[from], stations, spaces)
    and every next: State {
      weight_between(from, next, moves, states)
        == rules.ways_between(states[from], next, stations, spaces)
    }
}

type Numbering { states: List<State> = [], positions: Map<State, Size> = Map() }
  claim every state, position in @positions {
    position < @states.size and @states[position] == state
  }

// Returns the state's position, after adding it at the end if it's new.
fn Numbering.number(edit self, state: State) -> Size {
  claim result < @states.size and @states[result] == state
  claim @states == old @states or @states == old @states + [state]

  if @positions.get(state) is some(position) { return position }
  @positions[state] = @states.size
  @states.push(state)
  @states.size - 1
}

// Returns a move to each outcome, after numbering those that are new.
fn Numbering.moves_to(edit self, outcomes: [Outcome], from: Size) -> List<Move> {
  claim lead_to(outcomes, result, from, @states)
  claim only_adds(outcomes, old @states, @states)

  var moves = List<Move>()
  for outcome in outcomes {
    moves.push(Move { from, to: @number(outcome.state), weight: outcome.weight })
  }

  moves
}

// `periods` has the time that the line spends in each of the states.
fn tally_up(station: Size, states: [State], spaces: [Size], periods: [Nat]) -> Tally {
  require states.size == periods.size
  claim result.total() == periods.sum(time => time.value())
  claim result.carts.value() == rules.carts_through(station, states, periods, spaces)
  claim every doing: Activity {
    result.of(doing) == rules.time_spent(station, doing, states, periods, spaces)
  }

  var tally = Tally {
    working: Nat.zero(),
    broken: Nat.zero(),
    blocked: Nat.zero(),
    starved: Nat.zero(),
    carts: Nat.zero(),
  }

  for state, time in periods {
    invariant tally.carts.value() == rules.carts_through(station, states, periods[..state], spaces)
    invariant every doing: Activity {
      tally.of(doing) == rules.time_spent(station, doing, states, periods[..state], spaces)
    }

    match states[state].activity(spaces, station) {
      :working => tally.working = tally.working.add(time)
      :broken => tally.broken = tally.broken.add(time)
      :blocked => tally.blocked = tally.blocked.add(time)
      :starved => tally.starved = tally.starved.add(time)
    }

    if states[state].carts_done(spaces, station) == 1 { tally.carts = tally.carts.add(time) }
  }

  tally
}

fn total(periods: [Nat]) -> Nat {
  claim result.value() == periods.sum(time => time.value())

  var sum = Nat.zero()
  for time in periods { sum = sum.add(time) }
  sum
}
