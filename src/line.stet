// What happens on the line in one period.
//
// Stations are numbered in the order that work passes through them, and waiting area `n` lies
// between stations `n` and `n + 1`. Throughout the program, `spaces` is a placement of the room:
// the number of carts that each waiting area can hold.
import big { Nat }
import ./fraction { Fraction }
import ./rules

part proofs/line, proofs/own_chances

pub type Chance = Fraction where it.numerator.compare(it.denominator) <= 0

pub data Station {
  name: Text,
  stop: Chance,     // that it's broken after a period of work
  restart: Chance,  // that it's repaired after a period of being broken
  speed: Chance,    // the carts that it does in an average period, if nothing holds it up
} where not restart.is_zero(), not speed.is_zero()

pub type Activity = working | broken | blocked | starved

// A busy station spends the period working, but takes no cart and hands on none.
pub type Condition = ready | busy | broken

// The line at the start of a period: the carts in each waiting area, and each station's condition.
pub data State { waiting: List<Int>, conditions: List<Condition> }
  where conditions.size == waiting.size + 1

// The line starts with no carts waiting and every station ready.
pub fn State.new(area_count: Size) -> State {
  State {
    waiting: List.filled(area_count, 0),
    conditions: List.filled(area_count + 1, Condition.ready),
  }
}

// No waiting area holds more carts than it has space for, or fewer than none.
pub spec fn fits(waiting: [Int], spaces: [Size]) -> Bool {
  waiting.size == spaces.size
    and every area in 0..spaces.size { 0 <= waiting[area] <= spaces[area] }
}

// There are only empty waiting areas between this station and a broken or busy one upstream.
fn State.lacks_work(self, station: Size) -> Bool {
  claim if @conditions.get(station) == :ready { result == rules.is_starved(self, station) }

  station > 0
    and @waiting[station - 1] == 0
    and (@conditions[station - 1] is not :ready or @lacks_work(station - 1))
}

// There are only full waiting areas between this station and a broken or busy one downstream.
fn State.lacks_room(self, spaces: [Size], station: Size) -> Bool {
  claim if @conditions.get(station) == :ready and not rules.is_starved(self, station) {
    result == rules.is_blocked(self, spaces, station)
  }

  station < spaces.size
    and @waiting[station] == spaces[station]
    and (@conditions[station + 1] is not :ready or @lacks_room(spaces, station + 1))
}

pub fn State.activity(self, spaces: [Size], station: Size) -> Activity {
  claim result == rules.activity(self, spaces, station)

  // With no station broken or busy, none is ever idle.
  claim if not @conditions.has(:broken) and not @conditions.has(:busy) { result == :working }

  match @conditions[station] {
    :broken => :broken
    :busy => :working
    :ready if @lacks_work(station) => :starved
    :ready if @lacks_room(spaces, station) => :blocked
    :ready => :working
  }
}

// The number of carts that a station gets through in this period.
pub fn State.carts_done(self, spaces: [Size], station: Size) -> Int {
  claim result == rules.carts_done(self, spaces, station)

  if @conditions[station] is :ready and @activity(spaces, station) is :working { 1 } else { 0 }
}

fn State.waiting_after(self, spaces: [Size]) -> List<Int> {
  proved require fits(@waiting, spaces)
  claim rules.passes_carts(self, result, spaces)
  claim fits(result, spaces)

  var after = List<Int>()
  for area, carts in @waiting {
    after.push(carts + @carts_done(spaces, area) - @carts_done(spaces, area + 1))
  }

  after
}

// The odds on a station's condition in the next period.
data Odds { ready: Nat, busy: Nat, broken: Nat }

fn Station.odds_after(self, activity: Activity) -> Odds {
  claim every condition: Condition {
    result.on(condition) == rules.station_ways_to(condition, self, activity)
  }

  match activity {
    :working => @odds_at_speed(sound: ways_against(@stop), broken: @stop.numerator)
    :broken => @odds_at_speed(sound: @restart.numerator, broken: ways_against(@restart))
    :blocked | :starved => Odds { ready: Nat.from_u64(1), busy: Nat.zero(), broken: Nat.zero() }
  }
}

// The ways to be sound are shared between ready and busy, as the station's speed says.
fn Station.odds_at_speed(self, sound: Nat, broken: Nat) -> Odds {
  Odds {
    ready: sound.mul(@speed.numerator),
    busy: sound.mul(ways_against(@speed)),
    broken: broken.mul(@speed.denominator),
  }
}

fn ways_against(chance: Chance) -> Nat {
  chance.denominator.checked_sub(chance.numerator) else panic("a chance is at most one")
}

// A way that a period can end. Its chance is its weight over the total of that period's weights.
pub data Outcome { state: State, weight: Nat }

pub spec fn total_weight(outcomes: [Outcome]) -> Int {
  outcomes.sum(outcome => outcome.weight.value())
}

pub spec fn weight_of(next: State, outcomes: [Outcome]) -> Int {
  outcomes.sum(outcome => if outcome.state == next { outcome.weight.value() } else { 0 })
}

// Returns every way that this period can end, apart from those that have no chance.
pub fn State.outcomes(self, stations: [Station], spaces: [Size]) -> List<Outcome> {
  require stations.size == spaces.size + 1
  proved require fits(@waiting, spaces)
  claim every outcome in result { fits(outcome.state.waiting, spaces) }
  claim every outcome in result { rules.passes_carts(self, outcome.state.waiting, spaces) }

  // Every state that could follow gets exactly its chance, and the chances total one.
  claim every next: State {
    weight_of(next, result) == rules.ways_between(self, next, stations, spaces)
  }

  claim total_weight(result) == rules.ways_from(self, stations, spaces)

  after_work = State { waiting: @waiting_after(spaces), conditions: @conditions }
  spec waiting = after_work.waiting
  var outcomes: List<Outcome> = [Outcome { state: after_work, weight: Nat.from_u64(1) }]
  for at, station in stations {
    invariant total_weight(outcomes) == rules.ways_from(self, stations[..at], spaces)
    invariant every next: State {
      weight_like(next, outcomes, at) == rules.condition_ways(self, next, stations[..at], spaces)
    }

    outcomes = split_on_station(outcomes, at, station.odds_after(@activity(spaces, at)))
  }

  prove every next: State {
    weight_of(next, outcomes) == rules.ways_between(self, next, stations, spaces)
  } by {
    all_stations_decide(next, outcomes, waiting)
  }

  outcomes
}

// Splits each outcome by this station's condition afterward.
fn split_on_station(outcomes: [Outcome], station: Size, odds: Odds) -> List<Outcome> {
  claim every after in result {
    any earlier in outcomes { after.state.waiting == earlier.state.waiting }
  }

  claim total_weight(result) == total_weight(outcomes) * odds.total()
  claim every next: State {
    weight_like(next, result, station + 1)
      == weight_like(next, outcomes, station) * odds.on(rules.condition(next, station))
  }

  var split = List<Outcome>()
  for done, outcome in outcomes {
    invariant total_weight(split) == total_weight(outcomes[..done]) * odds.total()
    invariant every next: State {
      weight_like(next, split, station + 1)
        == weight_like(next, outcomes[..done], station) * odds.on(rules.condition(next, station))
    }

    if not odds.ready.is_zero() { split.push(outcome.branch(station, :ready, odds.ready)) }
    if not odds.busy.is_zero() { split.push(outcome.branch(station, :busy, odds.busy)) }
    if not odds.broken.is_zero() { split.push(outcome.branch(station, :broken, odds.broken)) }
  }

  split
}

fn Outcome.branch(self, station: Size, condition: Condition, ways: Nat) -> Outcome {
  claim result.state.waiting == @state.waiting
  claim result.weight.value() == @weight.value() * ways.value()
  claim every next: State {
    result.is_like(next, station + 1)
      == (@is_like(next, station) and rules.condition(next, station) == condition)
  }

  var state = @state
  state.conditions[station] = condition
  Outcome { state, weight: @weight.mul(ways) }
}
