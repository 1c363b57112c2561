// Why each station, taken alone, has its own chances in a period.
//
// The chance of a whole state is the product of its stations' chances. Adding up over the later
// stations' conditions, and then over the earlier ones', leaves just one station's.
part of line

// The outcomes give every state that could follow this one exactly its chance.
pub spec fn State.leads_to(self, outcomes: [Outcome], stations: [Station], spaces: [Size]) -> Bool {
  stations.size == @conditions.size
    and every outcome in outcomes { rules.passes_carts(self, outcome.state.waiting, spaces) }
    and every next: State {
      weight_of(next, outcomes) == rules.ways_between(self, next, stations, spaces)
    }
}

pub spec fn weight_with(condition: Condition, at: Int, outcomes: [Outcome]) -> Int {
  total_weight(those_with(condition, at, outcomes))
}

spec fn those_with(condition: Condition, at: Int, outcomes: [Outcome]) -> [Outcome] {
  outcomes.filter(outcome => rules.condition(outcome.state, at) == condition)
}

spec fn State.with_condition(self, at: Int, condition: Condition) -> State {
  require 0 <= at < @conditions.size

  State { waiting: @waiting, conditions: @conditions.with_item_at(at, condition) }
}

// How many ways a period can end for the stations from `first` on.
spec fn State.later_ways(self, first: Int, stations: [Station], spaces: [Size]) -> Int {
  decreases stations.size - first

  station = stations.get(first) else return 1
  rules.station_ways(station, rules.activity(self, spaces, first))
    * @later_ways(first + 1, stations, spaces)
}

pub proof fn has_own_chance(
  state: State,
  outcomes: [Outcome],
  stations: [Station],
  spaces: [Size],
  at: Int,
  condition: Condition,
) {
  require state.leads_to(outcomes, stations, spaces), 0 <= at < stations.size

  spec doing = rules.activity(state, spaces, at)
  claim weight_with(condition, at, outcomes) * rules.station_ways(stations[at], doing)
    == total_weight(outcomes) * rules.station_ways_to(condition, stations[at], doing)

  if outcomes.first() is some(first) {
    earlier_stations_cancel(state, first.state, 0, outcomes, stations, spaces, at, condition)

    // With no station fixed yet, every outcome counts.
    prove weight_like(first.state, outcomes, 0) == total_weight(outcomes)
  }
}

// The same holds among the outcomes whose first `count` stations are as in `next`.
proof fn earlier_stations_cancel(
  state: State,
  next: State,
  count: Int,
  outcomes: [Outcome],
  stations: [Station],
  spaces: [Size],
  at: Int,
  condition: Condition,
) {
  require state.leads_to(outcomes, stations, spaces), 0 <= count <= at < stations.size
  require rules.passes_carts(state, next.waiting, spaces)
  decreases at - count

  spec doing = rules.activity(state, spaces, at)
  claim weight_like(next, those_with(condition, at, outcomes), count)
      * rules.station_ways(stations[at], doing)
    == weight_like(next, outcomes, count) * rules.station_ways_to(condition, stations[at], doing)

  if count == at {
    chosen = next.with_condition(at, condition)
    one_condition(next, outcomes, at, condition)
    later_stations_cancel(state, next, at, outcomes, stations, spaces)
    later_stations_cancel(state, chosen, at + 1, outcomes, stations, spaces)
    one_more_factor(state, next, at, condition, stations, spaces)
  } else {
    three_conditions(next, outcomes, count)
    three_conditions(next, those_with(condition, at, outcomes), count)
    earlier_stations_cancel(
      state,
      next.with_condition(count, :ready),
      count + 1,
      outcomes,
      stations,
      spaces,
      at,
      condition,
    )
    earlier_stations_cancel(
      state,
      next.with_condition(count, :busy),
      count + 1,
      outcomes,
      stations,
      spaces,
      at,
      condition,
    )
    earlier_stations_cancel(
      state,
      next.with_condition(count, :broken),
      count + 1,
      outcomes,
      stations,
      spaces,
      at,
      condition,
    )
  }
}

proof fn later_stations_cancel(
  state: State,
  next: State,
  count: Int,
  outcomes: [Outcome],
  stations: [Station],
  spaces: [Size],
) {
  require state.leads_to(outcomes, stations, spaces), 0 <= count <= stations.size
  require rules.passes_carts(state, next.waiting, spaces)
  decreases stations.size - count
  claim weight_like(next, outcomes, count)
    == rules.condition_ways(state, next, stations[..count], spaces)
      * state.later_ways(count, stations, spaces)

  if count == stations.size {
    all_stations_decide(next, outcomes, next.waiting)
  } else {
    three_conditions(next, outcomes, count)
    prove every condition: Condition {
      weight_like(next.with_condition(count, condition), outcomes, count + 1)
        == rules.condition_ways(state, next, stations[..count], spaces)
          * rules.station_ways_to(condition, stations[count], rules.activity(state, spaces, count))
          * state.later_ways(count + 1, stations, spaces)
    } by {
      later_stations_cancel(
        state,
        next.with_condition(count, condition),
        count + 1,
        outcomes,
        stations,
        spaces,
      )
      one_more_factor(state, next, count, condition, stations, spaces)
    }
  }
}

proof fn one_more_factor(
  state: State,
  next: State,
  at: Int,
  condition: Condition,
  stations: [Station],
  spaces: [Size],
) {
  require 0 <= at < stations.size, at < next.conditions.size
  claim rules.condition_ways(state, next.with_condition(at, condition), stations[..at + 1], spaces)
    == rules.condition_ways(state, next, stations[..at], spaces)
      * rules.station_ways_to(condition, stations[at], rules.activity(state, spaces, at))

  same_factors(state, next, next.with_condition(at, condition), stations[..at], spaces)
}

proof fn same_factors(
  state: State,
  next: State,
  other: State,
  stations: [Station],
  spaces: [Size],
) {
  require every at in 0..stations.size { rules.condition(next, at) == rules.condition(other, at) }
  claim rules.condition_ways(state, next, stations, spaces)
    == rules.condition_ways(state, other, stations, spaces)

  if stations.size > 0 {
    same_factors(state, next, other, stations[..stations.size - 1], spaces)
  }
}

proof fn three_conditions(next: State, outcomes: [Outcome], at: Int) {
  require 0 <= at < next.conditions.size
  claim weight_like(next, outcomes, at)
    == weight_like(next.with_condition(at, :ready), outcomes, at + 1)
      + weight_like(next.with_condition(at, :busy), outcomes, at + 1)
      + weight_like(next.with_condition(at, :broken), outcomes, at + 1)

  if outcomes.size > 0 { three_conditions(next, outcomes[..outcomes.size - 1], at) }
}

proof fn one_condition(next: State, outcomes: [Outcome], at: Int, condition: Condition) {
  require 0 <= at < next.conditions.size
  claim weight_like(next, those_with(condition, at, outcomes), at)
    == weight_like(next.with_condition(at, condition), outcomes, at + 1)

  if outcomes.size > 0 {
    one_condition(next, outcomes[..outcomes.size - 1], at, condition)
  }
}
