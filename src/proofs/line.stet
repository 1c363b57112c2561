// Why splitting on one station after another gives each outcome its chance.
part of line

// The first `count` stations are in the same condition in this outcome as in `next`.
spec fn Outcome.is_like(self, next: State, count: Int) -> Bool {
  every at in 0..count { rules.condition(@state, at) == rules.condition(next, at) }
}

spec fn weight_like(next: State, outcomes: [Outcome], count: Int) -> Int {
  outcomes.sum(outcome => if outcome.is_like(next, count) { outcome.weight.value() } else { 0 })
}

spec fn Odds.on(self, condition: Condition) -> Int {
  match condition {
    :ready => @ready.value()
    :busy => @busy.value()
    :broken => @broken.value()
  }
}

spec fn Odds.total(self) -> Int { @ready.value() + @busy.value() + @broken.value() }

proof fn all_stations_decide(next: State, outcomes: [Outcome], waiting: [Int]) {
  require every outcome in outcomes { outcome.state.waiting == waiting }
  claim weight_of(next, outcomes)
    == if next.waiting == waiting { weight_like(next, outcomes, waiting.size + 1) } else { 0 }

  if outcomes.last() is some(last) {
    all_stations_decide(next, outcomes[..outcomes.size - 1], waiting)
  }
}
