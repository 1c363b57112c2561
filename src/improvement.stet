// Finds the station where quicker repairs, or quicker work, would add the most output.
import parallel
import ./fraction { Fraction }
import ./line { Chance, Station }
import ./performance { Performance }

// What an improvement shortens: a station's repairs, or its work on each cart. Either has a rate,
// which is the station's restart chance or its speed, and lasts 1 / rate periods on average.
pub type Kind = repair | speed

// One station's rate before and after it's improved, and the line's output if only that one is.
pub data Trial { rate: Chance, improved: Chance, output: Fraction } where not improved.is_zero()

pub data Advice {
  kind: Kind,
  cut: Chance,
  trials: List<Trial>,  // one for each station
  best_station: Size?,  // none if no trial adds any output
}

pub spec fn rate_of(kind: Kind, station: Station) -> Chance {
  if kind is :repair { station.restart } else { station.speed }
}

// At the improved rate, the job lasts `1 - cut` times as long, or one period if that's more.
pub spec fn saves(cut: Chance, rate: Chance, improved: Chance) -> Bool {
  // The shortened job lasts `time / unit` periods.
  time = (cut.denominator.value() - cut.numerator.value()) * rate.denominator.value()
  unit = cut.denominator.value() * rate.numerator.value()
  improved.denominator.value() * unit == max(time, unit) * improved.numerator.value()
}

// The same line, but for one of a station's rates.
pub spec fn with_rate(kind: Kind, stations: [Station], at: Int, rate: Chance) -> [Station] {
  require 0 <= at < stations.size, not rate.is_zero()

  stations.with_item_at(at, match kind {
    :repair => Station { ..stations[at], restart: rate }
    :speed => Station { ..stations[at], speed: rate }
  })
}

// `cut` is the share of a station's average time for a repair, or for a cart, that would be saved.
pub fn advise(kind: Kind, stations: [Station], current: Performance, cut: Chance) -> Advice {
  require stations.size == current.spaces.size + 1
  claim result.kind == kind and result.cut == cut
  claim result.trials.size == stations.size

  // Each trial shortens just one station's time by the cut, and keeps the placement.
  claim every at, trial in result.trials { trial.rate == rate_of(kind, stations[at]) }
  claim every trial in result.trials { saves(cut, trial.rate, trial.improved) }
  claim every at, trial in result.trials {
    trial.output
      == performance.solve(with_rate(kind, stations, at, trial.improved), current.spaces).output()
  }

  // An improvement never makes anything slower.
  claim every trial in result.trials { trial.rate.is_at_most(trial.improved) }

  // The advised improvement really adds output, and no other adds more.
  claim if result.best_station is some(at) {
    at < result.trials.size
      and not result.trials[at].output.is_at_most(current.output())
      and every trial in result.trials { trial.output.is_at_most(result.trials[at].output) }
  }

  // A tie goes to the station furthest upstream.
  claim if result.best_station is some(at) {
    every earlier in 0..at {
      not result.trials[at].output.is_at_most(result.trials[earlier].output)
    }
  }

  // An improvement that would help is never passed over.
  claim if result.best_station is none {
    every trial in result.trials { trial.output.is_at_most(current.output()) }
  }

  trials =
    parallel.filled_by(stations.size, at => try_improving(kind, stations, current.spaces, at, cut))
  best = fraction.find_greatest(trials.map(trial => trial.output))
  helps = trials[best].output.compare(current.output()) > 0
  prove every trial in trials { helps or trial.output.is_at_most(current.output()) } by {
    fraction.order_is_transitive(trial.output, trials[best].output, current.output())
  }

  Advice { kind, cut, trials, best_station: if helps { best } else { none } }
}

fn try_improving(kind: Kind, stations: [Station], spaces: [Size], at: Size, cut: Chance) -> Trial {
  claim result.rate == rate_of(kind, stations[at])
  claim saves(cut, result.rate, result.improved)
  claim result.rate.is_at_most(result.improved)
  claim result.output
    == performance.solve(with_rate(kind, stations, at, result.improved), spaces).output()

  rate = match kind {
    :repair => stations[at].restart
    :speed => stations[at].speed
  }

  improved = quicker(rate, cut)
  var changed = copy stations
  match kind {
    :repair => changed[at].restart = improved
    :speed => changed[at].speed = improved
  }

  Trial { rate, improved, output: performance.solve(changed, spaces).output() }
}

fn quicker(rate: Chance, cut: Chance) -> Chance {
  require not rate.is_zero()
  claim saves(cut, rate, result)
  claim rate.is_at_most(result)

  one = Fraction(1, 1)
  kept = one.minus(cut) else panic("a chance is at most one")
  if rate.compare(kept) >= 0 { return one }

  // Dividing by at most one can't lower the rate, and reducing keeps its value.
  improved = rate.divided_by(kept)
  prove rate.is_at_most(improved)
  improved.reduced()
}
