// Finds the station where quicker repairs would add the most output.
import parallel
import ./fraction { Fraction }
import ./line { Chance, Station }
import ./performance { Performance }

// One station's improved chance of restarting, and the line's output if only that one improves.
pub data Trial { restart: Chance, output: Fraction }

pub data Advice {
  trials: List<Trial>,  // one for each station
  best_station: Size?,  // none if no trial adds any output
}

// A repair lasts 1 / restart periods on average. The improved one lasts `1 - cut` times as long, or
// one period if that's more.
pub spec fn saves(cut: Chance, restart: Chance, improved: Chance) -> Bool {
  // The shortened repair lasts `time / unit` periods.
  time = (cut.denominator.value() - cut.numerator.value()) * restart.denominator.value()
  unit = cut.denominator.value() * restart.numerator.value()
  improved.denominator.value() * unit == max(time, unit) * improved.numerator.value()
}

// The same line, but for one station's chance of restarting.
pub spec fn with_restart(stations: [Station], at: Int, restart: Chance) -> [Station] {
  require 0 <= at < stations.size, not restart.is_zero()

  stations.with_item_at(at, Station { ..stations[at], restart })
}

// `cut` is the share of a station's average repair time that would be saved.
pub fn advise(stations: [Station], current: Performance, cut: Chance) -> Advice {
  require stations.size == current.spaces.size + 1
  claim result.trials.size == stations.size

  // Each trial shortens just one station's repairs by the cut, and keeps the placement.
  claim every at, trial in result.trials { saves(cut, stations[at].restart, trial.restart) }
  claim every at, trial in result.trials {
    trial.output
      == performance.solve(with_restart(stations, at, trial.restart), current.spaces).output()
  }

  // An improvement never makes a repair slower.
  claim every at, trial in result.trials { stations[at].restart.is_at_most(trial.restart) }

  // The advised repair really adds output, and no other adds more.
  claim if result.best_station is some(at) {
    at < result.trials.size
      and not result.trials[at].output.is_at_most(current.output())
      and every trial in result.trials { trial.output.is_at_most(result.trials[at].output) }
  }

  // A tie goes to the station furthest upstream.
  claim if result.best_station is some(at) {
    every earlier in 0..at {
      not result.trials[at].output.is_at_most(result.trials[earlier].output)
    }
  }

  // A repair that would help is never passed over.
  claim if result.best_station is none {
    every trial in result.trials { trial.output.is_at_most(current.output()) }
  }

  trials = parallel.filled_by(stations.size, at => try_repair(stations, current.spaces, at, cut))
  best = fraction.find_greatest(trials.map(trial => trial.output))
  helps = trials[best].output.compare(current.output()) > 0
  prove every trial in trials { helps or trial.output.is_at_most(current.output()) } by {
    fraction.order_is_transitive(trial.output, trials[best].output, current.output())
  }

  Advice { trials, best_station: if helps { best } else { none } }
}

fn try_repair(stations: [Station], spaces: [Size], at: Size, cut: Chance) -> Trial {
  claim saves(cut, stations[at].restart, result.restart)
  claim stations[at].restart.is_at_most(result.restart)
  claim result.output
    == performance.solve(with_restart(stations, at, result.restart), spaces).output()

  restart = quicker(stations[at].restart, cut)
  var improved = copy stations
  improved[at].restart = restart
  Trial { restart, output: performance.solve(improved, spaces).output() }
}

fn quicker(restart: Chance, cut: Chance) -> Chance {
  require not restart.is_zero()
  claim saves(cut, restart, result)
  claim restart.is_at_most(result)

  one = Fraction(1, 1)
  kept = one.minus(cut) else panic("a chance is at most one")
  if restart.compare(kept) >= 0 { return one }

  // Dividing by at most one can't lower the chance, and reducing keeps its value.
  improved = restart.divided_by(kept)
  prove restart.is_at_most(improved)
  improved.reduced()
}
