// Finds the station that would do the fewest carts even if nothing held it up.
import ./fraction { Fraction }
import ./line { Station }
import ./performance
import ./rules

// A station, and the carts that it does in an average period on its own.
pub data Bottleneck { station: Size, output: Fraction }

pub fn find(stations: [Station]) -> Bottleneck {
  require stations.size > 0
  claim result.station < stations.size
  claim result.output.numerator.value() == rules.carts_alone(stations[result.station])
  claim result.output.denominator.value() == rules.periods_alone(stations[result.station])

  // No station does less on its own, and a tie goes upstream.
  claim every station in stations { rules.lead_over(result.output, station) >= 0 }
  claim every earlier in 0..result.station { rules.lead_over(result.output, stations[earlier]) > 0 }

  outputs = stations.map(output_alone)
  station = fraction.find_least(outputs)
  Bottleneck { station, output: outputs[station] }
}

fn output_alone(station: Station) -> Fraction {
  claim result.numerator.value() == rules.carts_alone(station)
  claim result.denominator.value() == rules.periods_alone(station)

  // Over a common denominator, the two chances give the odds on being sound.
  sound = station.restart.numerator.mul(station.stop.denominator)
  broken = station.stop.numerator.mul(station.restart.denominator)
  station.speed.times(Fraction { numerator: sound, denominator: sound.add(broken) })
}

// Whatever the placement, the line's output never exceeds the bottleneck's on its own.
pub proof fn limits_the_output(stations: [Station], spaces: [Size]) {
  require stations.size == spaces.size + 1
  claim if performance.solve(stations, spaces) returns solved and find(stations) returns found {
    solved.carts_a_period().is_at_most(found.output)
  }

  if performance.solve(stations, spaces) returns solved and find(stations) returns found {
    tally = solved.tallies[found.station]
    performance.shares_keep_the_rules(solved, found.station)
    does_no_more_than_alone(
      stations[found.station],
      tally.working.value(),
      tally.broken.value(),
      solved.carts_a_period(),
    )
  }
}

// A station's time working and broken can at most fill the whole time, as it does on its own.
proof fn does_no_more_than_alone(station: Station, working: Int, broken: Int, output: Fraction) {
  require rules.keeps_pace(station, working, broken, output.numerator.value())
  require working + broken <= output.denominator.value()
  claim rules.lead_over(output, station) >= 0

  prove output.numerator.value() * rules.periods_alone(station)
    == rules.carts_alone(station) * (working + broken)
}
