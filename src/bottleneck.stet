// Finds the station that would do the fewest carts even if nothing held it up.
import ./fraction { Fraction }
import ./line { Station }
import ./rules

// A station, and the carts that it does in an average period on its own.
pub data Bottleneck { station: Size, output: Fraction }

pub fn find(stations: [Station]) -> Bottleneck {
  require stations.size > 0
  claim result.station < stations.size
  claim rules.lead_over(result.output, stations[result.station]) == 0

  // No station does less on its own, and a tie goes upstream.
  claim every station in stations { rules.lead_over(result.output, station) >= 0 }
  claim every earlier in 0..result.station { rules.lead_over(result.output, stations[earlier]) > 0 }

  outputs = stations.map(output_alone)
  station = fraction.find_least(outputs)
  Bottleneck { station, output: outputs[station] }
}

fn output_alone(station: Station) -> Fraction {
  claim result.numerator.value() == rules.carts_alone(station)
  claim result.denominator.value() == rules.periods_alone(station)

  // Over a common denominator, the two chances give the odds on being sound.
  sound = station.restart.numerator.mul(station.stop.denominator)
  broken = station.stop.numerator.mul(station.restart.denominator)
  station.speed.times(Fraction { numerator: sound, denominator: sound.add(broken) })
}
