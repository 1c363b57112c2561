// Finds the station that would do the fewest carts even if nothing held it up.
import ./fraction { Fraction }
import ./line { Station }
import ./rules

// A station, and the carts that it does in an average period on its own.
pub data Bottleneck { station: Size, output: Fraction }

pub fn find(stations: [Station]) -> Bottleneck {
  require stations.size > 0
  claim result.station < stations.size
  claim rules.lead_over(result.output, stations[result.station]) == 0

  // No station does less on its own, and a tie goes upstream.
  claim every station in stations { rules.lead_over(result.output, station) >= 0 }
  claim every earlier in 0..result.station { rules.lead_over(result.output, stations[earlier]) > 0 }

  times = stations.map(periods_a_cart)
  station = fraction.find_greatest(times)
  Bottleneck { station, output: Fraction(1, 1).divided_by(times[station]) }
}

// How long a station on its own takes for a cart, on average and with its repairs.
fn periods_a_cart(station: Station) -> Fraction {
  station.restart.plus(station.stop).divided_by(station.speed.times(station.restart))
}
