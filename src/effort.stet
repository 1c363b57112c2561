// Estimates whether the planner is in for a long wait.
import ./line { Chance, Station }

// Whether solving may take more than about ten seconds. The powers and limits were fitted to timed
// runs in which every station could stop, so a line where few can is often quicker.
pub fn may_be_slow(stations: [Station], room: Size, cut: Chance) -> Bool {
  bits = bits_in(cut) + stations.sum(station => bits_in(station.stop) + bits_in(station.restart))
  if stations.size <= 3 {
    room >= 22 or bits * (room + 5).pow(4) >= 30_000_000
  } else {
    room >= 10 or bits * (room + 5).pow(7) >= 7_000_000_000
  }
}

fn bits_in(chance: Chance) -> Int { chance.denominator.bit_length() }
