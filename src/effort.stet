// Estimates whether the planner is in for a long wait.
import ./fraction { Fraction }
import ./line { Chance, Station }

// Whether solving may take more than about ten seconds. The powers and limits were fitted to timed
// runs in which every station could stop, so a line where few can is often quicker.
pub fn may_be_slow(stations: [Station], room: Int, cut: Chance) -> Bool {
  bits = bits_in(cut) + stations.sum(station => bits_in(station.stop) + bits_in(station.restart))
  if stations.size <= 3 {
    // The time grows more steeply once there's much room.
    room >= 22 or bits * (room + 5).pow(4) >= 30_000_000 or bits * (room + 5).pow(5) >= 470_000_000
  } else {
    // With thousands of digits, it grows with their square.
    room >= 10
      or bits * (room + 5).pow(7) >= 7_000_000_000
      or bits.pow(2) * (room + 5).pow(7) >= 100_000_000_000_000
  }
}

// The same for a run with speeds, which has twice the trials. A slow station can be busy too, and
// those extra states make solving take about 2.5 times as long. The square of the bits matters
// sooner as well, so this has a fit of its own.
pub fn may_be_slow_with_speeds(
  stations: [Station],
  room: Int,
  repair_cut: Chance,
  speed_cut: Chance,
) -> Bool {
  slow_count = stations.count(station => station.speed.compare(Fraction(1, 1)) < 0)
  numbers = [repair_cut, speed_cut]
    + stations.flat_map(station => [station.stop, station.restart, station.speed])
  var bits = F64(numbers.sum(bits_in))

  // With three stations, one long number costs far more than the same digits spread over all.
  if stations.size <= 3 {
    bits += F64(numbers.map(bits_in).max() else panic("there are two cuts"))
  }

  (extra_bits, limit) = if stations.size <= 3 { (500.0, 2e14) } else { (5000.0, 6e13) }
  work = 2.5.powi(slow_count) * bits * (bits + extra_bits) * F64(room + 5).powi(7)
  work >= limit or may_be_slow(stations, room, repair_cut)
}

fn bits_in(chance: Chance) -> Int { chance.denominator.bit_length() }
