// Estimates whether the planner is in for a long wait.
//
// A run's work is estimated from the bits in its numbers' denominators, and from its room:
//
//     (bits ^ bits_power + bits_weight × bits) × (room + room_offset) ^ room_power
//
// No one set of powers suits every run, so there are several fits, and a run gets the warning if
// its work reaches the limit of any that applies. They were fitted to the timed runs in
// effort.tests, in which every station could stop, so a line where few can is often quicker.
//
// To fit them again, time those runs with `stet build`'s program on four cores, and sort them into
// the slow list and the quick one. If a run takes 2 ^ n times as long with twice the digits, or
// with twice the room plus its offset, then n is that power. Set each limit just under the work of
// the smallest run that took over ten seconds, and the tests say whether any is on the wrong side.
import ./fraction { Fraction }
import ./line { Chance, Station }

const room_offset = 5          // Even a line with no room has states to solve.
const slow_station_cost = 2.5  // A slow station can be busy too, which adds states.

// What a fit counts besides the stops, the restarts and the repair cut. A run with --speeds has
// twice the trials, so it has a fit of its own, and the others apply to it too.
type Extras =
  | nothing
  | speeds              // the bits in the speeds and their cut, and the cost of each slow station
  | speeds_and_longest  // those, and the longest number's bits for a second time

data Fit {
  station_count: Size,
  extras: Extras = :nothing,
  bits_power: Size,
  bits_weight: F64 = 0.0,
  room_power: Size,
  limit: F64,
}

const fits: List<Fit> = [
  // With this much room, the digits don't matter.
  Fit { station_count: 3, bits_power: 0, room_power: 1, limit: F64(22 + room_offset) },
  Fit { station_count: 4, bits_power: 0, room_power: 1, limit: F64(10 + room_offset) },

  // With three stations, the time grows more steeply once there's much room.
  Fit { station_count: 3, bits_power: 1, room_power: 4, limit: 3e7 },
  Fit { station_count: 3, bits_power: 1, room_power: 5, limit: 4.7e8 },

  // With four stations and thousands of digits, it grows with their square.
  Fit { station_count: 4, bits_power: 1, room_power: 7, limit: 7e9 },
  Fit { station_count: 4, bits_power: 2, room_power: 7, limit: 1e14 },

  // With speeds, that square matters sooner, from about `bits_weight` bits on. With three stations,
  // one long number also costs far more than the same digits spread over all.
  Fit {
    station_count: 3,
    extras: :speeds_and_longest,
    bits_power: 2,
    bits_weight: 500.0,
    room_power: 7,
    limit: 2e14,
  },
  Fit {
    station_count: 4,
    extras: :speeds,
    bits_power: 2,
    bits_weight: 5000.0,
    room_power: 7,
    limit: 6e13,
  },
]

// Whether solving may take more than about ten seconds. `speed_cut` is none without --speeds.
pub fn may_be_slow(stations: [Station], room: Int, repair_cut: Chance, speed_cut: Chance?) -> Bool {
  require 3 <= stations.size <= 4

  fits.any(
    fit => fit.work(stations, room, repair_cut, speed_cut) is some(work) and work >= fit.limit
  )
}

// Returns none if the fit is for another kind of run.
fn Fit.work(self, stations: [Station], room: Int, repair_cut: Chance, speed_cut: Chance?) -> F64? {
  if stations.size != @station_count { return none }

  var numbers = [repair_cut] + stations.flat_map(station => [station.stop, station.restart])
  var slow_count = 0
  if @extras is not :nothing {
    numbers += [try speed_cut] + stations.map(station => station.speed)
    slow_count = stations.count(station => station.speed.compare(Fraction(1, 1)) < 0)
  }

  lengths = numbers.map(number => number.denominator.bit_length())
  longest = lengths.max() else panic("there's a repair cut")
  bits = F64(lengths.sum() + if @extras is :speeds_and_longest { longest } else { 0 })
  slow_station_cost.powi(slow_count) * (bits.powi(@bits_power) + @bits_weight * bits)
    * F64(room + room_offset).powi(@room_power)
}
