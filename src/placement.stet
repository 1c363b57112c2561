// Tries every placement of the room, and recommends the one with the highest output.
import parallel
import ./fraction
import ./line { Station }
import ./performance { Performance }

pub data Survey {
  whole_room: List<Performance>,     // every placement that uses all of the room
  best_by_total: List<Performance>,  // the best that uses no space, one space, and so on
  recommended: Performance,
}

pub fn survey(stations: [Station], room: Size) -> Survey {
  require stations.size >= 2

  // Placements that leave room unused fit too, and one of them wins if the rest would add nothing.
  var whole_room = List<Performance>(), best_by_total = List<Performance>()
  for total in 0..room + 1 {
    whole_room = solve_all(stations, total)
    best_by_total.push(best_of(whole_room))
  }

  Survey { whole_room, recommended: best_of(best_by_total), best_by_total }
}

// Whether a survey is likely to take more than about ten seconds. The thresholds were measured.
pub fn is_slow(station_count: Size, room: Size) -> Bool {
  room >= if station_count <= 3 { 22 } else { 10 }
}

fn solve_all(stations: [Station], total: Size) -> List<Performance> {
  parallel.map(placements(stations.size - 1, total), spaces => performance.solve(stations, spaces))
}

// Returns the first of those that have the highest output.
fn best_of(options: [Performance]) -> Performance {
  options[fraction.find_greatest(options.map(option => option.output()))]
}

// Returns every way to share out exactly `total` spaces, starting with those furthest downstream.
fn placements(area_count: Size, total: Size) -> List<List<Size>> {
  require area_count > 0

  if area_count == 1 { return [[total]] }

  var found = List<List<Size>>()
  for first in 0..total + 1 {
    for rest in placements(area_count - 1, total - first) { found.push([Size(first)] + rest) }
  }

  found
}
