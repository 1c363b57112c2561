// Tries every placement of the room, and recommends the one with the highest output.
import parallel
import ./fraction
import ./line { Station }
import ./performance { Performance }

pub data Survey {
  whole_room: List<Performance>,     // every placement that uses all of the room
  best_by_total: List<Performance>,  // the best that uses no space, one space, and so on
  recommended: Performance,
}

pub fn survey(stations: [Station], room: Size) -> Survey {
  require stations.size >= 2

  // The recommended placement fits, and its figures are its own.
  claim result.recommended.spaces.sum() <= room
  claim result.recommended == performance.solve(stations, result.recommended.spaces)

  // Nothing that fits has a higher output.
  claim every spaces: List<Size> {
    if spaces.size == stations.size - 1 and spaces.sum() <= room {
      performance.solve(stations, spaces).output().is_at_most(result.recommended.output())
    }
  }

  // Placements that leave room unused fit too, and one of them wins if the rest would add nothing.
  var whole_room = List<Performance>(), best_by_total = List<Performance>()
  for total in 0..room + 1 {
    invariant best_by_total.size == total
    invariant every at, best in best_by_total {
      best.spaces.sum() == at and best == performance.solve(stations, best.spaces)
    }

    invariant every spaces: List<Size> {
      if spaces.size == stations.size - 1 and spaces.sum() < total {
        performance.solve(stations, spaces)
          .output()
          .is_at_most(best_by_total[spaces.sum()].output())
      }
    }

    whole_room = solve_all(stations, total)
    best_by_total.push(best_of(whole_room))
  }

  Survey { whole_room, recommended: best_of(best_by_total), best_by_total }
}

// Whether a survey is likely to take more than about ten seconds. The thresholds were measured.
pub fn is_slow(station_count: Size, room: Size) -> Bool {
  room >= if station_count <= 3 { 22 } else { 10 }
}

fn solve_all(stations: [Station], total: Size) -> List<Performance> {
  require stations.size >= 2
  claim every option in result {
    option.spaces.sum() == total and option == performance.solve(stations, option.spaces)
  }

  claim every spaces: List<Size> {
    if spaces.size == stations.size - 1 and spaces.sum() == total {
      result.has(performance.solve(stations, spaces))
    }
  }

  parallel.map(placements(stations.size - 1, total), spaces => performance.solve(stations, spaces))
}

// Returns the first of those that have the highest output.
fn best_of(options: [Performance]) -> Performance {
  claim options.has(result)
  claim every option in options { option.output().is_at_most(result.output()) }

  options[fraction.find_greatest(options.map(option => option.output()))]
}

// Returns every way to share out exactly `total` spaces, starting with those furthest downstream.
fn placements(area_count: Size, total: Size) -> List<List<Size>> {
  require area_count > 0
  claim every spaces in result { spaces.size == area_count and spaces.sum() == total }
  claim every spaces: List<Size> {
    if spaces.size == area_count and spaces.sum() == total { result.has(spaces) }
  }

  if area_count == 1 { return [[total]] }

  var found = List<List<Size>>()
  for first in 0..total + 1 {
    invariant every spaces: List<Size> {
      if spaces.size == area_count and spaces.sum() == total and spaces[0] < first {
        found.has(spaces)
      }
    }

    rests = placements(area_count - 1, total - first)
    found.append(with_first(first, rests))
  }

  found
}

fn with_first(first: Size, rests: [List<Size>]) -> List<List<Size>> {
  claim every spaces: List<Size> {
    result.has(spaces) == (spaces.size > 0 and spaces[0] == first and rests.has(spaces[1..]))
  }

  rests.map(rest => [first] + rest)
}
