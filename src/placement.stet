// Tries every placement of the room, and recommends the one with the highest output.
import parallel
import ./fraction { Fraction }
import ./line { Station }
import ./performance { Performance }

part proofs/placement

pub data Survey {
  whole_room: List<Performance>,     // every placement that uses all of the room
  best_by_total: List<Performance>,  // the best that uses no space, one space, and so on
  recommended: Performance,
  today: Performance?,  // the placement that's on the floor now, if it was given
}

pub fn Survey.keeps_today(self) -> Bool {
  @today is some(current) and current.spaces == @recommended.spaces
}

pub fn fits_room(spaces: [Size], room: Size) -> Bool { spaces.sum() <= room }

// Reads a placement that's written as the report writes it, such as 2+3+1.
pub fn parse(text: Str) -> List<Size>? {
  var spaces = List<Size>()
  for digits in text.split('+') { spaces.push(try Size.of(try digits.parse_digits(10))) }
  spaces
}

// Of two placements with the same output, the one with fewer spaces wins. After that it's the one
// with fewer in the first area where they differ, which leaves them further downstream.
pub spec fn wins_tie(spaces: [Size], other: [Size]) -> Bool {
  spaces.sum() < other.sum() or (spaces.sum() == other.sum() and spaces <= other)
}

pub spec fn outranks(chosen: Performance, other: Performance) -> Bool {
  other.carts_a_period().is_at_most(chosen.carts_a_period())
    and if chosen.carts_a_period().is_at_most(other.carts_a_period()) {
      wins_tie(chosen.spaces, other.spaces)
    }
}

// Each placement is further downstream than those after it, so none is there twice.
pub spec fn is_listed_in_order(options: [Performance]) -> Bool {
  every later in 0..options.size {
    every earlier in 0..later { options[earlier].spaces < options[later].spaces }
  }
}

// `today` may have more spaces than the room. It's then solved, but never recommended.
pub fn survey(stations: [Station], room: Size, today: List<Size>? = none) -> Survey {
  require stations.size >= 2
  require if today is some(spaces) { spaces.size == stations.size - 1 }

  // The recommended placement fits, and its figures are its own.
  claim result.recommended.spaces.sum() <= room
  claim result.recommended == performance.solve(stations, result.recommended.spaces)

  // Nothing that fits has a higher output.
  claim every spaces: List<Size> {
    if spaces.size == stations.size - 1 and spaces.sum() <= room {
      performance.solve(stations, spaces).output().is_at_most(result.recommended.output())
    }
  }

  // Unless it's today's placement, it also wins every tie.
  claim every spaces: List<Size> {
    if spaces.size == stations.size - 1 and spaces.sum() <= room {
      today == result.recommended.spaces
        or outranks(result.recommended, performance.solve(stations, spaces))
    }
  }

  // Today's figures are its own, and it's called kept just when it's the one that's recommended.
  claim (result.today is none) == (today is none)
  claim if today is some(spaces) { result.today == performance.solve(stations, spaces) }
  claim result.keeps_today() == (today == result.recommended.spaces)

  // Racks that fit the room are never moved for nothing.
  claim if result.today is some(current) and current.spaces.sum() <= room {
    result.recommended == current or not result.recommended.output().is_at_most(current.output())
  }

  // Each placement of the whole room is listed once, with its own figures, and nothing else is.
  claim is_listed_in_order(result.whole_room)
  claim every option in result.whole_room {
    option.spaces.sum() == room and option == performance.solve(stations, option.spaces)
  }

  claim every spaces: List<Size> {
    if spaces.size == stations.size - 1 and spaces.sum() == room {
      result.whole_room.has(performance.solve(stations, spaces))
    }
  }

  // Each number of spaces, from none to the room, has its best placement and that one's figures.
  claim result.best_by_total.size == room + 1
  claim every total, best in result.best_by_total {
    best.spaces.sum() == total and best == performance.solve(stations, best.spaces)
  }

  claim every spaces: List<Size> {
    if spaces.size == stations.size - 1 and spaces.sum() <= room {
      outranks(result.best_by_total[spaces.sum()], performance.solve(stations, spaces))
    }
  }

  // Placements that leave room unused fit too, and one of them wins if the rest would add nothing.
  var whole_room = List<Performance>(), best_by_total = List<Performance>()
  for total in 0..room + 1 {
    invariant best_by_total.size == total
    invariant every best in best_by_total { best.spaces.size == stations.size - 1 }

    // These are the latest total's placements, so in the end they're those of the whole room.
    invariant every option in whole_room {
      option.spaces.sum() == total - 1 and option == performance.solve(stations, option.spaces)
    }

    invariant every at, best in best_by_total {
      best.spaces.sum() == at and best == performance.solve(stations, best.spaces)
    }

    invariant every spaces: List<Size> {
      if spaces.size == stations.size - 1 and spaces.sum() < total {
        performance.solve(stations, spaces) returns _
          and outranks(best_by_total[spaces.sum()], performance.solve(stations, spaces))
      }
    }

    whole_room = solve_all(stations, total)
    best_by_total.push(best_of(whole_room))
  }

  winner = best_of(best_by_total)
  prove every spaces: List<Size> {
    if spaces.size == stations.size - 1 and spaces.sum() <= room {
      performance.solve(stations, spaces) returns _
        and outranks(winner, performance.solve(stations, spaces))
    }
  } by {
    // It outranks the best of each total, which outranks the rest of that total.
    if performance.solve(stations, spaces) returns other {
      rank_is_transitive(winner, best_by_total[spaces.sum()], other)
    }
  }

  var found = Survey { whole_room, best_by_total, recommended: winner, today: none }
  if today is some(spaces) {
    current = performance.solve(stations, spaces)
    if fits_room(spaces, room) and current.output().compare(winner.output()) >= 0 {
      // It's as good as the winner, so it's as good as everything that the winner beats.
      prove every other: Fraction {
        if other.is_at_most(winner.output()) { other.is_at_most(current.output()) }
      } by {
        fraction.order_is_transitive(other, winner.output(), current.output())
      }

      found.recommended = current
    }

    found.today = current
  }

  found
}

fn solve_all(stations: [Station], total: Size) -> List<Performance> {
  require stations.size >= 2
  claim is_listed_in_order(result)
  claim every option in result { option.spaces.size == stations.size - 1 }
  claim every option in result {
    option.spaces.sum() == total and option == performance.solve(stations, option.spaces)
  }

  claim every spaces: List<Size> {
    if spaces.size == stations.size - 1 and spaces.sum() == total {
      performance.solve(stations, spaces) returns _
        and result.has(performance.solve(stations, spaces))
    }
  }

  parallel.map(placements(stations.size - 1, total), spaces => performance.solve(stations, spaces))
}

// Returns the first of those that have the highest output.
fn best_of(options: [Performance]) -> Performance {
  proved require every later in 0..options.size {
    every earlier in 0..later { wins_tie(options[earlier].spaces, options[later].spaces) }
  }

  claim options.has(result)
  claim every option in options { outranks(result, option) }

  options[fraction.find_greatest(options.map(option => option.output()))]
}

// Returns every way to share out exactly `total` spaces, starting with those furthest downstream.
fn placements(area_count: Size, total: Size) -> List<List<Size>> {
  require area_count > 0
  claim is_in_order(result)
  claim every spaces in result { spaces.size == area_count and spaces.sum() == total }
  claim every spaces: List<Size> {
    if spaces.size == area_count and spaces.sum() == total { result.has(spaces) }
  }

  if area_count == 1 { return [[total]] }

  var found = List<List<Size>>()
  for first in 0..total + 1 {
    invariant every spaces in found { spaces.size > 0 and spaces[0] < first }
    invariant every spaces: List<Size> {
      if spaces.size == area_count and spaces.sum() == total and spaces[0] < first {
        found.has(spaces)
      }
    }

    rests = placements(area_count - 1, total - first)
    found.append(with_first(first, rests))
  }

  found
}

fn with_first(first: Size, rests: [List<Size>]) -> List<List<Size>> {
  claim if is_in_order(rests) { is_in_order(result) }
  claim every spaces: List<Size> {
    result.has(spaces) == (spaces.size > 0 and spaces[0] == first and rests.has(spaces[1..]))
  }

  rests.map(rest => [first] + rest)
}
