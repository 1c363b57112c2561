// A slow model of the line, written from README.md's words, that shares no logic with the program.
// It pushes floating-point chances forward a period at a time, until they stop changing.
import ./fraction { Fraction }
import ./line { Activity, Station }

data Floor { carts: List<Int>, is_down: List<Bool> }

pub fn float(value: Fraction) -> F64 {
  value.numerator.to_integer().divide_to_float(value.denominator.to_integer())
    else panic("a chance fits in a float")
}

// Every sound station tries to work, and gives up once it finds that it has no cart or no room.
fn Floor.activities(self, spaces: [Size]) -> List<Activity> {
  var doing = @is_down.map(is_down => if is_down { Activity.broken } else { Activity.working })
  for area, carts in @carts {
    if doing[area + 1] == :working and carts == 0 and doing[area] != :working {
      doing[area + 1] = :starved
    }
  }

  for area, carts in reverse @carts {
    if doing[area] == :working and carts == spaces[area] and doing[area + 1] != :working {
      doing[area] = :blocked
    }
  }

  doing
}

fn Floor.next(self, stations: [Station], spaces: [Size]) -> List<(Floor, F64)> {
  doing = @activities(spaces)
  var carts = @carts
  for at, activity in doing {
    if activity == :working and at > 0 { carts[at - 1] -= 1 }
    if activity == :working and at < carts.size { carts[at] += 1 }
  }

  var floors = List<(Floor, F64)>()
  for bits in 0..1 << stations.size {
    is_down = List.filled_by(stations.size, at => (bits >> at) % 2 == 1)
    var chance = 1.0
    for at, station in stations {
      down = match doing[at] {
        :working => float(station.stop)
        :broken => 1.0 - float(station.restart)
        :blocked | :starved => 0.0
      }

      chance *= if is_down[at] { down } else { 1.0 - down }
    }

    if chance > 0.0 { floors.push((Floor { carts, is_down }, chance)) }
  }

  floors
}

fn settled_chances(stations: [Station], spaces: [Size]) -> List<(Floor, F64)> {
  var floors: List<Floor> = [Floor { carts: spaces.map(_ => 0), is_down: stations.map(_ => false) }]
  var steps = List<(Int, Int, F64)>(), visited = 0
  while visited < floors.size {
    for (floor, chance) in floors[visited].next(stations, spaces) {
      floors.push_unique(floor)
      steps.push((visited, floors.find(floor) else panic("it was just added"), chance))
    }

    visited += 1
  }

  var chances = List.filled(floors.size, 0.0)
  chances[0] = 1.0
  loop {
    // Only half of each chance moves on, so that a line with a fixed rhythm settles too.
    var next = chances.map(chance => chance / 2.0)
    for (from, to, chance) in steps { next[to] += chances[from] * chance / 2.0 }

    var change = 0.0
    for at, chance in chances { change += (next[at] - chance).abs() }
    if change < 1e-13 {
      return List.filled_by(floors.size, at => (floors[at], next[at]))
    }

    chances = next
  }
}

// Returns each station's long-run shares, in the order of `Activity.all`.
pub fn shares(stations: [Station], spaces: [Size]) -> List<[F64; 4]> {
  var by_station = List.filled(stations.size, [0.0; 4])
  for (floor, chance) in settled_chances(stations, spaces) {
    for at, activity in floor.activities(spaces) { by_station[at][Int(activity)] += chance }
  }

  by_station
}
