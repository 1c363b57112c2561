// A slow model of the line, written from README.md's words, that shares no logic with the program.
// It finds the chances that a period leaves as they were, by Gaussian elimination in floating
// point.
import ./fraction { Fraction }
import ./line { Activity, Station }

data Floor { carts: List<Int>, is_down: List<Bool> }

pub fn float(value: Fraction) -> F64 {
  value.numerator.to_integer().divide_to_float(value.denominator.to_integer())
    else panic("a chance fits in a float")
}

// Every sound station tries to work, and gives up once it finds that it has no cart or no room.
fn Floor.activities(self, spaces: [Size]) -> List<Activity> {
  var doing = @is_down.map(is_down => if is_down { Activity.broken } else { Activity.working })
  for area, carts in @carts {
    if doing[area + 1] == :working and carts == 0 and doing[area] != :working {
      doing[area + 1] = :starved
    }
  }

  for area, carts in reverse @carts {
    if doing[area] == :working and carts == spaces[area] and doing[area + 1] != :working {
      doing[area] = :blocked
    }
  }

  doing
}

fn Floor.next(self, stations: [Station], spaces: [Size]) -> List<(Floor, F64)> {
  doing = @activities(spaces)
  var carts = @carts
  for at, activity in doing {
    if activity == :working and at > 0 { carts[at - 1] -= 1 }
    if activity == :working and at < carts.size { carts[at] += 1 }
  }

  var floors = List<(Floor, F64)>()
  for bits in 0..1 << stations.size {
    is_down = List.filled_by(stations.size, at => (bits >> at) % 2 == 1)
    var chance = 1.0
    for at, station in stations {
      down = match doing[at] {
        :working => float(station.stop)
        :broken => 1.0 - float(station.restart)
        :blocked | :starved => 0.0
      }

      chance *= if is_down[at] { down } else { 1.0 - down }
    }

    if chance > 0.0 { floors.push((Floor { carts, is_down }, chance)) }
  }

  floors
}

fn settled_chances(stations: [Station], spaces: [Size]) -> List<(Floor, F64)> {
  var floors: List<Floor> = [Floor { carts: spaces.map(_ => 0), is_down: stations.map(_ => false) }]
  var steps = List<(Int, Int, F64)>(), visited = 0
  while visited < floors.size {
    for (floor, chance) in floors[visited].next(stations, spaces) {
      floors.push_unique(floor)
      steps.push((visited, floors.find(floor) else panic("it was just added"), chance))
    }

    visited += 1
  }

  // Each floor's row says that a period leaves its chance as it was. The last of those follows from
  // the others, so that row says instead that the chances total one.
  count = floors.size
  var rows = List.filled(count, List.filled(count + 1, 0.0))
  for (from, to, chance) in steps {
    rows[to][from] += chance
    rows[from][from] -= chance
  }

  rows[count - 1] = List.filled(count + 1, 1.0)
  chances = eliminate(rows)
  List.filled_by(count, at => (floors[at], chances[at]))
}

// Solves the equations, each of which has its total in the last column.
fn eliminate(take rows: List<List<F64>>) -> List<F64> {
  count = rows.size
  for at in 0..count {
    largest = rows[at..].find_max_by(row => row[at].abs()) else panic("a row is left")
    rows.swap(at, at + largest)
    for below in at + 1..count {
      factor = rows[below][at] / rows[at][at]
      if factor == 0.0 { continue }
      for column in at..=count { rows[below][column] -= factor * rows[at][column] }
    }
  }

  var values = List.filled(count, 0.0)
  for at, row in reverse rows {
    var rest = row[count]
    for later in at + 1..count { rest -= row[later] * values[later] }
    values[at] = rest / row[at]
  }

  values
}

// Returns each station's long-run shares, in the order of `Activity.all`.
pub fn shares(stations: [Station], spaces: [Size]) -> List<[F64; 4]> {
  var by_station = List.filled(stations.size, [0.0; 4])
  for (floor, chance) in settled_chances(stations, spaces) {
    for at, activity in floor.activities(spaces) { by_station[at][Int(activity)] += chance }
  }

  by_station
}
