// A slow model of the line, written from README.md's words, that shares no logic with the program.
// It finds the chances that a period leaves as they were, by Gaussian elimination in floating
// point.
import ./fraction { Fraction }
import ./line { Activity, Station }

type Bench = ready | busy | down
data Floor { carts: List<Int>, benches: List<Bench> }

pub fn float(value: Fraction) -> F64 {
  value.numerator.to_integer().divide_to_float(value.denominator.to_integer())
    else panic("a chance fits in a float")
}

// Every ready station tries to move a cart, and gives up once it finds that it has no cart or no
// room. A busy one works without trying.
fn Floor.activities(self, spaces: [Size]) -> List<Activity> {
  var doing = @benches.map(bench => if bench == :down { Activity.broken } else { Activity.working })
  for area, carts in @carts {
    if @moves_cart(area + 1, doing) and carts == 0 and not @moves_cart(area, doing) {
      doing[area + 1] = :starved
    }
  }

  for area, carts in reverse @carts {
    if @moves_cart(area, doing) and carts == spaces[area] and not @moves_cart(area + 1, doing) {
      doing[area] = :blocked
    }
  }

  doing
}

fn Floor.moves_cart(self, at: Int, doing: [Activity]) -> Bool {
  @benches[at] == :ready and doing[at] == :working
}

fn Floor.next(self, stations: [Station], spaces: [Size]) -> List<(Floor, F64)> {
  doing = @activities(spaces)
  var carts = @carts
  for at in 0..stations.size {
    if @moves_cart(at, doing) and at > 0 { carts[at - 1] -= 1 }
    if @moves_cart(at, doing) and at < carts.size { carts[at] += 1 }
  }

  var floors = List<(Floor, F64)>()
  for code in 0..3.pow(stations.size) {
    benches = List.filled_by(stations.size, at => Bench.all[code / 3.pow(at) % 3])
    var chance = 1.0
    for at, station in stations {
      (down, ready_if_sound) = match doing[at] {
        :working => (float(station.stop), float(station.speed))
        :broken => (1.0 - float(station.restart), float(station.speed))
        :blocked | :starved => (0.0, 1.0)
      }

      chance *= match benches[at] {
        :down => down
        :ready => (1.0 - down) * ready_if_sound
        :busy => (1.0 - down) * (1.0 - ready_if_sound)
      }
    }

    if chance > 0.0 { floors.push((Floor { carts, benches }, chance)) }
  }

  floors
}

fn settled_chances(stations: [Station], spaces: [Size]) -> List<(Floor, F64)> {
  var floors: List<Floor> = [
    Floor { carts: spaces.map(_ => 0), benches: stations.map(_ => Bench.ready) },
  ]
  var steps = List<(Int, Int, F64)>(), visited = 0
  while visited < floors.size {
    for (floor, chance) in floors[visited].next(stations, spaces) {
      floors.push_unique(floor)
      steps.push((visited, floors.find(floor) else panic("it was just added"), chance))
    }

    visited += 1
  }

  // Each floor's row says that a period leaves its chance as it was. The last of those follows from
  // the others, so that row says instead that the chances total one.
  count = floors.size
  var rows = List.filled(count, List.filled(count + 1, 0.0))
  for (from, to, chance) in steps {
    rows[to][from] += chance
    rows[from][from] -= chance
  }

  rows[count - 1] = List.filled(count + 1, 1.0)
  chances = eliminate(rows)
  List.filled_by(count, at => (floors[at], chances[at]))
}

// Solves the equations, each of which has its total in the last column.
fn eliminate(take rows: List<List<F64>>) -> List<F64> {
  count = rows.size
  for at in 0..count {
    largest = rows[at..].find_max_by(row => row[at].abs()) else panic("a row is left")
    rows.swap(at, at + largest)
    for below in at + 1..count {
      factor = rows[below][at] / rows[at][at]
      if factor == 0.0 { continue }
      for column in at..=count { rows[below][column] -= factor * rows[at][column] }
    }
  }

  var values = List.filled(count, 0.0)
  for at, row in reverse rows {
    var rest = row[count]
    for later in at + 1..count { rest -= row[later] * values[later] }
    values[at] = rest / row[at]
  }

  values
}

// Each station's shares are in the order of `Activity.all`.
pub data Figures { shares: List<[F64; 4]>, output: F64 }

pub fn long_run(stations: [Station], spaces: [Size]) -> Figures {
  var figures = Figures { shares: List.filled(stations.size, [0.0; 4]), output: 0.0 }
  for (floor, chance) in settled_chances(stations, spaces) {
    doing = floor.activities(spaces)
    for at, activity in doing { figures.shares[at][Int(activity)] += chance }
    if floor.moves_cart(spaces.size, doing) { figures.output += chance }
  }

  figures
}
