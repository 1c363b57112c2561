import ./performance
import ./samples { SlowLine, lone_sander, station }

test "the bottleneck is the lowest on its own, and needn't be the slowest or the most broken" {
  found = find([station("0", "1", "1/2"), station("1/4", "1/2", "3/5"), station("1/2", "1/2")])
  expect found.station == 1 and found.output.exact() == "2/5"
}

test "a tie goes upstream, even between a slow station and an unreliable one" {
  (quick, slow, shaky) = (station("0", "1"), station("0", "1", "1/2"), station("1/3", "1/3"))
  expect find([quick, slow, shaky]).station == 1
  expect find([quick, shaky, slow]).station == 1
  expect find([quick, quick, quick]).station == 0
}

test "a difference far too small to print decides the bottleneck" {
  usual = station("0.1", "1/2", "0.5")
  slower = station("0.1", "1/2", "0.499999999999999999999999999999")
  expect find([usual, usual, slower]).station == 2
}

test "no line outdoes its bottleneck, and a perfect line around it matches it" (drawn: SlowLine) {
  set_time_limit(120s)
  stations = drawn.stations()
  found = find(stations)
  spaces = List.filled_by(stations.size - 1, area => Size(area % 2))
  expect performance.solve(stations, spaces).output().compare(found.output) <= 0

  alone = lone_sander(stations[found.station])
  expect performance.solve(alone, [0, 0]).output().compare(found.output) == 0
}
