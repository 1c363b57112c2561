import ./samples { lone_sander, number, station }

fn advice_for(stations: [Station], cut: Str, kind: Kind = :repair) -> Advice {
  advise(
    kind,
    stations,
    performance.solve(stations, List.filled(stations.size - 1, Size(1))),
    number(cut),
  )
}

expect quicker(number("1/10"), number("10%")).exact() == "1/9"
expect quicker(number("1/10"), number("0")).exact() == "1/10"

test "no repair takes less than one period" {
  expect quicker(number("0.95"), number(each("10%", "100%"))).exact() == "1"
}

test "halving a lone sander's repairs halves the time that it loses for each cart" {
  advice = advice_for([station("0", "1/2"), station("1/10", "1/4"), station("0", "1/2")], "1/2")
  expect advice.trials.map(trial => trial.output.exact()) == ["5/7", "5/6", "5/7"]
  expect advice.best_station == 1
}

test "the station that's broken the most isn't advised if its repairs can't be quicker" {
  stations = [station("1/2", "1"), station("0", "1"), station("1/100", "1/2")]
  expect advice_for(stations, "10%").best_station == 2
}

test "a tie goes to the station furthest upstream" {
  shaky = station("1/10", "1/4")
  expect advice_for([shaky, station("0", "1"), shaky], "10%").best_station == 0
}

test "nothing is advised if nothing helps" {
  expect advice_for(List.filled(3, station("0", "1/2")), "10%").best_station is none
  expect advice_for(List.filled(3, station("1/2", "1")), "10%").best_station is none
}

test "a quarter off a lone slow sander's time for a cart adds a third to the output" {
  advice = advice_for(lone_sander(station("0", "1/2", "1/2")), "1/4", :speed)
  expect advice.trials.map(trial => trial.improved.exact()) == ["1", "2/3", "1"]
  expect advice.trials.map(trial => trial.output.exact()) == ["1/2", "2/3", "1/2"]
  expect advice.best_station == 1
}

// On its own the sander does speed × restart / (restart + stop), which is 1/4 to begin with.
test "each kind of trial changes its own rate, and keeps the other" {
  stations = lone_sander(station("1/4", "1/4", "1/2"))
  expect advice_for(stations, "1/2", :repair).trials[1].output.exact() == "1/3"
  expect advice_for(stations, each("1/2", "3/4", "1"), :speed).trials[1].output.exact() == "1/2"
}

test "a tie in quicker work goes upstream too" {
  slow = station("1/10", "1/4", "2/3")
  expect advice_for([slow, station("0", "1"), slow], "10%", :speed).best_station == 0
}

test "no quicker work is advised at full speed, or with no cut" {
  expect advice_for(List.filled(3, station("1/2", "1/2")), "10%", :speed).best_station is none
  expect advice_for(List.filled(3, station("1/2", "1/2", "1/2")), "0", :speed).best_station is none
}
