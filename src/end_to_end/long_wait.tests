// The warning of a long wait. The timed runs behind its estimate are in ../effort.tests.
import server/scenarios { CommandResult, run_command }
import ../main { saved_report, with_tool }
import ./messages { long_wait_warning, too_little_room }

test "a large room gets a warning, and is still solved" with scenarios {
  sheet = "station,stop,restart\nCutting,0,1\nSanding,10%,25%\nAssembly,0,1\nFinishing,0,1\n"
  with_tool(() => {
    expect run_command("- --room 10", input: sheet)
      == CommandResult { stdout: saved_report("large_room"), stderr: long_wait_warning }
  })
}

// Only the sander ever stops, which keeps this quick. If all four did, it would take over a minute.
test "a spreadsheet's 15 digits get the warning with less room" with scenarios {
  stations = """
    station,stop,restart
    Cutting,0,0.243902439024391
    Sanding,0.052631578947368,0.196078431372549
    Assembly,0,0.476190476190476
    Finishing,0,0.294117647058824
    """
  with_tool(() => {
    expect run_command("- --room 9", input: stations).stderr == long_wait_warning
  })
}

// Once every station can stop, a thousand digits in any of these places make a long wait.
test "one long number brings the warning, wherever it is" with scenarios {
  set_time_limit(120s)
  (count, room) = each((3, 12), (4, 6))
  (sander, place) = (each(0..count), each(0..3))
  is_long = each(false, true)
  var numbers: List<Text> = ["0.1", "0.2", "0.3"]
  if is_long { numbers[place].add("7".repeat(1000)) }

  var stations = "station,stop,restart\n"
  for at in 0..count {
    stations.add(if at == sander { "{at},{numbers[0]},{numbers[1]}\n" } else { "{at},0,1\n" })
  }

  with_tool(() => {
    outcome = run_command("- --room {room} --repair-cut {numbers[2]}", input: stations)
    expect outcome.exit_code == 0 and outcome.stderr == if is_long { long_wait_warning } else { "" }
  })
}

// Only the sander ever stops or is slow, which keeps this quick.
test "with --speeds, a long speed or speed cut brings the warning" with scenarios {
  set_time_limit(120s)
  long = "0.{"7".repeat(1000)}"
  (speed, cut, expected) =
    each(("0.7", "0.1", ""), (long, "0.1", long_wait_warning), ("0.7", long, long_wait_warning))
  sheet = "station,stop,restart,speed\nA,0,1,1\nB,0.1,0.2,{speed}\nC,0,1,1\nD,0,1,1\n"
  with_tool(() => {
    outcome = run_command("- --room 4 --speeds --speed-cut {cut}", input: sheet)
    expect outcome.exit_code == 0 and outcome.stderr == expected
  })
}

test "a slow station brings the warning with less room" with scenarios {
  (speed, expected) = each(("1", ""), ("0.77777", long_wait_warning))
  sheet = "station,stop,restart,speed\nA,0,1,1\nB,0.11111,0.22222,{speed}\nC,0,0.3,1\nD,0,1,1\n"
  with_tool(() => {
    outcome = run_command("- --room 9 --speeds", input: sheet)
    expect outcome.exit_code == 0 and outcome.stderr == expected
  })
}

// No station ever stops, which keeps this quick however many spaces there are.
test "a large placement today brings the warning, even with little room" with scenarios {
  (heading, option) = each(("speed", "--speeds"), ("note", ""))
  sheet = "station,stop,restart,{heading}\nA,0%,1,1\nB,0%,1,1\nC,0%,1,1\nD,0%,1,1\n"
  (count, expected) = each((1, ""), (4, long_wait_warning), (1 << 56, long_wait_warning))
  with_tool(() => {
    outcome = run_command("- --room 1 --today {count}+{count}+{count} {option}", input: sheet)
    expect outcome.exit_code == 0 and outcome.stderr == too_little_room(3 * count) + expected
    expect outcome.stdout.contains(" it has {3 * count} spaces, and the room holds 1\n")
  })
}
