// Slow stations, with --speeds.
import server/scenarios { CommandResult, run_command, write_file }
import ../main { saved_report, with_tool }
import ./messages { ignored_speeds, refusal }
import ./sheets { SavedRow, lone_sander, slow_assembly }

test "without --speeds, a speed column only brings a note" with scenarios {
  sheet =
    "station,stop,restart,speed\nCutting,2%,25%,quick\nSanding,5%,20%,1/2\nFinishing,3%,30%,\n"
  with_tool(() => {
    expect run_command("- --room 2", input: sheet)
      == CommandResult { stdout: saved_report("three_benches"), stderr: ignored_speeds }
  })
}

test "with --speeds, a missing column or a bad speed exits with 1" with scenarios {
  sheet = "station,stop,restart,speed\nCutting,2%,25%,1\nSanding,5%,20%,0\nFinishing,3%,30%,1\n"
  with_tool(() => {
    expect run_command("- --room 1 --speeds", input: lone_sander)
      == refusal("the first row has no column named speed")
    expect run_command("- --room 1 --speeds", input: sheet)
      == refusal("line 3: speed must be above 0 and at most 1, such as 0.75, 75% or 3/4")
  })
}

test "with --speeds, a slow station sets the output and is the bottleneck" with scenarios {
  sheet = "station,stop,restart,speed\nCutting,0,1,1\nSanding,0,1,4/6\nFinishing,0,1,1\n"
  with_tool(() => {
    outcome = run_command("- --room 1 --speeds --exact", input: sheet)
    expect outcome.stdout.contains("\nOutput: 0.666667 carts a period\n") and outcome.stderr == ""
    expect outcome.stdout.contains("\nBottleneck: Sanding, 0.666667 carts a period on its own\n\n")
    expect outcome.stdout.contains("\nOutput = 2/3\nBottleneck output = 2/3\n")
  })
}

test "a slow Assembly's report in full" with scenarios {
  with_tool(() => {
    write_file("line.csv", slow_assembly)
    expect run_command("line.csv --room 2 --speeds")
      == CommandResult { stdout: saved_report("slow_assembly") }
  })
}

test "a lone slow station's report, with its fractions" with scenarios {
  sheet = """
    station,stop,restart,speed
    Cutting,0,1,1
    Sanding,0,1,1/2
    Finishing,0,1,1
    """
  with_tool(() => {
    write_file("line.csv", sheet)
    expect run_command("line.csv --room 1 --speeds --exact")
      == CommandResult { stdout: saved_report("lone_slow_station") }
  })
}

test "two equally slow stations, and a speed cut of a quarter" with scenarios {
  sheet = """
    station,stop,restart,speed
    Cutting,0,1,1/2
    Sanding,0,1,1
    Finishing,0,1,1/2
    """
  with_tool(() => {
    write_file("line.csv", sheet)
    expect run_command("line.csv --room 0 --speeds --speed-cut 1/4 --exact")
      == CommandResult { stdout: saved_report("two_slow_stations") }
  })
}

test "with every speed 1, no quicker work adds output" with scenarios {
  sheet = """
    station,stop,restart,speed
    Cutting,2%,25%,1
    Sanding,5%,20%,100%
    Finishing,3%,30%,4/4
    """
  with_tool(() => {
    write_file("line.csv", sheet)
    expect run_command("line.csv --room 2 --speeds")
      == CommandResult { stdout: saved_report("every_speed_one") }
  })
}

test "with every speed 1, --speeds only adds to the report" (rows: [SavedRow; 3]) with scenarios {
  set_time_limit(120s)
  var sheet = "station;stop;restart;speed\n"
  for at, row in rows {
    sheet.add("{at};{row.stop.cell()};{row.restart.cell()};{at + 1}/{at + 1}\n")
  }

  with_tool(() => {
    outcome = run_command("- --room 2 --exact --speeds", input: sheet)
    expect outcome.exit_code == 0
    sections =
      outcome.stdout.split_text("\n\n").filter(section => not section.contains("carts took"))
    added = ["Best speed improvement: none", "Bottleneck", " faster = "]
    kept = sections.join("\n\n").lines().filter(text => not added.any(mark => text.contains(mark)))
    expect kept == run_command("- --room 2 --exact", input: sheet).stdout.lines()
  })
}
