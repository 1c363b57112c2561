// Today's placement, when it fits the room. One that doesn't is in today_too_large.tests.
import server/scenarios { CommandResult, run_command, write_file }
import ../main { between, saved_report, with_tool }
import ./sheets { SavedRow, chairs, three_benches }

// The two printed outputs differ by 0.001094, but the gain is rounded from the exact difference.
test "--today adds today's output and the gain from moving" with scenarios {
  with_tool(() => {
    write_file("line.csv", chairs)
    expect run_command("line.csv --room 4 --today 1+1+2")
      == CommandResult { stdout: saved_report("today_moved") }
  })
}

test "the report follows today's placement if it ties with the best" with scenarios {
  sheet = """
    station,stop,restart
    Cutting,5%,20%
    Sanding,5%,20%
    Finishing,5%,20%
    """
  with_tool(() => {
    write_file("line.csv", sheet)
    expect run_command("line.csv --room 3 --today 2+1")
      == CommandResult { stdout: saved_report("today_tied") }
  })
}

test "today's placement is kept if it's the best" with scenarios {
  with_tool(() => {
    write_file("line.csv", three_benches)
    expect run_command("line.csv --room 4 --today 2+2")
      == CommandResult { stdout: saved_report("today_best") }
  })
}

test "the spaces left unused follow today's placement when it's kept" with scenarios {
  sheet = """
    station,stop,restart
    Cutting,0,1
    Sanding,5%,20%
    Finishing,0,1
    """
  with_tool(() => {
    write_file("line.csv", sheet)
    expect run_command("line.csv --room 3 --today 2+0")
      == CommandResult { stdout: saved_report("today_with_unused_room") }
  })
}

test "a gain that prints as nothing still counts" with scenarios {
  sheet = """
    station,stop,restart
    Cutting,1E-07,50%
    Sanding,5%,20%
    Finishing,0,1
    """
  with_tool(() => {
    write_file("line.csv", sheet)
    expect run_command("line.csv --room 1 --today 0+1")
      == CommandResult { stdout: saved_report("today_tiny_gain") }
  })
}

test "--today with --speeds and --exact" with scenarios {
  sheet = """
    station,stop,restart,speed
    Cutting,1/10,1/2,1
    Assembly,0,1,2/3
    Finishing,1/5,1/2,1
    """
  with_tool(() => {
    write_file("line.csv", sheet)
    expect run_command("line.csv --room 2 --today 1+0 --speeds --exact")
      == CommandResult { stdout: saved_report("today_with_speeds") }
  })
}

// Each placement of the whole room has its own line among the fractions.
test "today's output is that placement's own, and the tables of placements don't change" (
  rows: [SavedRow; 3],
  is_upstream: Bool,
) with scenarios {
  set_time_limit(120s)
  var sheet = "station;stop;restart;speed\n"
  for at, row in rows {
    sheet.add("{at};{row.stop.cell()};{row.restart.cell()};{row.speed.cell()}\n")
  }

  today = if is_upstream { "1+0" } else { "0+1" }
  with_tool(() => {
    usual = run_command("- --room 1 --speeds --exact", input: sheet).stdout
    report = run_command("- --room 1 --speeds --exact --today {today}", input: sheet).stdout
    expect between(report, "Today's output = ", "\n") == between(usual, "{today} output = ", "\n")
    expect between(report, "Every placement", "Exact") == between(usual, "Every placement", "Exact")
  })
}
