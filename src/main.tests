// The command line, the exit codes and the order of the lines on standard error. Each other subject
// has a file in end_to_end/, and those files share the helpers here.
import server/scenarios { CommandResult, run_command, write_file }
import ./end_to_end/messages {
  ignored_speeds, long_wait_warning, refusal, split_number_note, too_little_room, wrong_today_count,
}
import ./end_to_end/sheets { chairs, lone_sander, slow_assembly, three_benches }

// The machine starts with no files, so a command reads only what its own test gives it.
pub fn with_tool(scene: fn()) { scenarios.run(main, autostart: false, scene) }

const saved_reports = embed "end_to_end/reports/"

// Whole reports are kept as files in end_to_end/reports, just as the command prints them.
pub fn saved_report(name: Str) -> Text {
  (_, contents) = saved_reports.first_where(file => file.0 == "{name}.txt")
    else panic("the test names a file in end_to_end/reports")
  contents.utf8() else panic("a report is UTF-8")
}

pub fn between(text: Str, start: Str, end: Str) -> Text {
  rest = text.cut_text(start).1 else panic("the report has that text")
  rest.cut_text(end).0
}

test "stations that can't be read exit with 1" with scenarios {
  with_tool(() => {
    expect run_command("x --room 1") == refusal("\"x\": no such file or folder")
    expect run_command("- --room 1") == refusal("expected 3 or 4 stations, but found 0")
    expect run_command("- --room 1", input: "{lone_sander}Packing,5,1")
      == refusal("line 5: stop must be a chance from 0 to 1, such as 0.05, 5% or 1/20")
    expect run_command("- --room 1", input: "{chairs}Packing,1%,50%\n")
      == refusal("expected 3 or 4 stations, but found 5")
    expect run_command("- --room 1", input: three_benches.replace("5%,20%", "5%,0"))
      == refusal("line 3: restart must be above 0, or one stop would halt the line for good")

    write_file("old.csv", [0x53, 0xf5, 0x6e])
    expect run_command("old.csv --room 1") == refusal("the stations have to be in UTF-8")
  })
}

test "a wrong command line exits with 2" with scenarios {
  arguments = each("", "--room -1", "--room some", "--room 1 --repair-cut 10")
  with_tool(() => {
    write_file("line.csv", lone_sander)
    outcome = run_command("line.csv {arguments}")
    expect outcome.exit_code == 2 and outcome.stdout == ""
  })
}

test "a repair cut with two marks or a long exponent exits with 2" with scenarios {
  cut = each("0.012,5", "1E-1000", "1/1,000", "1E1")
  with_tool(() => {
    write_file("line.csv", "station;stop;restart\nCut;0,02;0,25\nSand;0,05;0,2\nFinish;0,01;0,5\n")
    outcome = run_command("line.csv --room 1 --repair-cut {cut}")
    expect outcome.exit_code == 2 and outcome.stdout == "" and outcome.stderr.contains("repair-cut")
  })
}

test "a bad speed cut, or one without --speeds, exits with 2" with scenarios {
  (arguments, message) = each(
    ("--speed-cut 20%", "--speed-cut needs --speeds"),
    ("--speed-cut 10%", "--speed-cut needs --speeds"),
    ("--speeds --speed-cut 10", "--speed-cut must be from 0 to 1"),
    ("--speeds --speed-cut 0.012,5", "--speed-cut must be from 0 to 1"),
    ("--speeds --speed-cut=", "--speed-cut must be from 0 to 1"),
  )
  with_tool(() => {
    outcome = run_command("- --room 1 {arguments}", input: slow_assembly)
    expect outcome.exit_code == 2 and outcome.stdout == "" and outcome.stderr.contains(message)
  })
}

test "a --today that's malformed, or for another line, exits with 2" with scenarios {
  (sheet, today, problem) = each(
    (chairs, "2+2", "needs 3 numbers"),
    (three_benches, "4", "needs 2 numbers"),
    (three_benches, "1+1+2", "needs 2 numbers"),
    (three_benches, "1.5+2", "must be whole numbers"),
    (three_benches, "-1+2", "must be whole numbers"),
    (three_benches, "2+2+", "must be whole numbers"),
  )
  with_tool(() => {
    outcome = run_command("- --room 4 --today {today}", input: sheet)
    expect outcome.exit_code == 2 and outcome.stdout == ""
    expect outcome.stderr.contains("--today {problem}")
  })
}

test "each cut is 10% unless it's given" with scenarios {
  with_tool(() => {
    given = run_command(
      "- --room 0 --speeds --exact --repair-cut 10% --speed-cut 10%",
      input: slow_assembly,
    )
    expect given.exit_code == 0
    expect run_command("- --room 0 --speeds --exact", input: slow_assembly) == given

    help = run_command("--help").stdout
    expect help.contains("would save (10% by default)\n") and help.contains(", or else 10%\n")
  })
}

// No station ever stops, which keeps this quick.
test "notes come before warnings, and a wrong count in --today stops the warnings" with scenarios {
  sheet = "station,stop,restart,speed\nA,0,1,1\nB,0%,1,1\nC,0%,1,1\n"
  with_tool(() => {
    expect run_command("- --room 1 --today 20+20", input: sheet).stderr
      == split_number_note(2) + ignored_speeds + too_little_room(40) + long_wait_warning
    expect run_command("- --room 1 --today 40", input: sheet).stderr
      == split_number_note(2) + wrong_today_count(2)
  })
}
