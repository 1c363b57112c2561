import csv
import random
import server/scenarios { CommandResult, run_command, write_file }
import ./end_to_end/sheets { chairs, lone_sander, slow_assembly, three_benches }
import ./samples { Gap }

// The machine starts with no files, so a command reads only what its own test gives it.
fn with_tool(scene: fn()) { scenarios.run(main, autostart: false, scene) }

const saved_reports = embed "end_to_end/reports/"

// Whole reports are kept as files in end_to_end/reports, just as the command prints them.
fn saved_report(name: Str) -> Text {
  (_, contents) = saved_reports.first_where(file => file.0 == "{name}.txt")
    else panic("the test names a file in end_to_end/reports")
  contents.utf8() else panic("a report is UTF-8")
}

// The sander works for 10 periods on average and is then broken for 4, or for 2 once improved.
test "a report that can be checked by hand" with scenarios {
  expected = saved_report("lone_sander")
  with_tool(() => {
    write_file("line.csv", lone_sander)
    expect run_command("line.csv --room 1 --repair-cut 1/2") == CommandResult { stdout: expected }
    expect run_command("- --room 1 --repair-cut 50%", input: lone_sander).stdout == expected
    expect run_command("line.csv --room 1 --repair-cut {each("0,5", "5E-1")}").stdout == expected
  })
}

// This report was worked out by a separate program that uses plain Gaussian elimination.
test "a four-station report in full" with scenarios {
  with_tool(() => {
    expect run_command("- --room 2", input: chairs)
      == CommandResult { stdout: saved_report("chairs") }
  })
}

// These fractions come from a separate program that uses plain Gaussian elimination.
test "--exact adds the results as fractions in lowest terms" with scenarios {
  stations = "station,stop,restart\nA,1/2,1/2\nB,1/2,1/4\nC,1/4,1\n"
  fractions = saved_report("exact_fractions")
  with_tool(() => {
    rounded = run_command("- --room 1 --repair-cut 1/2", input: stations).stdout
    expect rounded.starts_with("Best placement: A [1] B [0] C\nOutput: 0.297797 carts a period\n")
    expect run_command("- --room 1 --repair-cut 1/2 --exact", input: stations)
      == CommandResult { stdout: "{rounded}\n{fractions}" }
  })
}

test "it says so if no repair helps" with scenarios {
  with_tool(() => {
    printed = run_command("- --room 0 --repair-cut 0", input: lone_sander).stdout
    expect printed.contains("Best repair improvement: none adds output\n")
  })
}

test "a name can't send control codes to the terminal" with scenarios {
  with_tool(() => {
    outcome = run_command("- --room 0", input: "{lone_sander}\u{1b}[2J,1/2,1/9\n")
    expect outcome.exit_code == 0 and not outcome.stdout.contains("\u{1b}")
  })
}

const warning =
  "carts: this may take a long time to solve exactly; less room or fewer digits is quicker\n"

test "a large room gets a warning, and is still solved" with scenarios {
  with_tool(() => {
    outcome = run_command("- --room 10", input: "{lone_sander}Packing,0,1\n")
    expect outcome.stderr == warning
    expect outcome.exit_code == 0 and outcome.stdout.contains("Left unused: 10 spaces")
  })
}

// Only the sander ever stops, which keeps this quick. If all four did, it would take over a minute.
test "a spreadsheet's 15 digits get the warning with less room" with scenarios {
  stations = """
    station,stop,restart
    Cutting,0,0.243902439024391
    Sanding,0.052631578947368,0.196078431372549
    Assembly,0,0.476190476190476
    Finishing,0,0.294117647058824
    """
  with_tool(() => {
    expect run_command("- --room 9", input: stations).stderr == warning
  })
}

// Once every station can stop, a thousand digits in any of these places make a long wait.
test "one long number brings the warning, wherever it is" with scenarios {
  set_time_limit(120s)
  (count, room) = each((3, 12), (4, 6))
  (sander, place) = (each(0..count), each(0..3))
  is_long = each(false, true)
  var numbers: List<Text> = ["0.1", "0.2", "0.3"]
  if is_long { numbers[place].add("7".repeat(1000)) }

  var stations = "station,stop,restart\n"
  for at in 0..count {
    stations.add(if at == sander { "{at},{numbers[0]},{numbers[1]}\n" } else { "{at},0,1\n" })
  }

  with_tool(() => {
    outcome = run_command("- --room {room} --repair-cut {numbers[2]}", input: stations)
    expect outcome.exit_code == 0 and outcome.stderr == if is_long { warning } else { "" }
  })
}

fn refusal(message: Str) -> CommandResult {
  CommandResult { exit_code: 1, stderr: "carts: {message}\n" }
}

test "stations that can't be read exit with 1" with scenarios {
  with_tool(() => {
    expect run_command("x --room 1") == refusal("\"x\": no such file or folder")
    expect run_command("- --room 1") == refusal("expected 3 or 4 stations, but found 0")
    expect run_command("- --room 1", input: "{lone_sander}Packing,5,1")
      == refusal("line 5: stop must be a chance from 0 to 1, such as 0.05, 5% or 1/20")

    write_file("old.csv", [0x53, 0xf5, 0x6e])
    expect run_command("old.csv --room 1") == refusal("the stations have to be in UTF-8")
  })
}

test "a wrong command line exits with 2" with scenarios {
  arguments = each("", "--room -1", "--room some", "--room 1 --repair-cut 10")
  with_tool(() => {
    write_file("line.csv", lone_sander)
    outcome = run_command("line.csv {arguments}")
    expect outcome.exit_code == 2 and outcome.stdout == ""
  })
}

test "a sheet that's saved with Vietnamese settings" with scenarios {
  sheet = "\u{feff}station;stop;restart;ghi chú, nếu có\r\n"
    + "Cắt;0,02;0,25;\r\n"
    + "Chà nhám;5%;0.2;máy cũ\r\n"
    + ";;;\r\n"
    + "Lắp, dán;1/100;50,0%;\r\n"
    + "Sơn;2,5%;0,3;\r\n"
    + ";;;\r\n"
  with_tool(() => {
    write_file("line.csv", sheet)
    expect run_command("line.csv --room 2")
      == CommandResult { stdout: saved_report("vietnamese_settings") }
  })
}

test "a sheet with commas, quoted decimal commas and empty rows" with scenarios {
  sheet = "note; if any,station,stop,restart\n"
    + ",Cut; trim,\"0,02\",\"0,25\"\n"
    + " , ,\n"
    + ",Sand,\"5,0%\",0.2\n"
    + ",Finish,\"0,01\",\"1,000\"\n"
    + ",,,\n"
  with_tool(() => {
    expect run_command("- --room 1 --repair-cut 12,5%", input: sheet)
      == CommandResult { stdout: saved_report("quoted_decimal_commas") }
  })
}

test "a sheet with exponents, and quoted headings that have no-break spaces" with scenarios {
  sheet = "\"Restart\";\"Station\u{a0}\";\"\u{a0}Stop\"\n"
    + "2,5e-1;Cut;1E-05\n"
    + "2E1%;\"Sand; fine\";5E+00%\n"
    + "1,00E+00;Finish;0E-999\n"
  with_tool(() => {
    write_file("line.csv", sheet)
    expect run_command("line.csv --room 0 --exact --repair-cut 2E-1")
      == CommandResult { stdout: saved_report("exponents") }
  })
}

test "a sheet with semicolons is refused for its own mistake" with scenarios {
  bad_stop = "stop must be a chance from 0 to 1, such as 0.05, 5% or 1/20"
  (sheet, message) = each(
    (
      "station;stop;repair\nCut;0,02;0,25\nSand;0,05;0,2\nFinish;0,01;0,5\n",
      "the first row has no column named restart",
    ),
    (
      "station;stop;restart\nCut;0,02;0,25\n;;\nSand;1/1.000;0,2\nFinish;0,01;0,5\n",
      "line 4: {bad_stop}",
    ),
    (
      "station;stop;restart\nCut;0,02;0,25\nSand;1E-1000;0,2\nFinish;0,01;0,5\n",
      "line 3: {bad_stop}",
    ),
    (
      "station;stop;restart;note\nCut;0,02;0,25;\nSand;0,05;0,2;\nFinish;0,01;0,5;\n;;;checked in May\n",
      "line 5: the station has no name",
    ),
  )
  with_tool(() => {
    write_file("line.csv", sheet)
    expect run_command("line.csv --room 1") == refusal(message)
  })
}

test "a repair cut with two marks or a long exponent exits with 2" with scenarios {
  cut = each("0.012,5", "1E-1000", "1/1,000", "1E1")
  with_tool(() => {
    write_file("line.csv", "station;stop;restart\nCut;0,02;0,25\nSand;0,05;0,2\nFinish;0,01;0,5\n")
    outcome = run_command("line.csv --room 1 --repair-cut {cut}")
    expect outcome.exit_code == 2 and outcome.stdout == "" and outcome.stderr.contains("repair-cut")
  })
}

type Notation = decimal | percent | ratio | exponent | exponent_percent
type Thousandths = Int where 1 <= it <= 1000
data SavedChance { thousandths: Thousandths, notation: Notation, has_comma: Bool }

fn SavedChance.cell(self) -> Text {
  count = @thousandths
  written = match @notation {
    :decimal => "{count / 1000}.{(count % 1000).zero_pad(3)}"
    :percent => "{count / 10}.{count % 10}%"
    :ratio => "{count}/1000"
    :exponent => "{count / 100}.{(count % 100).zero_pad(2)}E-01"
    :exponent_percent => "0.{count.zero_pad(4)}e+3%"
  }

  if @has_comma { written.replace(".", ",") } else { written }
}

data SavedRow { stop: SavedChance, restart: SavedChance, empty_cells_after: u8 }

test "the report is the same however the sheet was saved" (
  rows: [SavedRow; 3],
  cut: SavedChance,
  has_semicolons: Bool,
) with scenarios {
  var plain = "station,stop,restart\n"
  var writer = csv.Writer.for_programs(if has_semicolons { ';' } else { ',' })
  writer.write_row(["Station\u{a0}", "\u{a0}stop", "restart"])
  for at, row in rows {
    name = "Bàn {at}; cắt, dán"
    plain.add("\"{name}\",{row.stop.thousandths}/1000,{row.restart.thousandths}/1000\n")
    writer.write_row([name, row.stop.cell(), row.restart.cell()])
    if row.empty_cells_after > 0 { writer.write_row(List.filled(row.empty_cells_after, "")) }
  }

  saved = "\u{feff}{writer.take_text()}"
  with_tool(() => {
    expected = run_command("- --room 1 --exact --repair-cut {cut.thousandths}/1000", input: plain)
    expect expected.exit_code == 0
    expect run_command("- --room 1 --exact --repair-cut {cut.cell()}", input: saved) == expected
  })
}

test "without --speeds, a speed column only brings a note" with scenarios {
  sheet =
    "station,stop,restart,speed\nCutting,2%,25%,quick\nSanding,5%,20%,1/2\nFinishing,3%,30%,\n"
  note = "carts: the speed column is ignored; --speeds would use it\n"
  with_tool(() => {
    expect run_command("- --room 2", input: sheet)
      == CommandResult { stdout: saved_report("three_benches"), stderr: note }
  })
}

test "with --speeds, a missing column or a bad speed exits with 1" with scenarios {
  sheet = "station,stop,restart,speed\nCutting,2%,25%,1\nSanding,5%,20%,0\nFinishing,3%,30%,1\n"
  with_tool(() => {
    expect run_command("- --room 1 --speeds", input: lone_sander)
      == refusal("the first row has no column named speed")
    expect run_command("- --room 1 --speeds", input: sheet)
      == refusal("line 3: speed must be above 0 and at most 1, such as 0.75, 75% or 3/4")
  })
}

test "with --speeds, a slow station sets the output and is the bottleneck" with scenarios {
  sheet = "station,stop,restart,speed\nCutting,0,1,1\nSanding,0,1,4/6\nFinishing,0,1,1\n"
  with_tool(() => {
    outcome = run_command("- --room 1 --speeds --exact", input: sheet)
    expect outcome.stdout.contains("\nOutput: 0.666667 carts a period\n") and outcome.stderr == ""
    expect outcome.stdout.contains("\nBottleneck: Sanding, 0.666667 carts a period on its own\n\n")
    expect outcome.stdout.contains("\nOutput = 2/3\nBottleneck output = 2/3\n")
  })
}

test "a slow Assembly's report in full" with scenarios {
  with_tool(() => {
    write_file("line.csv", slow_assembly)
    expect run_command("line.csv --room 2 --speeds")
      == CommandResult { stdout: saved_report("slow_assembly") }
  })
}

test "a bad speed cut, or one without --speeds, exits with 2" with scenarios {
  (arguments, message) = each(
    ("--speed-cut 20%", "--speed-cut needs --speeds"),
    ("--speed-cut 10%", "--speed-cut needs --speeds"),
    ("--speeds --speed-cut 10", "--speed-cut must be from 0 to 1"),
    ("--speeds --speed-cut 0.012,5", "--speed-cut must be from 0 to 1"),
    ("--speeds --speed-cut=", "--speed-cut must be from 0 to 1"),
  )
  with_tool(() => {
    outcome = run_command("- --room 1 {arguments}", input: slow_assembly)
    expect outcome.exit_code == 2 and outcome.stdout == "" and outcome.stderr.contains(message)
  })
}

test "a lone slow station's report, with its fractions" with scenarios {
  sheet = """
    station,stop,restart,speed
    Cutting,0,1,1
    Sanding,0,1,1/2
    Finishing,0,1,1
    """
  with_tool(() => {
    write_file("line.csv", sheet)
    expect run_command("line.csv --room 1 --speeds --exact")
      == CommandResult { stdout: saved_report("lone_slow_station") }
  })
}

test "two equally slow stations, and a speed cut of a quarter" with scenarios {
  sheet = """
    station,stop,restart,speed
    Cutting,0,1,1/2
    Sanding,0,1,1
    Finishing,0,1,1/2
    """
  with_tool(() => {
    write_file("line.csv", sheet)
    expect run_command("line.csv --room 0 --speeds --speed-cut 1/4 --exact")
      == CommandResult { stdout: saved_report("two_slow_stations") }
  })
}

test "speeds in a sheet with semicolons, and both cuts" with scenarios {
  sheet = "Speed\u{a0};station;stop;restart\r\n"
    + "0,9;Cutting;0,02;0,25\r\n"
    + ";;;\r\n"
    + "80%;Sanding;0,05;0,4\r\n"
    + "7,5E-1;Finishing;0,01;0,6\r\n"
  with_tool(() => {
    write_file("line.csv", sheet)
    expect run_command("line.csv --room 3 --speeds --speed-cut 12,5% --repair-cut 50%")
      == CommandResult { stdout: saved_report("speeds_with_semicolons") }
  })
}

test "with every speed 1, no quicker work adds output" with scenarios {
  sheet = """
    station,stop,restart,speed
    Cutting,2%,25%,1
    Sanding,5%,20%,100%
    Finishing,3%,30%,4/4
    """
  with_tool(() => {
    write_file("line.csv", sheet)
    expect run_command("line.csv --room 2 --speeds")
      == CommandResult { stdout: saved_report("every_speed_one") }
  })
}

data SavedSlowRow { stop: SavedChance, restart: SavedChance, speed: SavedChance }

test "the report with speeds is the same however the sheet was saved" (
  rows: [SavedSlowRow; 3],
  cut: SavedChance,
  has_semicolons: Bool,
) with scenarios {
  set_time_limit(120s)
  var plain = "station,stop,restart,speed\n"
  var writer = csv.Writer.for_programs(if has_semicolons { ';' } else { ',' })
  writer.write_row(["Speed\u{a0}", "station", "stop", "restart"])
  for at, SavedSlowRow { stop, restart, speed } in rows {
    plain.add("{at},{stop.thousandths}/1000,{restart.thousandths}/1000,{speed.thousandths}/1000\n")
    writer.write_row([speed.cell(), "{at}", stop.cell(), restart.cell()])
  }

  saved = writer.take_text()
  command = "- --room 0 --speeds --exact --speed-cut"
  with_tool(() => {
    expected = run_command("{command} {cut.thousandths}/1000", input: plain)
    expect expected.exit_code == 0
    expect run_command("{command} {cut.cell()}", input: saved) == expected
  })
}

test "with every speed 1, --speeds only adds to the report" (rows: [SavedSlowRow; 3])
    with scenarios {
  set_time_limit(120s)
  var sheet = "station;stop;restart;speed\n"
  for at, row in rows {
    sheet.add("{at};{row.stop.cell()};{row.restart.cell()};{at + 1}/{at + 1}\n")
  }

  with_tool(() => {
    outcome = run_command("- --room 2 --exact --speeds", input: sheet)
    expect outcome.exit_code == 0
    sections =
      outcome.stdout.split_text("\n\n").filter(section => not section.contains("carts took"))
    added = ["Best speed improvement: none", "Bottleneck", " faster = "]
    kept = sections.join("\n\n").lines().filter(text => not added.any(mark => text.contains(mark)))
    expect kept == run_command("- --room 2 --exact", input: sheet).stdout.lines()
  })
}

// Only the sander ever stops or is slow, which keeps this quick.
test "with --speeds, a long speed or speed cut brings the warning" with scenarios {
  set_time_limit(120s)
  long = "0.{"7".repeat(1000)}"
  (speed, cut, expected) = each(("0.7", "0.1", ""), (long, "0.1", warning), ("0.7", long, warning))
  sheet = "station,stop,restart,speed\nA,0,1,1\nB,0.1,0.2,{speed}\nC,0,1,1\nD,0,1,1\n"
  with_tool(() => {
    outcome = run_command("- --room 4 --speeds --speed-cut {cut}", input: sheet)
    expect outcome.exit_code == 0 and outcome.stderr == expected
  })
}

test "a slow station brings the warning with less room" with scenarios {
  (speed, expected) = each(("1", ""), ("0.77777", warning))
  sheet = "station,stop,restart,speed\nA,0,1,1\nB,0.11111,0.22222,{speed}\nC,0,0.3,1\nD,0,1,1\n"
  with_tool(() => {
    outcome = run_command("- --room 9 --speeds", input: sheet)
    expect outcome.exit_code == 0 and outcome.stderr == expected
  })
}

// The two printed outputs differ by 0.001094, but the gain is rounded from the exact difference.
test "--today adds today's output and the gain from moving" with scenarios {
  with_tool(() => {
    write_file("line.csv", chairs)
    expect run_command("line.csv --room 4 --today 1+1+2")
      == CommandResult { stdout: saved_report("today_moved") }
  })
}

test "the report follows today's placement if it ties with the best" with scenarios {
  sheet = """
    station,stop,restart
    Cutting,5%,20%
    Sanding,5%,20%
    Finishing,5%,20%
    """
  with_tool(() => {
    write_file("line.csv", sheet)
    expect run_command("line.csv --room 3 --today 2+1")
      == CommandResult { stdout: saved_report("today_tied") }
  })
}

test "a --today that's malformed, or for another line, exits with 2" with scenarios {
  (sheet, today, problem) = each(
    (chairs, "2+2", "needs 3 numbers"),
    (three_benches, "4", "needs 2 numbers"),
    (three_benches, "1+1+2", "needs 2 numbers"),
    (three_benches, "1.5+2", "must be whole numbers"),
    (three_benches, "-1+2", "must be whole numbers"),
    (three_benches, "2+2+", "must be whole numbers"),
  )
  with_tool(() => {
    outcome = run_command("- --room 4 --today {today}", input: sheet)
    expect outcome.exit_code == 2 and outcome.stdout == ""
    expect outcome.stderr.contains("--today {problem}")
  })
}

test "today's placement is kept if it's the best" with scenarios {
  with_tool(() => {
    write_file("line.csv", three_benches)
    expect run_command("line.csv --room 4 --today 2+2")
      == CommandResult { stdout: saved_report("today_best") }
  })
}

test "the spaces left unused follow today's placement when it's kept" with scenarios {
  sheet = """
    station,stop,restart
    Cutting,0,1
    Sanding,5%,20%
    Finishing,0,1
    """
  with_tool(() => {
    write_file("line.csv", sheet)
    expect run_command("line.csv --room 3 --today 2+0")
      == CommandResult { stdout: saved_report("today_with_unused_room") }
  })
}

test "a gain that prints as nothing still counts" with scenarios {
  sheet = """
    station,stop,restart
    Cutting,1E-07,50%
    Sanding,5%,20%
    Finishing,0,1
    """
  with_tool(() => {
    write_file("line.csv", sheet)
    expect run_command("line.csv --room 1 --today 0+1")
      == CommandResult { stdout: saved_report("today_tiny_gain") }
  })
}

test "--today with --speeds and --exact" with scenarios {
  sheet = """
    station,stop,restart,speed
    Cutting,1/10,1/2,1
    Assembly,0,1,2/3
    Finishing,1/5,1/2,1
    """
  with_tool(() => {
    write_file("line.csv", sheet)
    expect run_command("line.csv --room 2 --today 1+0 --speeds --exact")
      == CommandResult { stdout: saved_report("today_with_speeds") }
  })
}

// Each placement of the whole room has its own line among the fractions.
test "today's output is that placement's own, and the tables of placements don't change" (
  rows: [SavedSlowRow; 3],
  is_upstream: Bool,
) with scenarios {
  set_time_limit(120s)
  var sheet = "station;stop;restart;speed\n"
  for at, row in rows {
    sheet.add("{at};{row.stop.cell()};{row.restart.cell()};{row.speed.cell()}\n")
  }

  today = if is_upstream { "1+0" } else { "0+1" }
  with_tool(() => {
    usual = run_command("- --room 1 --speeds --exact", input: sheet).stdout
    report = run_command("- --room 1 --speeds --exact --today {today}", input: sheet).stdout
    expect between(report, "Today's output = ", "\n") == between(usual, "{today} output = ", "\n")
    expect between(report, "Every placement", "Exact") == between(usual, "Every placement", "Exact")
  })
}

fn between(text: Str, start: Str, end: Str) -> Text {
  rest = text.cut_text(start).1 else panic("the report has that text")
  rest.cut_text(end).0
}

fn too_little_room(needed: Int) -> Text {
  "carts: today's placement can't be kept in this room; --room {needed} would hold it\n"
}

// The outputs are those of the ticket's reports for this line.
test "today's placement is never kept if it doesn't fit, and moving may be a loss" with scenarios {
  (today, needed, output, gain) =
    each(("2+2", 4, "0.738219", "-0.014965"), ("4+0", 4, "0.727625", "-0.004371"))
  added =
    "Today's placement: {today}, {output} carts a period\nGain from moving: {gain} carts a period"
  reason = "Today's placement can't be kept: it has {needed} spaces, and the room holds 2"
  with_tool(() => {
    usual = run_command("- --room 2", input: three_benches).stdout
    expect run_command("- --room 2 --today {today}", input: three_benches) == CommandResult {
      stdout: usual.replace("Best repair", "{added}\n{reason}\nBest repair"),
      stderr: too_little_room(needed),
    }
  })
}

test "today's placement isn't kept on a tie either, if it doesn't fit" with scenarios {
  with_tool(() => {
    outcome = run_command("- --room 1 --today 1+1", input: lone_sander)
    expect outcome.exit_code == 0 and outcome.stderr == too_little_room(2)
    expect outcome.stdout.lines()[..6] == [
      "Best placement: Cắt [0] Chà nhám [0] Sơn",
      "Output: 0.714286 carts a period",
      "Left unused: 1 space, which would add no output",
      "Today's placement: 1+1, 0.714286 carts a period",
      "Gain from moving: none",
      "Today's placement can't be kept: it has 2 spaces, and the room holds 1",
    ]
  })
}

// No station ever stops, which keeps this quick however many spaces there are.
test "a large placement today brings the warning, even with little room" with scenarios {
  sheet = "station,stop,restart,speed\nA,0%,1,1\nB,0%,1,1\nC,0%,1,1\nD,0%,1,1\n"
  (count, expected) = each((1, ""), (4, warning), (1 << 56, warning))
  with_tool(() => {
    command = "- --room 1 --today {count}+{count}+{count}"
    outcome = if each(true, false) {
      run_command("{command} --speeds", input: sheet)
    } else {
      run_command(command, input: sheet.replace("speed", "note"))
    }

    expect outcome.exit_code == 0 and outcome.stderr == too_little_room(3 * count) + expected
    expect outcome.stdout.contains(" it has {3 * count} spaces, and the room holds 1\n")
  })
}

fn joined_lines_note(line_number: Int) -> Text {
  "carts: line {line_number}: several lines were read as one cell; look for a stray quote mark\n"
}

test "two ditto marks take in a station's row, and bring a note" with scenarios {
  sheet = """
    station,stop,restart,notes
    Cutting,2%,25%,old saw
    Sanding,5%,20%,"
    Assembly,1%,50%,"
    Finishing,3%,30%,
    """
  with_tool(() => {
    expect run_command("- --room 2", input: sheet)
      == CommandResult { stdout: saved_report("three_benches"), stderr: joined_lines_note(3) }
  })
}

// These go into the file just as they are, with | for its separator.
const typed_notes: List<Text> = ["", "\"", "old", "\"\"", "\"old", "saw\"", "\"a|b\"", "\"a\nb\""]

type TypedNote = Size where it < typed_notes.size

test "whatever is typed in the notes, no station is lost without a word" (notes: [TypedNote; 4])
    with scenarios {
  set_time_limit(120s)
  (mark, note_at) = (each(",", ";"), each(0, 1, 3))
  var headings: List<Text> = ["station", "stop", "restart"]
  headings.insert(note_at, "notes")
  var sheet = headings.join(mark)
  for at, note in notes {
    var cells: List<Text> = ["Bench {at}", "0%", "100%"]
    cells.insert(note_at, typed_notes[note].replace("|", mark))
    sheet.add("\n{cells.join(mark)}")
  }

  with_tool(() => {
    outcome = run_command("- --room 0", input: sheet)
    has_all = [0, 1, 2, 3].all(at => outcome.stdout.contains("Bench {at}"))
    has_note = outcome.stderr.contains("several lines were read as one cell")
    expect if outcome.exit_code == 0 { has_all or has_note } else { not has_note }
  })
}

table NotePiece | written: Str {
  word          | "old"
  comma         | ","
  semicolon     | ";"
  quote         | "\""
  lf            | "\n"
  cr_lf         | "\r\n"
}

// Each row has two notes, and the first row's are their headings.
test "a row is noted once, just if one of its cells has a line break and the separator" (
  notes: [[[NotePiece; 3]; 2]; 4],
  has_semicolons: Bool,
) with scenarios {
  var writer = csv.Writer.for_programs(if has_semicolons { ';' } else { ',' })
  var sheet = "", expected = ""
  for at, pieces in notes {
    cells = pieces.map(note => note.map(piece => piece.written).join(""))
    separator = if has_semicolons { ";" } else { "," }
    if at > 0 and cells.any(cell => cell.contains("\n") and cell.contains(separator)) {
      expected.add(joined_lines_note(sheet.count("\n") + 1))
    }

    needed: List<Text> = if at == 0 {
      ["station", "stop", "restart"]
    } else {
      ["{at}", "5%", "20%"]
    }

    writer.write_row(needed + cells)
    sheet.add(writer.take_text())
  }

  with_tool(() => {
    plain = run_command("- --room 0", input: "station,stop,restart\n1,5%,20%\n2,5%,20%\n3,5%,20%")
    expect run_command("- --room 0", input: sheet)
      == CommandResult { stdout: plain.stdout, stderr: expected }
  })
}

test "a lost station's note comes before a complaint about --today, but not with a refusal"
    with scenarios {
  sheet = "station,stop,restart,notes\nA,0,1,\nB,0,1,\"\nC,0,1,\"\n"
  with_tool(() => {
    expect run_command("- --room 3", input: sheet)
      == refusal("expected 3 or 4 stations, but found 2")
    outcome = run_command("- --room 3 --today 1+1+1", input: "{sheet}D,0,1,\n")
    expect outcome.exit_code == 2 and outcome.stderr.starts_with(joined_lines_note(3))
  })
}

fn split_number_note(line_number: Int) -> Text {
  "carts: line {line_number}: a number with a decimal comma has to be quoted, or it's two cells\n"
}

test "an unquoted decimal comma is read as two cells, and brings a note" with scenarios {
  sheet = """
    station,stop,restart,notes
    Cutting,1,5%,25%
    Sanding,5%,20%,
    Finishing,3%,30%,
    """
  with_tool(() => {
    expect run_command("- --room 2", input: sheet)
      == CommandResult { stdout: saved_report("split_number"), stderr: split_number_note(2) }
    quoted = run_command("- --room 2", input: sheet.replace("1,5%,25%", "\"1,5%\",25%,"))
    expect quoted.stdout.contains("\nOutput: 0.732775 carts a period\n") and quoted.stderr == ""
  })
}

// Each of these is still two numbers when it's cut at its comma.
const comma_numbers: List<Text> = ["1,5%", "0,5%", "0,1", "1,0", "0,01", "1,1E-1", "1,0%"]
const other_numbers: List<Text> = ["0,1", "1", "25%", "1/2", "0.75"]

type CommaNumber = Size where it < comma_numbers.size
type OtherNumber = Size where it < other_numbers.size

// The row is typed once as it should be, and once with one number unquoted and no cell for its
// note.
test "wherever a decimal comma is left unquoted, the output is right or the row is noted" (
  unquoted: CommaNumber,
  others: [OtherNumber; 3],
  seed: u64,
) with scenarios {
  set_time_limit(120s)
  (count, option) = each((2, ""), (3, " --speeds"))
  split_at = each(0..count)
  var columns: List<(Text, Text, Text)> = [("station", "A", "A")]
  for at, heading in ["stop", "restart", "speed"][..count] {
    number = if at == split_at { comma_numbers[unquoted] } else { other_numbers[others[at]] }
    columns.push((heading, "\"{number}\"", if at == split_at { number } else { "\"{number}\"" }))
  }

  var rng = random.new(seed)
  rng.shuffle(edit columns)
  var start = "{columns.map(column => column.0).join(",")},notes\n"
  for name in ["B", "C"] {
    cells: List<Text> = columns.map(column => if column.0 == "station" { "{name}" } else { "1/2" })
    start.add("{cells.join(",")},\n")
  }

  command = "- --room 0 --exact{option}"
  with_tool(() => {
    meant = run_command(command, input: "{start}{columns.map(column => column.1).join(",")},")
    typed = run_command(command, input: "{start}{columns.map(column => column.2).join(",")}")
    expect meant.exit_code == 0 and meant.stderr == ""
    if typed.exit_code != 0 {
      expect not typed.stderr.contains("decimal comma")
    } else if typed.stderr != split_number_note(4) {
      expect between(typed.stdout, "Output = ", "\n") == between(meant.stdout, "Output = ", "\n")
    }
  })
}

test "the report says why today's placement can't be kept" with scenarios {
  with_tool(() => {
    expect run_command("- --room 2 --today 2+2", input: three_benches)
      == CommandResult { stdout: saved_report("today_too_large"), stderr: too_little_room(4) }
  })
}

test "a tie with a placement that doesn't fit is no gain" with scenarios {
  with_tool(() => {
    expect run_command(
      "- --room 0 --today 0+1",
      input: "station,stop,restart\nA,0,1\nB,5%,20%\nC,0,1\n",
    ) == CommandResult { stdout: saved_report("today_too_large_tied"), stderr: too_little_room(1) }
  })
}

test "a name that's on two lines, or has a tab, prints on one" with scenarios {
  sheet = "station;stop;restart\r\nCắt;2%;25%\r\n\"Chà \r\nnhám\";5%;20%\r\nSơn\tbóng;3%;30%\r\n"
  with_tool(() => {
    expect run_command("- --room 1", input: sheet)
      == CommandResult { stdout: saved_report("name_on_two_lines") }
  })
}

test "white space inside a name prints as it is, or as one space if it has a line break or a tab" (
  gaps: [Gap; 4],
) with scenarios {
  typed = gaps.map(gap => gap.text())
  shown = gaps.map(gap => if gap.has_break_or_tab() { " " } else { gap.text() })
  sheet = "station,stop,restart\nA,0,1\n\"{typed[0]}Chà{typed[1]}nhám{typed[2]}2{typed[3]}\",5%,20%\nC,0,1"
  with_tool(() => {
    report = run_command("- --room 0 --exact", input: sheet).stdout
    expect report.count("Chà{shown[1]}nhám{shown[2]}2") == report.count("Chà")
    expect report.contains("[0] Chà{shown[1]}nhám{shown[2]}2 [0]")
  })
}

test "names that look alike are repeats, and an invisible one is no name" with scenarios {
  repeat = "an earlier station has the same name"
  (rows, message) = each(
    ("Sand,2%,25%\nSand\u{200b},5%,20%\nFinish,3%,30%\n", "line 3: {repeat}"),
    ("Cutting,2%,25%\nFine sanding,5%,20%\nfine  sanding,3%,30%\n", "line 4: {repeat}"),
    (
      "Cutting,2%,25%\n\u{200b} \u{2060},5%,20%\nFinishing,3%,30%\n",
      "line 3: the station has no name",
    ),
  )
  with_tool(() => {
    expect run_command("- --room 1", input: "station,stop,restart\n{rows}") == refusal(message)
  })
}
