// The ways that a sheet can be saved: its separator, headings, empty rows and notations.
import csv
import server/scenarios { CommandResult, run_command, write_file }
import ../main { saved_report, with_tool }
import ./messages { refusal }
import ./sheets { SavedChance, SavedRow }

test "a sheet that's saved with Vietnamese settings" with scenarios {
  sheet = "\u{feff}station;stop;restart;ghi chú, nếu có\r\n"
    + "Cắt;0,02;0,25;\r\n"
    + "Chà nhám;5%;0.2;máy cũ\r\n"
    + ";;;\r\n"
    + "Lắp, dán;1/100;50,0%;\r\n"
    + "Sơn;2,5%;0,3;\r\n"
    + ";;;\r\n"
  with_tool(() => {
    write_file("line.csv", sheet)
    expect run_command("line.csv --room 2")
      == CommandResult { stdout: saved_report("vietnamese_settings") }
  })
}

test "a sheet with commas, quoted decimal commas and empty rows" with scenarios {
  sheet = "note; if any,station,stop,restart\n"
    + ",Cut; trim,\"0,02\",\"0,25\"\n"
    + " , ,\n"
    + ",Sand,\"5,0%\",0.2\n"
    + ",Finish,\"0,01\",\"1,000\"\n"
    + ",,,\n"
  with_tool(() => {
    expect run_command("- --room 1 --repair-cut 12,5%", input: sheet)
      == CommandResult { stdout: saved_report("quoted_decimal_commas") }
  })
}

test "a sheet with exponents, and quoted headings that have no-break spaces" with scenarios {
  sheet = "\"Restart\";\"Station\u{a0}\";\"\u{a0}Stop\"\n"
    + "2,5e-1;Cut;1E-05\n"
    + "2E1%;\"Sand; fine\";5E+00%\n"
    + "1,00E+00;Finish;0E-999\n"
  with_tool(() => {
    write_file("line.csv", sheet)
    expect run_command("line.csv --room 0 --exact --repair-cut 2E-1")
      == CommandResult { stdout: saved_report("exponents") }
  })
}

test "speeds in a sheet with semicolons, and both cuts" with scenarios {
  sheet = "Speed\u{a0};station;stop;restart\r\n"
    + "0,9;Cutting;0,02;0,25\r\n"
    + ";;;\r\n"
    + "80%;Sanding;0,05;0,4\r\n"
    + "7,5E-1;Finishing;0,01;0,6\r\n"
  with_tool(() => {
    write_file("line.csv", sheet)
    expect run_command("line.csv --room 3 --speeds --speed-cut 12,5% --repair-cut 50%")
      == CommandResult { stdout: saved_report("speeds_with_semicolons") }
  })
}

test "a sheet with look-alike and repeated headings, and a control code in a name" with scenarios {
  sheet = "station,stop\u{a0},stop,restart,unit,unit\n"
    + "Cutting,50%,2%,25%,h,h\n"
    + "Sand\u{7}ing,50%,5%,20%,h,h\n"
    + "Finishing,50%,3%,30%,h,h\n"
  with_tool(() => {
    expect run_command("- --room 1 --repair-cut 0", input: sheet)
      == CommandResult { stdout: saved_report("odd_headings") }
  })
}

test "a sheet with semicolons is refused for its own mistake" with scenarios {
  bad_stop = "stop must be a chance from 0 to 1, such as 0.05, 5% or 1/20"
  (sheet, message) = each(
    (
      "station;stop;repair\nCut;0,02;0,25\nSand;0,05;0,2\nFinish;0,01;0,5\n",
      "the first row has no column named restart",
    ),
    (
      "station;stop;restart\nCut;0,02;0,25\n;;\nSand;1/1.000;0,2\nFinish;0,01;0,5\n",
      "line 4: {bad_stop}",
    ),
    (
      "station;stop;restart\nCut;0,02;0,25\nSand;1E-1000;0,2\nFinish;0,01;0,5\n",
      "line 3: {bad_stop}",
    ),
    (
      "station;stop;restart;note\nCut;0,02;0,25;\nSand;0,05;0,2;\nFinish;0,01;0,5;\n;;;checked in May\n",
      "line 5: the station has no name",
    ),
  )
  with_tool(() => {
    write_file("line.csv", sheet)
    expect run_command("line.csv --room 1") == refusal(message)
  })
}

const plain_headings: List<Text> = ["station", "stop", "restart", "speed"]
const saved_headings: List<Text> = ["Speed\u{a0}", "Station\u{a0}", "\u{a0}stop", "restart"]

test "the report is the same however the sheet was saved" (
  rows: [SavedRow; 3],
  empty_cells_after: [u8; 3],
  cut: SavedChance,
  has_semicolons: Bool,
  has_byte_order_mark: Bool,
) with scenarios {
  set_time_limit(120s)

  // Without --speeds, both sheets leave out the speeds: the last column of one, and the other's
  // first.
  (options, left_out) = each(("--room 1 --repair-cut", 1), ("--room 0 --speeds --speed-cut", 0))
  var plain = csv.Writer.for_programs(',')
  var saved = csv.Writer.for_programs(if has_semicolons { ';' } else { ',' })
  plain.write_row(plain_headings[..4 - left_out])
  saved.write_row(saved_headings[left_out..])
  for at, SavedRow { stop, restart, speed } in rows {
    name = "Bàn {at}; cắt, dán"
    plain.write_row([name, stop.plain(), restart.plain(), speed.plain()][..4 - left_out])
    saved.write_row([speed.cell(), name, stop.cell(), restart.cell()][left_out..])
    if empty_cells_after[at] > 0 { saved.write_row(List.filled(empty_cells_after[at], "")) }
  }

  plain_sheet = plain.take_text()
  saved_sheet = "{if has_byte_order_mark { "\u{feff}" } else { "" }}{saved.take_text()}"
  with_tool(() => {
    expected = run_command("- --exact {options} {cut.plain()}", input: plain_sheet)
    expect expected.exit_code == 0
    expect run_command("- --exact {options} {cut.cell()}", input: saved_sheet) == expected
  })
}
