// How stations' names are printed and compared.
import server/scenarios { CommandResult, run_command }
import ../main { saved_report, with_tool }
import ../samples { Gap }
import ./messages { refusal }
import ./sheets { lone_sander }

test "a name can't send control codes to the terminal" with scenarios {
  with_tool(() => {
    outcome = run_command("- --room 0", input: "{lone_sander}\u{1b}[2J,1/2,1/9\n")
    expect outcome.exit_code == 0 and not outcome.stdout.contains("\u{1b}")
  })
}

test "a name that's on two lines, or has a tab, prints on one" with scenarios {
  sheet = "station;stop;restart\r\nCắt;2%;25%\r\n\"Chà \r\nnhám\";5%;20%\r\nSơn\tbóng;3%;30%\r\n"
  with_tool(() => {
    expect run_command("- --room 1", input: sheet)
      == CommandResult { stdout: saved_report("name_on_two_lines") }
  })
}

test "white space inside a name prints as it is, or as one space if it has a line break or a tab" (
  gaps: [Gap; 4],
) with scenarios {
  typed = gaps.map(gap => gap.text())
  shown = gaps.map(gap => if gap.has_break_or_tab() { " " } else { gap.text() })
  sheet = "station,stop,restart\nA,0,1\n\"{typed[0]}Chà{typed[1]}nhám{typed[2]}2{typed[3]}\",5%,20%\nC,0,1"
  with_tool(() => {
    report = run_command("- --room 0 --exact", input: sheet).stdout
    expect report.count("Chà{shown[1]}nhám{shown[2]}2") == report.count("Chà")
    expect report.contains("[0] Chà{shown[1]}nhám{shown[2]}2 [0]")
  })
}

test "names that look alike are repeats, and an invisible one is no name" with scenarios {
  repeat = "an earlier station has the same name"
  (rows, message) = each(
    ("Sand,2%,25%\nSand\u{200b},5%,20%\nFinish,3%,30%\n", "line 3: {repeat}"),
    ("Cutting,2%,25%\nFine sanding,5%,20%\nfine  sanding,3%,30%\n", "line 4: {repeat}"),
    (
      "Cutting,2%,25%\n\u{200b} \u{2060},5%,20%\nFinishing,3%,30%\n",
      "line 3: the station has no name",
    ),
  )
  with_tool(() => {
    expect run_command("- --room 1", input: "station,stop,restart\n{rows}") == refusal(message)
  })
}
