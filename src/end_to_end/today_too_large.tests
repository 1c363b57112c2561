// A placement today that has more spaces than the room.
import server/scenarios { CommandResult, run_command }
import ../main { saved_report, with_tool }
import ./messages { long_wait_warning, too_little_room }
import ./sheets { lone_sander, three_benches }

test "the report says why today's placement can't be kept" with scenarios {
  with_tool(() => {
    expect run_command("- --room 2 --today 2+2", input: three_benches)
      == CommandResult { stdout: saved_report("today_too_large"), stderr: too_little_room(4) }
  })
}

// The outputs are those in the table of 4 spaces in reports/today_best.txt.
test "today's placement is never kept if it doesn't fit, and moving may be a loss" with scenarios {
  (today, needed, output, gain) =
    each(("2+2", 4, "0.738219", "-0.014965"), ("4+0", 4, "0.727625", "-0.004371"))
  added =
    "Today's placement: {today}, {output} carts a period\nGain from moving: {gain} carts a period"
  reason = "Today's placement can't be kept: it has {needed} spaces, and the room holds 2"
  with_tool(() => {
    usual = run_command("- --room 2", input: three_benches).stdout
    expect run_command("- --room 2 --today {today}", input: three_benches) == CommandResult {
      stdout: usual.replace("Best repair", "{added}\n{reason}\nBest repair"),
      stderr: too_little_room(needed),
    }
  })
}

test "a tie with a placement that doesn't fit is no gain" with scenarios {
  with_tool(() => {
    expect run_command(
      "- --room 0 --today 0+1",
      input: "station,stop,restart\nA,0,1\nB,5%,20%\nC,0,1\n",
    ) == CommandResult { stdout: saved_report("today_too_large_tied"), stderr: too_little_room(1) }
  })
}

test "today's placement isn't kept on a tie either, if it doesn't fit" with scenarios {
  with_tool(() => {
    outcome = run_command("- --room 1 --today 1+1", input: lone_sander)
    expect outcome.exit_code == 0 and outcome.stderr == too_little_room(2)
    expect outcome.stdout.lines()[..6] == [
      "Best placement: Cắt [0] Chà nhám [0] Sơn",
      "Output: 0.714286 carts a period",
      "Left unused: 1 space, which would add no output",
      "Today's placement: 1+1, 0.714286 carts a period",
      "Gain from moving: none",
      "Today's placement can't be kept: it has 2 spaces, and the room holds 1",
    ]
  })
}

// No station ever stops, which keeps this quick.
test "a placement of over a thousand spaces is counted in plain digits" with scenarios {
  sheet = "station,stop,restart\nCutting,0,1\nSanding,0,1\nFinishing,0,1\n"
  with_tool(() => {
    expect run_command("- --room 1 --today 0600+600", input: sheet) == CommandResult {
      stdout: saved_report("today_1200_spaces"),
      stderr: too_little_room(1200) + long_wait_warning,
    }
  })
}
