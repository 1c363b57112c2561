// The report with neither --speeds nor --today.
import server/scenarios { CommandResult, run_command, write_file }
import ../main { saved_report, with_tool }
import ./sheets { chairs, lone_sander }

// The sander works for 10 periods on average and is then broken for 4, or for 2 once improved.
test "a report that can be checked by hand" with scenarios {
  expected = saved_report("lone_sander")
  with_tool(() => {
    write_file("line.csv", lone_sander)
    expect run_command("line.csv --room 1 --repair-cut 1/2") == CommandResult { stdout: expected }
    expect run_command("- --room 1 --repair-cut 50%", input: lone_sander).stdout == expected
    expect run_command("line.csv --room 1 --repair-cut {each("0,5", "5E-1")}").stdout == expected
  })
}

// This report was worked out by a separate program that uses plain Gaussian elimination.
test "a four-station report in full" with scenarios {
  with_tool(() => {
    expect run_command("- --room 2", input: chairs)
      == CommandResult { stdout: saved_report("chairs") }
  })
}

test "README.md's first example in full" with scenarios {
  set_time_limit(120s)
  with_tool(() => {
    write_file("chairs.csv", chairs)
    expect run_command("chairs.csv --room 6")
      == CommandResult { stdout: saved_report("chairs_room_6") }
  })
}

// These fractions come from a separate program that uses plain Gaussian elimination.
test "--exact adds the results as fractions in lowest terms" with scenarios {
  stations = "station,stop,restart\nA,1/2,1/2\nB,1/2,1/4\nC,1/4,1\n"
  fractions = saved_report("exact_fractions")
  with_tool(() => {
    rounded = run_command("- --room 1 --repair-cut 1/2", input: stations).stdout
    expect rounded.starts_with("Best placement: A [1] B [0] C\nOutput: 0.297797 carts a period\n")
    expect run_command("- --room 1 --repair-cut 1/2 --exact", input: stations)
      == CommandResult { stdout: "{rounded}\n{fractions}" }
  })
}

test "it says so if no repair helps" with scenarios {
  with_tool(() => {
    printed = run_command("- --room 0 --repair-cut 0", input: lone_sander).stdout
    expect printed.contains("Best repair improvement: none adds output\n")
  })
}
