import csv
import random
import server/scenarios { CommandResult, run_command, write_file }
import ./samples { Gap }

const lone_sander = "station,stop,restart\nCắt,0,1\nChà nhám,10%,1/4\nSơn,0,1\n"

fn with_tool(scene: fn()) {
  scenarios.run(main, autostart: false, files: [("line.csv", lone_sander)], scene)
}

// The sander works for 10 periods on average and is then broken for 4, or for 2 once improved.
test "a report that can be checked by hand" with scenarios {
  expected = """
    Best placement: Cắt [0] Chà nhám [0] Sơn
    Output: 0.714286 carts a period
    Left unused: 1 space, which would add no output
    Best repair improvement: Chà nhám, +0.119048 carts a period

    Each station's time, with the best placement
    Station   Working  Broken  Blocked  Starved
    Cắt        71.43%   0.00%   28.57%    0.00%
    Chà nhám   71.43%  28.57%    0.00%    0.00%
    Sơn        71.43%   0.00%    0.00%   28.57%

    If one station's repairs took 50.00% less time, with the best placement
    Station   Restart  Improved    Output       Gain
    Cắt       100.00%   100.00%  0.714286  +0.000000
    Chà nhám   25.00%    50.00%  0.833333  +0.119048
    Sơn       100.00%   100.00%  0.714286  +0.000000

    Every placement of 1 space, best first
    Spaces    Output  Mean blocked  Mean starved
    0+1     0.714286         9.52%         9.52%
    1+0     0.714286         9.52%         9.52%

    The best placement of each number of spaces, from none to 1
    Spaces    Output  Mean blocked  Mean starved
    0+0     0.714286         9.52%         9.52%
    0+1     0.714286         9.52%         9.52%

    """
  with_tool(() => {
    expect run_command("line.csv --room 1 --repair-cut 1/2") == CommandResult { stdout: expected }
    expect run_command("- --room 1 --repair-cut 50%", input: lone_sander).stdout == expected
    expect run_command("line.csv --room 1 --repair-cut {each("0,5", "5E-1")}").stdout == expected
  })
}

// This report was worked out by a separate program that uses plain Gaussian elimination.
test "a four-station report in full" with scenarios {
  stations = """
    station,stop,restart
    Cutting,2%,25%
    Sanding,5%,20%
    Assembly,1%,50%
    Finishing,3%,30%
    """
  expected = """
    Best placement: Cutting [0] Sanding [2] Assembly [0] Finishing
    Output: 0.717559 carts a period
    Best repair improvement: Sanding, +0.012850 carts a period

    Each station's time, with the best placement
    Station    Working  Broken  Blocked  Starved
    Cutting     71.76%   5.74%   22.50%    0.00%
    Sanding     71.76%  17.94%    4.74%    5.56%
    Assembly    71.76%   1.44%    6.86%   19.95%
    Finishing   71.76%   7.18%    0.00%   21.07%

    If one station's repairs took 10.00% less time, with the best placement
    Station    Restart  Improved    Output       Gain
    Cutting     25.00%    27.78%  0.721548  +0.003989
    Sanding     20.00%    22.22%  0.730409  +0.012850
    Assembly    50.00%    55.56%  0.718370  +0.000811
    Finishing   30.00%    33.33%  0.722138  +0.004579

    Every placement of 2 spaces, best first
    Spaces    Output  Mean blocked  Mean starved
    0+2+0   0.717559         8.53%        11.64%
    0+1+1   0.716967         8.14%        12.10%
    1+1+0   0.716237         8.93%        11.39%
    1+0+1   0.714501         8.60%        11.91%
    0+0+2   0.714281         7.97%        12.57%
    2+0+0   0.709486         9.57%        11.50%

    The best placement of each number of spaces, from none to 2
    Spaces    Output  Mean blocked  Mean starved
    0+0+0   0.693814         9.89%        12.93%
    0+1+0   0.707635         9.10%        12.18%
    0+2+0   0.717559         8.53%        11.64%

    """
  with_tool(() => {
    expect run_command("- --room 2", input: stations) == CommandResult { stdout: expected }
  })
}

// These fractions come from a separate program that uses plain Gaussian elimination.
test "--exact adds the results as fractions in lowest terms" with scenarios {
  stations = "station,stop,restart\nA,1/2,1/2\nB,1/2,1/4\nC,1/4,1\n"
  fractions = """
    Exact fractions
    Output = 7936/26649
    A working = 7936/26649
    A broken = 7936/26649
    A blocked = 10777/26649
    A starved = 0
    Output with A improved = 4664/14683
    B working = 7936/26649
    B broken = 15872/26649
    B blocked = 37/1269
    B starved = 688/8883
    Output with B improved = 2560/6281
    C working = 7936/26649
    C broken = 1984/26649
    C blocked = 0
    C starved = 16729/26649
    Output with C improved = 7936/26649
    1+0 output = 7936/26649
    1+0 mean blocked = 11554/79947
    1+0 mean starved = 18793/79947
    0+1 output = 7205/25948
    0+1 mean blocked = 2887/19461
    0+1 mean starved = 2181/7984
    0+0 output = 80/293
    0+0 mean blocked = 46/293
    0+0 mean starved = 241/879
    """
  with_tool(() => {
    rounded = run_command("- --room 1 --repair-cut 1/2", input: stations).stdout
    expect rounded.starts_with("Best placement: A [1] B [0] C\nOutput: 0.297797 carts a period\n")
    expect run_command("- --room 1 --repair-cut 1/2 --exact", input: stations)
      == CommandResult { stdout: "{rounded}\n{fractions}\n" }
  })
}

test "it says so if no repair helps" with scenarios {
  with_tool(() => {
    printed = run_command("line.csv --room 0 --repair-cut 0").stdout
    expect printed.contains("Best repair improvement: none adds output\n")
  })
}

test "a name can't send control codes to the terminal" with scenarios {
  with_tool(() => {
    outcome = run_command("- --room 0", input: "{lone_sander}\u{1b}[2J,1/2,1/9\n")
    expect outcome.exit_code == 0 and not outcome.stdout.contains("\u{1b}")
  })
}

const warning =
  "carts: this may take a long time to solve exactly; less room or fewer digits is quicker\n"

test "a large room gets a warning, and is still solved" with scenarios {
  with_tool(() => {
    outcome = run_command("- --room 10", input: "{lone_sander}Packing,0,1\n")
    expect outcome.stderr == warning
    expect outcome.exit_code == 0 and outcome.stdout.contains("Left unused: 10 spaces")
  })
}

// Only the sander ever stops, which keeps this quick. If all four did, it would take over a minute.
test "a spreadsheet's 15 digits get the warning with less room" with scenarios {
  stations = """
    station,stop,restart
    Cutting,0,0.243902439024391
    Sanding,0.052631578947368,0.196078431372549
    Assembly,0,0.476190476190476
    Finishing,0,0.294117647058824
    """
  with_tool(() => {
    expect run_command("- --room 9", input: stations).stderr == warning
  })
}

// Once every station can stop, a thousand digits in any of these places make a long wait.
test "one long number brings the warning, wherever it is" with scenarios {
  set_time_limit(120s)
  (count, room) = each((3, 12), (4, 6))
  (sander, place) = (each(0..count), each(0..3))
  is_long = each(false, true)
  var numbers: List<Text> = ["0.1", "0.2", "0.3"]
  if is_long { numbers[place].add("7".repeat(1000)) }

  var stations = "station,stop,restart\n"
  for at in 0..count {
    stations.add(if at == sander { "{at},{numbers[0]},{numbers[1]}\n" } else { "{at},0,1\n" })
  }

  with_tool(() => {
    outcome = run_command("- --room {room} --repair-cut {numbers[2]}", input: stations)
    expect outcome.exit_code == 0 and outcome.stderr == if is_long { warning } else { "" }
  })
}

fn refusal(message: Str) -> CommandResult {
  CommandResult { exit_code: 1, stderr: "carts: {message}\n" }
}

test "stations that can't be read exit with 1" with scenarios {
  with_tool(() => {
    expect run_command("x --room 1") == refusal("\"x\": no such file or folder")
    expect run_command("- --room 1") == refusal("expected 3 or 4 stations, but found 0")
    expect run_command("- --room 1", input: "{lone_sander}Packing,5,1")
      == refusal("line 5: stop must be a chance from 0 to 1, such as 0.05, 5% or 1/20")

    write_file("old.csv", [0x53, 0xf5, 0x6e])
    expect run_command("old.csv --room 1") == refusal("the stations have to be in UTF-8")
  })
}

test "a wrong command line exits with 2" with scenarios {
  arguments = each("", "--room -1", "--room some", "--room 1 --repair-cut 10")
  with_tool(() => {
    outcome = run_command("line.csv {arguments}")
    expect outcome.exit_code == 2 and outcome.stdout == ""
  })
}

test "a sheet that's saved with Vietnamese settings" with scenarios {
  sheet = "\u{feff}station;stop;restart;ghi chú, nếu có\r\n"
    + "Cắt;0,02;0,25;\r\n"
    + "Chà nhám;5%;0.2;máy cũ\r\n"
    + ";;;\r\n"
    + "Lắp, dán;1/100;50,0%;\r\n"
    + "Sơn;2,5%;0,3;\r\n"
    + ";;;\r\n"
  expected = """
    Best placement: Cắt [0] Chà nhám [2] Lắp, dán [0] Sơn
    Output: 0.723393 carts a period
    Best repair improvement: Chà nhám, +0.013101 carts a period

    Each station's time, with the best placement
    Station   Working  Broken  Blocked  Starved
    Cắt        72.34%   5.79%   21.87%    0.00%
    Chà nhám   72.34%  18.08%    3.97%    5.61%
    Lắp, dán   72.34%   1.45%    5.76%   20.45%
    Sơn        72.34%   6.03%    0.00%   21.63%

    If one station's repairs took 10.00% less time, with the best placement
    Station   Restart  Improved    Output       Gain
    Cắt        25.00%    27.78%  0.727464  +0.004071
    Chà nhám   20.00%    22.22%  0.736494  +0.013101
    Lắp, dán   50.00%    55.56%  0.724205  +0.000812
    Sơn        30.00%    33.33%  0.727241  +0.003848

    Every placement of 2 spaces, best first
    Spaces    Output  Mean blocked  Mean starved
    0+2+0   0.723393         7.90%        11.92%
    1+1+0   0.723051         8.24%        11.62%
    0+1+1   0.722538         7.58%        12.34%
    1+0+1   0.720944         7.99%        12.10%
    0+0+2   0.719555         7.47%        12.78%
    2+0+0   0.717338         8.83%        11.67%

    The best placement of each number of spaces, from none to 2
    Spaces    Output  Mean blocked  Mean starved
    0+0+0   0.701517         9.17%        13.08%
    0+1+0   0.714332         8.42%        12.40%
    0+2+0   0.723393         7.90%        11.92%

    """
  with_tool(() => {
    write_file("line.csv", sheet)
    expect run_command("line.csv --room 2") == CommandResult { stdout: expected }
  })
}

test "a sheet with commas, quoted decimal commas and empty rows" with scenarios {
  sheet = "note; if any,station,stop,restart\n"
    + ",Cut; trim,\"0,02\",\"0,25\"\n"
    + " , ,\n"
    + ",Sand,\"5,0%\",0.2\n"
    + ",Finish,\"0,01\",\"1,000\"\n"
    + ",,,\n"
  expected = """
    Best placement: Cut; trim [1] Sand [0] Finish
    Output: 0.757402 carts a period
    Best repair improvement: Sand, +0.018231 carts a period

    Each station's time, with the best placement
    Station    Working  Broken  Blocked  Starved
    Cut; trim   75.74%   6.06%   18.20%    0.00%
    Sand        75.74%  18.94%    0.71%    4.62%
    Finish      75.74%   0.76%    0.00%   23.50%

    If one station's repairs took 12.50% less time, with the best placement
    Station    Restart  Improved    Output       Gain
    Cut; trim   25.00%    28.57%  0.762962  +0.005559
    Sand        20.00%    22.86%  0.775633  +0.018231
    Finish     100.00%   100.00%  0.757402  +0.000000

    Every placement of 1 space, best first
    Spaces    Output  Mean blocked  Mean starved
    1+0     0.757402         6.30%         9.37%
    0+1     0.752709         6.26%         9.94%

    The best placement of each number of spaces, from none to 1
    Spaces    Output  Mean blocked  Mean starved
    0+0     0.748049         6.64%        10.08%
    1+0     0.757402         6.30%         9.37%

    """
  with_tool(() => {
    expect run_command("- --room 1 --repair-cut 12,5%", input: sheet)
      == CommandResult { stdout: expected }
  })
}

test "a sheet with exponents, and quoted headings that have no-break spaces" with scenarios {
  sheet = "\"Restart\";\"Station\u{a0}\";\"\u{a0}Stop\"\n"
    + "2,5e-1;Cut;1E-05\n"
    + "2E1%;\"Sand; fine\";5E+00%\n"
    + "1,00E+00;Finish;0E-999\n"
  expected = """
    Best placement: Cut [0] Sand; fine [0] Finish
    Output: 0.799975 carts a period
    Best repair improvement: Sand; fine, +0.033331 carts a period

    Each station's time, with the best placement
    Station     Working  Broken  Blocked  Starved
    Cut          80.00%   0.00%   20.00%    0.00%
    Sand; fine   80.00%  20.00%    0.00%    0.00%
    Finish       80.00%   0.00%    0.00%   20.00%

    If one station's repairs took 20.00% less time, with the best placement
    Station     Restart  Improved    Output       Gain
    Cut          25.00%    31.25%  0.799980  +0.000005
    Sand; fine   20.00%    25.00%  0.833306  +0.033331
    Finish      100.00%   100.00%  0.799975  +0.000000

    Every placement of 0 spaces, best first
    Spaces    Output  Mean blocked  Mean starved
    0+0     0.799975         6.67%         6.67%

    The best placement of each number of spaces, from none to 0
    Spaces    Output  Mean blocked  Mean starved
    0+0     0.799975         6.67%         6.67%

    Exact fractions
    Output = 800000/1000031
    Cut working = 800000/1000031
    Cut broken = 32/1000031
    Cut blocked = 199999/1000031
    Cut starved = 0
    Output with Cut improved = 4500000/5625139
    Sand; fine working = 800000/1000031
    Sand; fine broken = 200000/1000031
    Sand; fine blocked = 0
    Sand; fine starved = 31/1000031
    Output with Sand; fine improved = 437500/525017
    Finish working = 800000/1000031
    Finish broken = 0
    Finish blocked = 0
    Finish starved = 200031/1000031
    Output with Finish improved = 800000/1000031
    0+0 output = 800000/1000031
    0+0 mean blocked = 199999/3000093
    0+0 mean starved = 200062/3000093

    """
  with_tool(() => {
    write_file("line.csv", sheet)
    expect run_command("line.csv --room 0 --exact --repair-cut 2E-1")
      == CommandResult { stdout: expected }
  })
}

test "a sheet with semicolons is refused for its own mistake" with scenarios {
  bad_stop = "stop must be a chance from 0 to 1, such as 0.05, 5% or 1/20"
  (sheet, message) = each(
    (
      "station;stop;repair\nCut;0,02;0,25\nSand;0,05;0,2\nFinish;0,01;0,5\n",
      "the first row has no column named restart",
    ),
    (
      "station;stop;restart\nCut;0,02;0,25\n;;\nSand;1/1.000;0,2\nFinish;0,01;0,5\n",
      "line 4: {bad_stop}",
    ),
    (
      "station;stop;restart\nCut;0,02;0,25\nSand;1E-1000;0,2\nFinish;0,01;0,5\n",
      "line 3: {bad_stop}",
    ),
    (
      "station;stop;restart;note\nCut;0,02;0,25;\nSand;0,05;0,2;\nFinish;0,01;0,5;\n;;;checked in May\n",
      "line 5: the station has no name",
    ),
  )
  with_tool(() => {
    write_file("line.csv", sheet)
    expect run_command("line.csv --room 1") == refusal(message)
  })
}

test "a repair cut with two marks or a long exponent exits with 2" with scenarios {
  cut = each("0.012,5", "1E-1000", "1/1,000", "1E1")
  with_tool(() => {
    write_file("line.csv", "station;stop;restart\nCut;0,02;0,25\nSand;0,05;0,2\nFinish;0,01;0,5\n")
    outcome = run_command("line.csv --room 1 --repair-cut {cut}")
    expect outcome.exit_code == 2 and outcome.stdout == "" and outcome.stderr.contains("repair-cut")
  })
}

type Notation = decimal | percent | ratio | exponent | exponent_percent
type Thousandths = Int where 1 <= it <= 1000
data SavedChance { thousandths: Thousandths, notation: Notation, has_comma: Bool }

fn SavedChance.cell(self) -> Text {
  count = @thousandths
  written = match @notation {
    :decimal => "{count / 1000}.{(count % 1000).zero_pad(3)}"
    :percent => "{count / 10}.{count % 10}%"
    :ratio => "{count}/1000"
    :exponent => "{count / 100}.{(count % 100).zero_pad(2)}E-01"
    :exponent_percent => "0.{count.zero_pad(4)}e+3%"
  }

  if @has_comma { written.replace(".", ",") } else { written }
}

data SavedRow { stop: SavedChance, restart: SavedChance, empty_cells_after: u8 }

test "the report is the same however the sheet was saved" (
  rows: [SavedRow; 3],
  cut: SavedChance,
  has_semicolons: Bool,
) with scenarios {
  var plain = "station,stop,restart\n"
  var writer = csv.Writer.for_programs(if has_semicolons { ';' } else { ',' })
  writer.write_row(["Station\u{a0}", "\u{a0}stop", "restart"])
  for at, row in rows {
    name = "Bàn {at}; cắt, dán"
    plain.add("\"{name}\",{row.stop.thousandths}/1000,{row.restart.thousandths}/1000\n")
    writer.write_row([name, row.stop.cell(), row.restart.cell()])
    if row.empty_cells_after > 0 { writer.write_row(List.filled(row.empty_cells_after, "")) }
  }

  saved = "\u{feff}{writer.take_text()}"
  with_tool(() => {
    expected = run_command("- --room 1 --exact --repair-cut {cut.thousandths}/1000", input: plain)
    expect expected.exit_code == 0
    expect run_command("- --room 1 --exact --repair-cut {cut.cell()}", input: saved) == expected
  })
}

test "without --speeds, a speed column only brings a note" with scenarios {
  sheet =
    "station,stop,restart,speed\nCutting,2%,25%,quick\nSanding,5%,20%,1/2\nFinishing,3%,30%,\n"
  expected = """
    Best placement: Cutting [1] Sanding [1] Finishing
    Output: 0.723254 carts a period
    Best repair improvement: Sanding, +0.013120 carts a period

    Each station's time, with the best placement
    Station    Working  Broken  Blocked  Starved
    Cutting     72.33%   5.79%   21.89%    0.00%
    Sanding     72.33%  18.08%    5.27%    4.32%
    Finishing   72.33%   7.23%    0.00%   20.44%

    If one station's repairs took 10.00% less time, with the best placement
    Station    Restart  Improved    Output       Gain
    Cutting     25.00%    27.78%  0.727208  +0.003954
    Sanding     20.00%    22.22%  0.736375  +0.013120
    Finishing   30.00%    33.33%  0.728197  +0.004943

    Every placement of 2 spaces, best first
    Spaces    Output  Mean blocked  Mean starved
    1+1     0.723254         9.05%         8.26%
    0+2     0.723140         8.63%         8.69%
    2+0     0.718537         9.76%         8.08%

    The best placement of each number of spaces, from none to 2
    Spaces    Output  Mean blocked  Mean starved
    0+0     0.702800        10.27%         9.38%
    0+1     0.714534         9.33%         8.98%
    1+1     0.723254         9.05%         8.26%

    """
  note = "carts: the speed column is ignored; --speeds would use it\n"
  with_tool(() => {
    expect run_command("- --room 2", input: sheet)
      == CommandResult { stdout: expected, stderr: note }
  })
}

test "with --speeds, a missing column or a bad speed exits with 1" with scenarios {
  sheet = "station,stop,restart,speed\nCutting,2%,25%,1\nSanding,5%,20%,0\nFinishing,3%,30%,1\n"
  with_tool(() => {
    expect run_command("line.csv --room 1 --speeds")
      == refusal("the first row has no column named speed")
    expect run_command("- --room 1 --speeds", input: sheet)
      == refusal("line 3: speed must be above 0 and at most 1, such as 0.75, 75% or 3/4")
  })
}

test "with --speeds, a slow station sets the output and is the bottleneck" with scenarios {
  sheet = "station,stop,restart,speed\nCutting,0,1,1\nSanding,0,1,4/6\nFinishing,0,1,1\n"
  with_tool(() => {
    outcome = run_command("- --room 1 --speeds --exact", input: sheet)
    expect outcome.stdout.contains("\nOutput: 0.666667 carts a period\n") and outcome.stderr == ""
    expect outcome.stdout.contains("\nBottleneck: Sanding, 0.666667 carts a period on its own\n\n")
    expect outcome.stdout.contains("\nOutput = 2/3\nBottleneck output = 2/3\n")
  })
}

test "a slow Assembly's report in full" with scenarios {
  sheet = """
    station,stop,restart,speed
    Cutting,2%,25%,1
    Sanding,5%,20%,1
    Assembly,1%,50%,4/6
    Finishing,3%,30%,1
    """
  expected = """
    Best placement: Cutting [0] Sanding [2] Assembly [0] Finishing
    Output: 0.560913 carts a period
    Best repair improvement: Sanding, +0.006900 carts a period
    Best speed improvement: Assembly, +0.044449 carts a period
    Bottleneck: Assembly, 0.653595 carts a period on its own

    Each station's time, with the best placement
    Station    Working  Broken  Blocked  Starved
    Cutting     56.09%   4.49%   39.42%    0.00%
    Sanding     56.09%  14.02%   25.54%    4.35%
    Assembly    84.14%   1.68%    4.73%    9.45%
    Finishing   56.09%   5.61%    0.00%   38.30%

    If one station's repairs took 10.00% less time, with the best placement
    Station    Restart  Improved    Output       Gain
    Cutting     25.00%    27.78%  0.562954  +0.002042
    Sanding     20.00%    22.22%  0.567813  +0.006900
    Assembly    50.00%    55.56%  0.561793  +0.000880
    Finishing   30.00%    33.33%  0.563859  +0.002946

    If one station's carts took 10.00% less time, with the best placement
    Station      Speed  Improved    Output       Gain
    Cutting    100.00%   100.00%  0.560913  +0.000000
    Sanding    100.00%   100.00%  0.560913  +0.000000
    Assembly    66.67%    74.07%  0.605362  +0.044449
    Finishing  100.00%   100.00%  0.560913  +0.000000

    Every placement of 2 spaces, best first
    Spaces    Output  Mean blocked  Mean starved
    0+2+0   0.560913        17.42%        13.02%
    0+1+1   0.555217        17.29%        13.87%
    1+1+0   0.550769        18.36%        13.34%
    1+0+1   0.540264        18.52%        14.48%
    0+0+2   0.539020        17.97%        15.20%
    2+0+0   0.535166        19.50%        14.14%

    The best placement of each number of spaces, from none to 2
    Spaces    Output  Mean blocked  Mean starved
    0+0+0   0.524221        19.53%        15.46%
    0+1+0   0.545651        18.30%        14.04%
    0+2+0   0.560913        17.42%        13.02%

    """
  with_tool(() => {
    write_file("line.csv", sheet)
    expect run_command("line.csv --room 2 --speeds") == CommandResult { stdout: expected }
  })
}

test "a bad speed cut, or one without --speeds, exits with 2" with scenarios {
  (arguments, message) = each(
    ("--speed-cut 20%", "--speed-cut needs --speeds"),
    ("--speed-cut 10%", "--speed-cut needs --speeds"),
    ("--speeds --speed-cut 10", "--speed-cut must be from 0 to 1"),
    ("--speeds --speed-cut 0.012,5", "--speed-cut must be from 0 to 1"),
    ("--speeds --speed-cut=", "--speed-cut must be from 0 to 1"),
  )
  sheet = "station,stop,restart,speed\nCutting,2%,25%,1\nSanding,5%,20%,1\nAssembly,1%,50%,4/6\nFinishing,3%,30%,1\n"
  with_tool(() => {
    outcome = run_command("- --room 1 {arguments}", input: sheet)
    expect outcome.exit_code == 2 and outcome.stdout == "" and outcome.stderr.contains(message)
  })
}

test "a lone slow station's report, with its fractions" with scenarios {
  sheet = """
    station,stop,restart,speed
    Cutting,0,1,1
    Sanding,0,1,1/2
    Finishing,0,1,1
    """
  expected = """
    Best placement: Cutting [0] Sanding [0] Finishing
    Output: 0.500000 carts a period
    Left unused: 1 space, which would add no output
    Best repair improvement: none adds output
    Best speed improvement: Sanding, +0.055556 carts a period
    Bottleneck: Sanding, 0.500000 carts a period on its own

    Each station's time, with the best placement
    Station    Working  Broken  Blocked  Starved
    Cutting     50.00%   0.00%   50.00%    0.00%
    Sanding    100.00%   0.00%    0.00%    0.00%
    Finishing   50.00%   0.00%    0.00%   50.00%

    If one station's repairs took 10.00% less time, with the best placement
    Station    Restart  Improved    Output       Gain
    Cutting    100.00%   100.00%  0.500000  +0.000000
    Sanding    100.00%   100.00%  0.500000  +0.000000
    Finishing  100.00%   100.00%  0.500000  +0.000000

    If one station's carts took 10.00% less time, with the best placement
    Station      Speed  Improved    Output       Gain
    Cutting    100.00%   100.00%  0.500000  +0.000000
    Sanding     50.00%    55.56%  0.555556  +0.055556
    Finishing  100.00%   100.00%  0.500000  +0.000000

    Every placement of 1 space, best first
    Spaces    Output  Mean blocked  Mean starved
    0+1     0.500000        16.67%        16.67%
    1+0     0.500000        16.67%        16.67%

    The best placement of each number of spaces, from none to 1
    Spaces    Output  Mean blocked  Mean starved
    0+0     0.500000        16.67%        16.67%
    0+1     0.500000        16.67%        16.67%

    Exact fractions
    Output = 1/2
    Bottleneck output = 1/2
    Cutting working = 1/2
    Cutting broken = 0
    Cutting blocked = 1/2
    Cutting starved = 0
    Output with Cutting improved = 1/2
    Output with Cutting faster = 1/2
    Sanding working = 1
    Sanding broken = 0
    Sanding blocked = 0
    Sanding starved = 0
    Output with Sanding improved = 1/2
    Output with Sanding faster = 5/9
    Finishing working = 1/2
    Finishing broken = 0
    Finishing blocked = 0
    Finishing starved = 1/2
    Output with Finishing improved = 1/2
    Output with Finishing faster = 1/2
    0+1 output = 1/2
    0+1 mean blocked = 1/6
    0+1 mean starved = 1/6
    1+0 output = 1/2
    1+0 mean blocked = 1/6
    1+0 mean starved = 1/6
    0+0 output = 1/2
    0+0 mean blocked = 1/6
    0+0 mean starved = 1/6

    """
  with_tool(() => {
    write_file("line.csv", sheet)
    expect run_command("line.csv --room 1 --speeds --exact") == CommandResult { stdout: expected }
  })
}

test "two equally slow stations, and a speed cut of a quarter" with scenarios {
  sheet = """
    station,stop,restart,speed
    Cutting,0,1,1/2
    Sanding,0,1,1
    Finishing,0,1,1/2
    """
  expected = """
    Best placement: Cutting [0] Sanding [0] Finishing
    Output: 0.375000 carts a period
    Best repair improvement: none adds output
    Best speed improvement: Cutting, +0.059783 carts a period
    Bottleneck: Cutting, 0.500000 carts a period on its own

    Each station's time, with the best placement
    Station    Working  Broken  Blocked  Starved
    Cutting     75.00%   0.00%   25.00%    0.00%
    Sanding     37.50%   0.00%   25.00%   37.50%
    Finishing   75.00%   0.00%    0.00%   25.00%

    If one station's repairs took 10.00% less time, with the best placement
    Station    Restart  Improved    Output       Gain
    Cutting    100.00%   100.00%  0.375000  +0.000000
    Sanding    100.00%   100.00%  0.375000  +0.000000
    Finishing  100.00%   100.00%  0.375000  +0.000000

    If one station's carts took 25.00% less time, with the best placement
    Station      Speed  Improved    Output       Gain
    Cutting     50.00%    66.67%  0.434783  +0.059783
    Sanding    100.00%   100.00%  0.375000  +0.000000
    Finishing   50.00%    66.67%  0.434783  +0.059783

    Every placement of 0 spaces, best first
    Spaces    Output  Mean blocked  Mean starved
    0+0     0.375000        16.67%        20.83%

    The best placement of each number of spaces, from none to 0
    Spaces    Output  Mean blocked  Mean starved
    0+0     0.375000        16.67%        20.83%

    Exact fractions
    Output = 3/8
    Bottleneck output = 1/2
    Cutting working = 3/4
    Cutting broken = 0
    Cutting blocked = 1/4
    Cutting starved = 0
    Output with Cutting improved = 3/8
    Output with Cutting faster = 10/23
    Sanding working = 3/8
    Sanding broken = 0
    Sanding blocked = 1/4
    Sanding starved = 3/8
    Output with Sanding improved = 3/8
    Output with Sanding faster = 3/8
    Finishing working = 3/4
    Finishing broken = 0
    Finishing blocked = 0
    Finishing starved = 1/4
    Output with Finishing improved = 3/8
    Output with Finishing faster = 10/23
    0+0 output = 3/8
    0+0 mean blocked = 1/6
    0+0 mean starved = 5/24

    """
  with_tool(() => {
    write_file("line.csv", sheet)
    expect run_command("line.csv --room 0 --speeds --speed-cut 1/4 --exact")
      == CommandResult { stdout: expected }
  })
}

test "speeds in a sheet with semicolons, and both cuts" with scenarios {
  sheet = "Speed\u{a0};station;stop;restart\r\n"
    + "0,9;Cutting;0,02;0,25\r\n"
    + ";;;\r\n"
    + "80%;Sanding;0,05;0,4\r\n"
    + "7,5E-1;Finishing;0,01;0,6\r\n"
  expected = """
    Best placement: Cutting [1] Sanding [2] Finishing
    Output: 0.630355 carts a period
    Best repair improvement: Sanding, +0.028981 carts a period
    Best speed improvement: Sanding, +0.041215 carts a period
    Bottleneck: Sanding, 0.711111 carts a period on its own

    Each station's time, with the best placement
    Station    Working  Broken  Blocked  Starved
    Cutting     70.04%   5.60%   24.36%    0.00%
    Sanding     78.79%   9.85%    6.02%    5.34%
    Finishing   84.05%   1.40%    0.00%   14.55%

    If one station's repairs took 50.00% less time, with the best placement
    Station    Restart  Improved    Output       Gain
    Cutting     25.00%    50.00%  0.645712  +0.015357
    Sanding     40.00%    80.00%  0.659337  +0.028981
    Finishing   60.00%   100.00%  0.633022  +0.002667

    If one station's carts took 12.50% less time, with the best placement
    Station     Speed  Improved    Output       Gain
    Cutting    90.00%   100.00%  0.640105  +0.009749
    Sanding    80.00%    91.43%  0.671570  +0.041215
    Finishing  75.00%    85.71%  0.658457  +0.028102

    Every placement of 3 spaces, best first
    Spaces    Output  Mean blocked  Mean starved
    1+2     0.630355        10.13%         6.63%
    2+1     0.619562        11.79%         6.39%
    0+3     0.617373         9.56%         8.91%
    3+0     0.581100        15.61%         7.65%

    The best placement of each number of spaces, from none to 3
    Spaces    Output  Mean blocked  Mean starved
    0+0     0.544340        16.32%        11.80%
    0+1     0.588269        12.25%        10.06%
    1+1     0.610917        11.95%         7.37%
    1+2     0.630355        10.13%         6.63%

    """
  with_tool(() => {
    write_file("line.csv", sheet)
    expect run_command("line.csv --room 3 --speeds --speed-cut 12,5% --repair-cut 50%")
      == CommandResult { stdout: expected }
  })
}

test "with every speed 1, no quicker work adds output" with scenarios {
  sheet = """
    station,stop,restart,speed
    Cutting,2%,25%,1
    Sanding,5%,20%,100%
    Finishing,3%,30%,4/4
    """
  expected = """
    Best placement: Cutting [1] Sanding [1] Finishing
    Output: 0.723254 carts a period
    Best repair improvement: Sanding, +0.013120 carts a period
    Best speed improvement: none adds output
    Bottleneck: Sanding, 0.800000 carts a period on its own

    Each station's time, with the best placement
    Station    Working  Broken  Blocked  Starved
    Cutting     72.33%   5.79%   21.89%    0.00%
    Sanding     72.33%  18.08%    5.27%    4.32%
    Finishing   72.33%   7.23%    0.00%   20.44%

    If one station's repairs took 10.00% less time, with the best placement
    Station    Restart  Improved    Output       Gain
    Cutting     25.00%    27.78%  0.727208  +0.003954
    Sanding     20.00%    22.22%  0.736375  +0.013120
    Finishing   30.00%    33.33%  0.728197  +0.004943

    If one station's carts took 10.00% less time, with the best placement
    Station      Speed  Improved    Output       Gain
    Cutting    100.00%   100.00%  0.723254  +0.000000
    Sanding    100.00%   100.00%  0.723254  +0.000000
    Finishing  100.00%   100.00%  0.723254  +0.000000

    Every placement of 2 spaces, best first
    Spaces    Output  Mean blocked  Mean starved
    1+1     0.723254         9.05%         8.26%
    0+2     0.723140         8.63%         8.69%
    2+0     0.718537         9.76%         8.08%

    The best placement of each number of spaces, from none to 2
    Spaces    Output  Mean blocked  Mean starved
    0+0     0.702800        10.27%         9.38%
    0+1     0.714534         9.33%         8.98%
    1+1     0.723254         9.05%         8.26%

    """
  with_tool(() => {
    write_file("line.csv", sheet)
    expect run_command("line.csv --room 2 --speeds") == CommandResult { stdout: expected }
  })
}

data SavedSlowRow { stop: SavedChance, restart: SavedChance, speed: SavedChance }

test "the report with speeds is the same however the sheet was saved" (
  rows: [SavedSlowRow; 3],
  cut: SavedChance,
  has_semicolons: Bool,
) with scenarios {
  set_time_limit(120s)
  var plain = "station,stop,restart,speed\n"
  var writer = csv.Writer.for_programs(if has_semicolons { ';' } else { ',' })
  writer.write_row(["Speed\u{a0}", "station", "stop", "restart"])
  for at, SavedSlowRow { stop, restart, speed } in rows {
    plain.add("{at},{stop.thousandths}/1000,{restart.thousandths}/1000,{speed.thousandths}/1000\n")
    writer.write_row([speed.cell(), "{at}", stop.cell(), restart.cell()])
  }

  saved = writer.take_text()
  command = "- --room 0 --speeds --exact --speed-cut"
  with_tool(() => {
    expected = run_command("{command} {cut.thousandths}/1000", input: plain)
    expect expected.exit_code == 0
    expect run_command("{command} {cut.cell()}", input: saved) == expected
  })
}

test "with every speed 1, --speeds only adds to the report" (rows: [SavedSlowRow; 3])
    with scenarios {
  set_time_limit(120s)
  var sheet = "station;stop;restart;speed\n"
  for at, row in rows {
    sheet.add("{at};{row.stop.cell()};{row.restart.cell()};{at + 1}/{at + 1}\n")
  }

  with_tool(() => {
    outcome = run_command("- --room 2 --exact --speeds", input: sheet)
    expect outcome.exit_code == 0
    sections =
      outcome.stdout.split_text("\n\n").filter(section => not section.contains("carts took"))
    added = ["Best speed improvement: none", "Bottleneck", " faster = "]
    kept = sections.join("\n\n").lines().filter(text => not added.any(mark => text.contains(mark)))
    expect kept == run_command("- --room 2 --exact", input: sheet).stdout.lines()
  })
}

// Only the sander ever stops or is slow, which keeps this quick.
test "with --speeds, a long speed or speed cut brings the warning" with scenarios {
  set_time_limit(120s)
  long = "0.{"7".repeat(1000)}"
  (speed, cut, expected) = each(("0.7", "0.1", ""), (long, "0.1", warning), ("0.7", long, warning))
  sheet = "station,stop,restart,speed\nA,0,1,1\nB,0.1,0.2,{speed}\nC,0,1,1\nD,0,1,1\n"
  with_tool(() => {
    outcome = run_command("- --room 4 --speeds --speed-cut {cut}", input: sheet)
    expect outcome.exit_code == 0 and outcome.stderr == expected
  })
}

test "a slow station brings the warning with less room" with scenarios {
  (speed, expected) = each(("1", ""), ("0.77777", warning))
  sheet = "station,stop,restart,speed\nA,0,1,1\nB,0.11111,0.22222,{speed}\nC,0,0.3,1\nD,0,1,1\n"
  with_tool(() => {
    outcome = run_command("- --room 9 --speeds", input: sheet)
    expect outcome.exit_code == 0 and outcome.stderr == expected
  })
}

// The two printed outputs differ by 0.001094, but the gain is rounded from the exact difference.
test "--today adds today's output and the gain from moving" with scenarios {
  sheet = """
    station,stop,restart
    Cutting,2%,25%
    Sanding,5%,20%
    Assembly,1%,50%
    Finishing,3%,30%
    """
  expected = """
    Best placement: Cutting [1] Sanding [2] Assembly [1] Finishing
    Output: 0.733389 carts a period
    Today's placement: 1+1+2, 0.732295 carts a period
    Gain from moving: +0.001095 carts a period
    Best repair improvement: Sanding, +0.013340 carts a period

    Each station's time, with the best placement
    Station    Working  Broken  Blocked  Starved
    Cutting     73.34%   5.87%   20.79%    0.00%
    Sanding     73.34%  18.33%    3.91%    4.42%
    Assembly    73.34%   1.47%    5.42%   19.77%
    Finishing   73.34%   7.33%    0.00%   19.33%

    If one station's repairs took 10.00% less time, with the best placement
    Station    Restart  Improved    Output       Gain
    Cutting     25.00%    27.78%  0.737381  +0.003992
    Sanding     20.00%    22.22%  0.746729  +0.013340
    Assembly    50.00%    55.56%  0.734198  +0.000809
    Finishing   30.00%    33.33%  0.737744  +0.004354

    Every placement of 4 spaces, best first
    Spaces    Output  Mean blocked  Mean starved
    1+2+1   0.733389         7.53%        10.88%
    1+3+0   0.733253         7.94%        10.48%
    2+2+0   0.732309         8.24%        10.29%
    1+1+2   0.732295         7.28%        11.25%
    2+1+1   0.731917         7.86%        10.72%
    0+3+1   0.730936         7.36%        11.32%
    0+4+0   0.730581         7.78%        10.94%
    0+2+2   0.730468         7.07%        11.66%
    2+0+2   0.729513         7.67%        11.17%
    1+0+3   0.729318         7.20%        11.66%
    0+1+3   0.728947         6.91%        11.99%
    3+1+0   0.727615         8.71%        10.35%
    3+0+1   0.726073         8.37%        10.85%
    0+0+4   0.725461         6.92%        12.37%
    4+0+0   0.718389         9.38%        10.69%

    The best placement of each number of spaces, from none to 4
    Spaces    Output  Mean blocked  Mean starved
    0+0+0   0.693814         9.89%        12.93%
    0+1+0   0.707635         9.10%        12.18%
    0+2+0   0.717559         8.53%        11.64%
    1+2+0   0.725961         8.37%        10.87%
    1+2+1   0.733389         7.53%        10.88%

    """
  with_tool(() => {
    write_file("line.csv", sheet)
    expect run_command("line.csv --room 4 --today 1+1+2") == CommandResult { stdout: expected }
  })
}

test "the report follows today's placement if it ties with the best" with scenarios {
  sheet = """
    station,stop,restart
    Cutting,5%,20%
    Sanding,5%,20%
    Finishing,5%,20%
    """
  expected = """
    Best placement: Cutting [2] Sanding [1] Finishing
    Output: 0.616980 carts a period
    Today's placement: 2+1, 0.616980 carts a period
    Gain from moving: none, so keep today's placement
    Best repair improvement: Sanding, +0.009092 carts a period

    Each station's time, with the best placement
    Station    Working  Broken  Blocked  Starved
    Cutting     61.70%  15.42%   22.88%    0.00%
    Sanding     61.70%  15.42%   12.34%   10.54%
    Finishing   61.70%  15.42%    0.00%   22.88%

    If one station's repairs took 10.00% less time, with the best placement
    Station    Restart  Improved    Output       Gain
    Cutting     20.00%    22.22%  0.625571  +0.008591
    Sanding     20.00%    22.22%  0.626071  +0.009092
    Finishing   20.00%    22.22%  0.625883  +0.008904

    Every placement of 3 spaces, best first
    Spaces    Output  Mean blocked  Mean starved
    1+2     0.616980        11.06%        11.82%
    2+1     0.616980        11.74%        11.14%
    0+3     0.613208        10.60%        12.75%
    3+0     0.613208        12.67%        10.68%

    The best placement of each number of spaces, from none to 3
    Spaces    Output  Mean blocked  Mean starved
    0+0     0.578228        13.80%        13.93%
    0+1     0.592530        12.49%        13.45%
    1+1     0.606089        12.07%        12.17%
    1+2     0.616980        11.06%        11.82%

    """
  with_tool(() => {
    write_file("line.csv", sheet)
    expect run_command("line.csv --room 3 --today 2+1") == CommandResult { stdout: expected }
  })
}

test "a --today that's malformed, or for another line, exits with 2" with scenarios {
  three = "station,stop,restart\nCutting,2%,25%\nSanding,5%,20%\nFinishing,3%,30%\n"
  four = "station,stop,restart\nCutting,2%,25%\nSanding,5%,20%\nAssembly,1%,50%\nFinishing,3%,30%\n"
  (sheet, today, problem) = each(
    (four, "2+2", "needs 3 numbers"),
    (three, "4", "needs 2 numbers"),
    (three, "1+1+2", "needs 2 numbers"),
    (three, "1.5+2", "must be whole numbers"),
    (three, "-1+2", "must be whole numbers"),
    (three, "2+2+", "must be whole numbers"),
  )
  with_tool(() => {
    outcome = run_command("- --room 4 --today {today}", input: sheet)
    expect outcome.exit_code == 2 and outcome.stdout == ""
    expect outcome.stderr.contains("--today {problem}")
  })
}

test "today's placement is kept if it's the best" with scenarios {
  sheet = """
    station,stop,restart
    Cutting,2%,25%
    Sanding,5%,20%
    Finishing,3%,30%
    """
  expected = """
    Best placement: Cutting [2] Sanding [2] Finishing
    Output: 0.738219 carts a period
    Today's placement: 2+2, 0.738219 carts a period
    Gain from moving: none, so keep today's placement
    Best repair improvement: Sanding, +0.013558 carts a period

    Each station's time, with the best placement
    Station    Working  Broken  Blocked  Starved
    Cutting     73.82%   5.91%   20.27%    0.00%
    Sanding     73.82%  18.46%    4.23%    3.49%
    Finishing   73.82%   7.38%    0.00%   18.80%

    If one station's repairs took 10.00% less time, with the best placement
    Station    Restart  Improved    Output       Gain
    Cutting     25.00%    27.78%  0.742021  +0.003801
    Sanding     20.00%    22.22%  0.751777  +0.013558
    Finishing   30.00%    33.33%  0.742981  +0.004762

    Every placement of 4 spaces, best first
    Spaces    Output  Mean blocked  Mean starved
    2+2     0.738219         8.17%         7.43%
    1+3     0.738106         7.85%         7.76%
    3+1     0.734887         8.69%         7.29%
    0+4     0.734538         7.72%         8.30%
    4+0     0.727625         9.47%         7.34%

    The best placement of each number of spaces, from none to 4
    Spaces    Output  Mean blocked  Mean starved
    0+0     0.702800        10.27%         9.38%
    0+1     0.714534         9.33%         8.98%
    1+1     0.723254         9.05%         8.26%
    1+2     0.731714         8.37%         7.97%
    2+2     0.738219         8.17%         7.43%

    """
  with_tool(() => {
    write_file("line.csv", sheet)
    expect run_command("line.csv --room 4 --today 2+2") == CommandResult { stdout: expected }
  })
}

test "the spaces left unused follow today's placement when it's kept" with scenarios {
  sheet = """
    station,stop,restart
    Cutting,0,1
    Sanding,5%,20%
    Finishing,0,1
    """
  expected = """
    Best placement: Cutting [2] Sanding [0] Finishing
    Output: 0.800000 carts a period
    Left unused: 1 space, which would add no output
    Today's placement: 2+0, 0.800000 carts a period
    Gain from moving: none, so keep today's placement
    Best repair improvement: Sanding, +0.016327 carts a period

    Each station's time, with the best placement
    Station    Working  Broken  Blocked  Starved
    Cutting     80.00%   0.00%   20.00%    0.00%
    Sanding     80.00%  20.00%    0.00%    0.00%
    Finishing   80.00%   0.00%    0.00%   20.00%

    If one station's repairs took 10.00% less time, with the best placement
    Station    Restart  Improved    Output       Gain
    Cutting    100.00%   100.00%  0.800000  +0.000000
    Sanding     20.00%    22.22%  0.816327  +0.016327
    Finishing  100.00%   100.00%  0.800000  +0.000000

    Every placement of 3 spaces, best first
    Spaces    Output  Mean blocked  Mean starved
    0+3     0.800000         6.67%         6.67%
    1+2     0.800000         6.67%         6.67%
    2+1     0.800000         6.67%         6.67%
    3+0     0.800000         6.67%         6.67%

    The best placement of each number of spaces, from none to 3
    Spaces    Output  Mean blocked  Mean starved
    0+0     0.800000         6.67%         6.67%
    0+1     0.800000         6.67%         6.67%
    0+2     0.800000         6.67%         6.67%
    0+3     0.800000         6.67%         6.67%

    """
  with_tool(() => {
    write_file("line.csv", sheet)
    expect run_command("line.csv --room 3 --today 2+0") == CommandResult { stdout: expected }
  })
}

test "a gain that prints as nothing still counts" with scenarios {
  sheet = """
    station,stop,restart
    Cutting,1E-07,50%
    Sanding,5%,20%
    Finishing,0,1
    """
  expected = """
    Best placement: Cutting [1] Sanding [0] Finishing
    Output: 0.800000 carts a period
    Today's placement: 0+1, 0.800000 carts a period
    Gain from moving: +0.000000 carts a period
    Best repair improvement: Sanding, +0.016327 carts a period

    Each station's time, with the best placement
    Station    Working  Broken  Blocked  Starved
    Cutting     80.00%   0.00%   20.00%    0.00%
    Sanding     80.00%  20.00%    0.00%    0.00%
    Finishing   80.00%   0.00%    0.00%   20.00%

    If one station's repairs took 10.00% less time, with the best placement
    Station    Restart  Improved    Output       Gain
    Cutting     50.00%    55.56%  0.800000  +0.000000
    Sanding     20.00%    22.22%  0.816326  +0.016327
    Finishing  100.00%   100.00%  0.800000  +0.000000

    Every placement of 1 space, best first
    Spaces    Output  Mean blocked  Mean starved
    1+0     0.800000         6.67%         6.67%
    0+1     0.800000         6.67%         6.67%

    The best placement of each number of spaces, from none to 1
    Spaces    Output  Mean blocked  Mean starved
    0+0     0.800000         6.67%         6.67%
    1+0     0.800000         6.67%         6.67%

    """
  with_tool(() => {
    write_file("line.csv", sheet)
    expect run_command("line.csv --room 1 --today 0+1") == CommandResult { stdout: expected }
  })
}

test "--today with --speeds and --exact" with scenarios {
  sheet = """
    station,stop,restart,speed
    Cutting,1/10,1/2,1
    Assembly,0,1,2/3
    Finishing,1/5,1/2,1
    """
  expected = """
    Best placement: Cutting [1] Assembly [1] Finishing
    Output: 0.572287 carts a period
    Today's placement: 1+0, 0.532227 carts a period
    Gain from moving: +0.040060 carts a period
    Best repair improvement: Finishing, +0.010893 carts a period
    Best speed improvement: Assembly, +0.037971 carts a period
    Bottleneck: Assembly, 0.666667 carts a period on its own

    Each station's time, with the best placement
    Station    Working  Broken  Blocked  Starved
    Cutting     57.23%  11.45%   31.33%    0.00%
    Assembly    85.84%   0.00%   10.00%    4.16%
    Finishing   57.23%  22.89%    0.00%   19.88%

    If one station's repairs took 10.00% less time, with the best placement
    Station    Restart  Improved    Output       Gain
    Cutting     50.00%    55.56%  0.576803  +0.004516
    Assembly   100.00%   100.00%  0.572287  +0.000000
    Finishing   50.00%    55.56%  0.583179  +0.010893

    If one station's carts took 10.00% less time, with the best placement
    Station      Speed  Improved    Output       Gain
    Cutting    100.00%   100.00%  0.572287  +0.000000
    Assembly    66.67%    74.07%  0.610258  +0.037971
    Finishing  100.00%   100.00%  0.572287  +0.000000

    Every placement of 2 spaces, best first
    Spaces    Output  Mean blocked  Mean starved
    1+1     0.572287        13.77%         8.01%
    0+2     0.569315        12.39%         9.80%
    2+0     0.541617        17.38%         8.60%

    The best placement of each number of spaces, from none to 2
    Spaces    Output  Mean blocked  Mean starved
    0+0     0.510046        18.04%        12.25%
    0+1     0.549468        14.28%        10.62%
    1+1     0.572287        13.77%         8.01%

    Exact fractions
    Output = 7414185627120090/12955367367520663
    Today's output = 245592550/461443641
    Bottleneck output = 2/3
    Cutting working = 7414185627120090/12955367367520663
    Cutting broken = 1482837125424018/12955367367520663
    Cutting blocked = 4058344614976555/12955367367520663
    Cutting starved = 0
    Output with Cutting improved = 971444834516300452510/1684187615574875543117
    Output with Cutting faster = 7414185627120090/12955367367520663
    Assembly working = 11121278440680135/12955367367520663
    Assembly broken = 0
    Assembly blocked = 1295322655822080/12955367367520663
    Assembly starved = 538766271018448/12955367367520663
    Output with Assembly improved = 7414185627120090/12955367367520663
    Output with Assembly faster = 1030073803799756873130660/1687933035086561042479991
    Finishing working = 7414185627120090/12955367367520663
    Finishing broken = 2965674250848036/12955367367520663
    Finishing blocked = 0
    Finishing starved = 2575507489552537/12955367367520663
    Output with Finishing improved = 26079142666979884656190/44718905951706816441469
    Output with Finishing faster = 7414185627120090/12955367367520663
    1+1 output = 7414185627120090/12955367367520663
    1+1 mean blocked = 5353667270798635/38866102102561989
    1+1 mean starved = 3114273760570985/38866102102561989
    0+2 output = 98791162950/173526450497
    0+2 mean blocked = 64510174957/520579351491
    0+2 mean starved = 51025408439/520579351491
    2+0 output = 34263836136050/63262086987611
    2+0 mean blocked = 32985510467887/189786260962833
    2+0 mean starved = 16319022337141/189786260962833
    0+0 output = 330/647
    0+0 mean blocked = 1751/9705
    0+0 mean starved = 1189/9705
    0+1 output = 2403350/4373961
    0+1 mean blocked = 1874341/13121883
    0+1 mean starved = 1393807/13121883

    """
  with_tool(() => {
    write_file("line.csv", sheet)
    expect run_command("line.csv --room 2 --today 1+0 --speeds --exact")
      == CommandResult { stdout: expected }
  })
}

// Each placement of the whole room has its own line among the fractions.
test "today's output is that placement's own, and the tables of placements don't change" (
  rows: [SavedSlowRow; 3],
  is_upstream: Bool,
) with scenarios {
  set_time_limit(120s)
  var sheet = "station;stop;restart;speed\n"
  for at, row in rows {
    sheet.add("{at};{row.stop.cell()};{row.restart.cell()};{row.speed.cell()}\n")
  }

  today = if is_upstream { "1+0" } else { "0+1" }
  with_tool(() => {
    usual = run_command("- --room 1 --speeds --exact", input: sheet).stdout
    report = run_command("- --room 1 --speeds --exact --today {today}", input: sheet).stdout
    expect between(report, "Today's output = ", "\n") == between(usual, "{today} output = ", "\n")
    expect between(report, "Every placement", "Exact") == between(usual, "Every placement", "Exact")
  })
}

fn between(text: Str, start: Str, end: Str) -> Text {
  rest = text.cut_text(start).1 else panic("the report has that text")
  rest.cut_text(end).0
}

fn too_little_room(needed: Int) -> Text {
  "carts: today's placement can't be kept in this room; --room {needed} would hold it\n"
}

// The outputs are those of the ticket's reports for this line.
test "today's placement is never kept if it doesn't fit, and moving may be a loss" with scenarios {
  sheet = "station,stop,restart\nCutting,2%,25%\nSanding,5%,20%\nFinishing,3%,30%\n"
  (today, needed, output, gain) =
    each(("2+2", 4, "0.738219", "-0.014965"), ("4+0", 4, "0.727625", "-0.004371"))
  added =
    "Today's placement: {today}, {output} carts a period\nGain from moving: {gain} carts a period"
  reason = "Today's placement can't be kept: it has {needed} spaces, and the room holds 2"
  with_tool(() => {
    usual = run_command("- --room 2", input: sheet).stdout
    expect run_command("- --room 2 --today {today}", input: sheet) == CommandResult {
      stdout: usual.replace("Best repair", "{added}\n{reason}\nBest repair"),
      stderr: too_little_room(needed),
    }
  })
}

test "today's placement isn't kept on a tie either, if it doesn't fit" with scenarios {
  with_tool(() => {
    outcome = run_command("line.csv --room 1 --today 1+1")
    expect outcome.exit_code == 0 and outcome.stderr == too_little_room(2)
    expect outcome.stdout.lines()[..6] == [
      "Best placement: Cắt [0] Chà nhám [0] Sơn",
      "Output: 0.714286 carts a period",
      "Left unused: 1 space, which would add no output",
      "Today's placement: 1+1, 0.714286 carts a period",
      "Gain from moving: none",
      "Today's placement can't be kept: it has 2 spaces, and the room holds 1",
    ]
  })
}

// No station ever stops, which keeps this quick however many spaces there are.
test "a large placement today brings the warning, even with little room" with scenarios {
  sheet = "station,stop,restart,speed\nA,0%,1,1\nB,0%,1,1\nC,0%,1,1\nD,0%,1,1\n"
  (count, expected) = each((1, ""), (4, warning), (1 << 56, warning))
  with_tool(() => {
    command = "- --room 1 --today {count}+{count}+{count}"
    outcome = if each(true, false) {
      run_command("{command} --speeds", input: sheet)
    } else {
      run_command(command, input: sheet.replace("speed", "note"))
    }

    expect outcome.exit_code == 0 and outcome.stderr == too_little_room(3 * count) + expected
    expect outcome.stdout.contains(" it has {3 * count} spaces, and the room holds 1\n")
  })
}

fn joined_lines_note(line_number: Int) -> Text {
  "carts: line {line_number}: several lines were read as one cell; look for a stray quote mark\n"
}

test "two ditto marks take in a station's row, and bring a note" with scenarios {
  sheet = """
    station,stop,restart,notes
    Cutting,2%,25%,old saw
    Sanding,5%,20%,"
    Assembly,1%,50%,"
    Finishing,3%,30%,
    """
  expected = """
    Best placement: Cutting [1] Sanding [1] Finishing
    Output: 0.723254 carts a period
    Best repair improvement: Sanding, +0.013120 carts a period

    Each station's time, with the best placement
    Station    Working  Broken  Blocked  Starved
    Cutting     72.33%   5.79%   21.89%    0.00%
    Sanding     72.33%  18.08%    5.27%    4.32%
    Finishing   72.33%   7.23%    0.00%   20.44%

    If one station's repairs took 10.00% less time, with the best placement
    Station    Restart  Improved    Output       Gain
    Cutting     25.00%    27.78%  0.727208  +0.003954
    Sanding     20.00%    22.22%  0.736375  +0.013120
    Finishing   30.00%    33.33%  0.728197  +0.004943

    Every placement of 2 spaces, best first
    Spaces    Output  Mean blocked  Mean starved
    1+1     0.723254         9.05%         8.26%
    0+2     0.723140         8.63%         8.69%
    2+0     0.718537         9.76%         8.08%

    The best placement of each number of spaces, from none to 2
    Spaces    Output  Mean blocked  Mean starved
    0+0     0.702800        10.27%         9.38%
    0+1     0.714534         9.33%         8.98%
    1+1     0.723254         9.05%         8.26%

    """
  with_tool(() => {
    expect run_command("- --room 2", input: sheet)
      == CommandResult { stdout: expected, stderr: joined_lines_note(3) }
  })
}

// These go into the file just as they are, with | for its separator.
const typed_notes: List<Text> = ["", "\"", "old", "\"\"", "\"old", "saw\"", "\"a|b\"", "\"a\nb\""]

type TypedNote = Size where it < typed_notes.size

test "whatever is typed in the notes, no station is lost without a word" (notes: [TypedNote; 4])
    with scenarios {
  set_time_limit(120s)
  (mark, note_at) = (each(",", ";"), each(0, 1, 3))
  var headings: List<Text> = ["station", "stop", "restart"]
  headings.insert(note_at, "notes")
  var sheet = headings.join(mark)
  for at, note in notes {
    var cells: List<Text> = ["Bench {at}", "0%", "100%"]
    cells.insert(note_at, typed_notes[note].replace("|", mark))
    sheet.add("\n{cells.join(mark)}")
  }

  with_tool(() => {
    outcome = run_command("- --room 0", input: sheet)
    has_all = [0, 1, 2, 3].all(at => outcome.stdout.contains("Bench {at}"))
    has_note = outcome.stderr.contains("several lines were read as one cell")
    expect if outcome.exit_code == 0 { has_all or has_note } else { not has_note }
  })
}

table NotePiece | written: Str {
  word          | "old"
  comma         | ","
  semicolon     | ";"
  quote         | "\""
  lf            | "\n"
  cr_lf         | "\r\n"
}

// Each row has two notes, and the first row's are their headings.
test "a row is noted once, just if one of its cells has a line break and the separator" (
  notes: [[[NotePiece; 3]; 2]; 4],
  has_semicolons: Bool,
) with scenarios {
  var writer = csv.Writer.for_programs(if has_semicolons { ';' } else { ',' })
  var sheet = "", expected = ""
  for at, pieces in notes {
    cells = pieces.map(note => note.map(piece => piece.written).join(""))
    separator = if has_semicolons { ";" } else { "," }
    if at > 0 and cells.any(cell => cell.contains("\n") and cell.contains(separator)) {
      expected.add(joined_lines_note(sheet.count("\n") + 1))
    }

    needed: List<Text> = if at == 0 {
      ["station", "stop", "restart"]
    } else {
      ["{at}", "5%", "20%"]
    }

    writer.write_row(needed + cells)
    sheet.add(writer.take_text())
  }

  with_tool(() => {
    plain = run_command("- --room 0", input: "station,stop,restart\n1,5%,20%\n2,5%,20%\n3,5%,20%")
    expect run_command("- --room 0", input: sheet)
      == CommandResult { stdout: plain.stdout, stderr: expected }
  })
}

test "a lost station's note comes before a complaint about --today, but not with a refusal"
    with scenarios {
  sheet = "station,stop,restart,notes\nA,0,1,\nB,0,1,\"\nC,0,1,\"\n"
  with_tool(() => {
    expect run_command("- --room 3", input: sheet)
      == refusal("expected 3 or 4 stations, but found 2")
    outcome = run_command("- --room 3 --today 1+1+1", input: "{sheet}D,0,1,\n")
    expect outcome.exit_code == 2 and outcome.stderr.starts_with(joined_lines_note(3))
  })
}

fn split_number_note(line_number: Int) -> Text {
  "carts: line {line_number}: a number with a decimal comma has to be quoted, or it's two cells\n"
}

test "an unquoted decimal comma is read as two cells, and brings a note" with scenarios {
  sheet = """
    station,stop,restart,notes
    Cutting,1,5%,25%
    Sanding,5%,20%,
    Finishing,3%,30%,
    """
  expected = """
    Best placement: Cutting [2] Sanding [0] Finishing
    Output: 0.047617 carts a period
    Best repair improvement: Cutting, +0.005011 carts a period

    Each station's time, with the best placement
    Station    Working  Broken  Blocked  Starved
    Cutting      4.76%  95.23%    0.00%    0.00%
    Sanding      4.76%   1.19%    0.05%   94.00%
    Finishing    4.76%   0.48%    0.00%   94.76%

    If one station's repairs took 10.00% less time, with the best placement
    Station    Restart  Improved    Output       Gain
    Cutting      5.00%     5.56%  0.052629  +0.005011
    Sanding     20.00%    22.22%  0.047618  +0.000001
    Finishing   30.00%    33.33%  0.047617  +0.000000

    Every placement of 2 spaces, best first
    Spaces    Output  Mean blocked  Mean starved
    2+0     0.047617         0.02%        62.92%
    1+1     0.047606         0.01%        62.94%
    0+2     0.047525         0.07%        62.94%

    The best placement of each number of spaces, from none to 2
    Spaces    Output  Mean blocked  Mean starved
    0+0     0.047502         0.10%        62.93%
    1+0     0.047605         0.03%        62.92%
    2+0     0.047617         0.02%        62.92%

    """
  with_tool(() => {
    expect run_command("- --room 2", input: sheet)
      == CommandResult { stdout: expected, stderr: split_number_note(2) }
    quoted = run_command("- --room 2", input: sheet.replace("1,5%,25%", "\"1,5%\",25%,"))
    expect quoted.stdout.contains("\nOutput: 0.732775 carts a period\n") and quoted.stderr == ""
  })
}

// Each of these is still two numbers when it's cut at its comma.
const comma_numbers: List<Text> = ["1,5%", "0,5%", "0,1", "1,0", "0,01", "1,1E-1", "1,0%"]
const other_numbers: List<Text> = ["0,1", "1", "25%", "1/2", "0.75"]

type CommaNumber = Size where it < comma_numbers.size
type OtherNumber = Size where it < other_numbers.size

// The row is typed once as it should be, and once with one number unquoted and no cell for its
// note.
test "wherever a decimal comma is left unquoted, the output is right or the row is noted" (
  unquoted: CommaNumber,
  others: [OtherNumber; 3],
  seed: u64,
) with scenarios {
  set_time_limit(120s)
  (count, option) = each((2, ""), (3, " --speeds"))
  split_at = each(0..count)
  var columns: List<(Text, Text, Text)> = [("station", "A", "A")]
  for at, heading in ["stop", "restart", "speed"][..count] {
    number = if at == split_at { comma_numbers[unquoted] } else { other_numbers[others[at]] }
    columns.push((heading, "\"{number}\"", if at == split_at { number } else { "\"{number}\"" }))
  }

  var rng = random.new(seed)
  rng.shuffle(edit columns)
  var start = "{columns.map(column => column.0).join(",")},notes\n"
  for name in ["B", "C"] {
    cells: List<Text> = columns.map(column => if column.0 == "station" { "{name}" } else { "1/2" })
    start.add("{cells.join(",")},\n")
  }

  command = "- --room 0 --exact{option}"
  with_tool(() => {
    meant = run_command(command, input: "{start}{columns.map(column => column.1).join(",")},")
    typed = run_command(command, input: "{start}{columns.map(column => column.2).join(",")}")
    expect meant.exit_code == 0 and meant.stderr == ""
    if typed.exit_code != 0 {
      expect not typed.stderr.contains("decimal comma")
    } else if typed.stderr != split_number_note(4) {
      expect between(typed.stdout, "Output = ", "\n") == between(meant.stdout, "Output = ", "\n")
    }
  })
}

test "the report says why today's placement can't be kept" with scenarios {
  sheet = "station,stop,restart\nCutting,2%,25%\nSanding,5%,20%\nFinishing,3%,30%\n"
  expected = """
    Best placement: Cutting [1] Sanding [1] Finishing
    Output: 0.723254 carts a period
    Today's placement: 2+2, 0.738219 carts a period
    Gain from moving: -0.014965 carts a period
    Today's placement can't be kept: it has 4 spaces, and the room holds 2
    Best repair improvement: Sanding, +0.013120 carts a period

    Each station's time, with the best placement
    Station    Working  Broken  Blocked  Starved
    Cutting     72.33%   5.79%   21.89%    0.00%
    Sanding     72.33%  18.08%    5.27%    4.32%
    Finishing   72.33%   7.23%    0.00%   20.44%

    If one station's repairs took 10.00% less time, with the best placement
    Station    Restart  Improved    Output       Gain
    Cutting     25.00%    27.78%  0.727208  +0.003954
    Sanding     20.00%    22.22%  0.736375  +0.013120
    Finishing   30.00%    33.33%  0.728197  +0.004943

    Every placement of 2 spaces, best first
    Spaces    Output  Mean blocked  Mean starved
    1+1     0.723254         9.05%         8.26%
    0+2     0.723140         8.63%         8.69%
    2+0     0.718537         9.76%         8.08%

    The best placement of each number of spaces, from none to 2
    Spaces    Output  Mean blocked  Mean starved
    0+0     0.702800        10.27%         9.38%
    0+1     0.714534         9.33%         8.98%
    1+1     0.723254         9.05%         8.26%

    """
  with_tool(() => {
    expect run_command("- --room 2 --today 2+2", input: sheet)
      == CommandResult { stdout: expected, stderr: too_little_room(4) }
  })
}

test "a tie with a placement that doesn't fit is no gain" with scenarios {
  expected = """
    Best placement: A [0] B [0] C
    Output: 0.800000 carts a period
    Today's placement: 0+1, 0.800000 carts a period
    Gain from moving: none
    Today's placement can't be kept: it has 1 space, and the room holds 0
    Best repair improvement: B, +0.016327 carts a period

    Each station's time, with the best placement
    Station  Working  Broken  Blocked  Starved
    A         80.00%   0.00%   20.00%    0.00%
    B         80.00%  20.00%    0.00%    0.00%
    C         80.00%   0.00%    0.00%   20.00%

    If one station's repairs took 10.00% less time, with the best placement
    Station  Restart  Improved    Output       Gain
    A        100.00%   100.00%  0.800000  +0.000000
    B         20.00%    22.22%  0.816327  +0.016327
    C        100.00%   100.00%  0.800000  +0.000000

    Every placement of 0 spaces, best first
    Spaces    Output  Mean blocked  Mean starved
    0+0     0.800000         6.67%         6.67%

    The best placement of each number of spaces, from none to 0
    Spaces    Output  Mean blocked  Mean starved
    0+0     0.800000         6.67%         6.67%

    """
  with_tool(() => {
    expect run_command(
      "- --room 0 --today 0+1",
      input: "station,stop,restart\nA,0,1\nB,5%,20%\nC,0,1\n",
    ) == CommandResult { stdout: expected, stderr: too_little_room(1) }
  })
}

test "a name that's on two lines, or has a tab, prints on one" with scenarios {
  sheet = "station;stop;restart\r\nCắt;2%;25%\r\n\"Chà \r\nnhám\";5%;20%\r\nSơn\tbóng;3%;30%\r\n"
  expected = """
    Best placement: Cắt [0] Chà nhám [1] Sơn bóng
    Output: 0.714534 carts a period
    Best repair improvement: Chà nhám, +0.012839 carts a period

    Each station's time, with the best placement
    Station   Working  Broken  Blocked  Starved
    Cắt        71.45%   5.72%   22.83%    0.00%
    Chà nhám   71.45%  17.86%    5.15%    5.54%
    Sơn bóng   71.45%   7.15%    0.00%   21.40%

    If one station's repairs took 10.00% less time, with the best placement
    Station   Restart  Improved    Output       Gain
    Cắt        25.00%    27.78%  0.718531  +0.003997
    Chà nhám   20.00%    22.22%  0.727373  +0.012839
    Sơn bóng   30.00%    33.33%  0.719386  +0.004853

    Every placement of 1 space, best first
    Spaces    Output  Mean blocked  Mean starved
    0+1     0.714534         9.33%         8.98%
    1+0     0.711799         9.98%         8.64%

    The best placement of each number of spaces, from none to 1
    Spaces    Output  Mean blocked  Mean starved
    0+0     0.702800        10.27%         9.38%
    0+1     0.714534         9.33%         8.98%

    """
  with_tool(() => {
    expect run_command("- --room 1", input: sheet) == CommandResult { stdout: expected }
  })
}

test "white space inside a name prints as it is, or as one space if it has a line break or a tab" (
  gaps: [Gap; 4],
) with scenarios {
  typed = gaps.map(gap => gap.text())
  shown = gaps.map(gap => if gap.has_break_or_tab() { " " } else { gap.text() })
  sheet = "station,stop,restart\nA,0,1\n\"{typed[0]}Chà{typed[1]}nhám{typed[2]}2{typed[3]}\",5%,20%\nC,0,1"
  with_tool(() => {
    report = run_command("- --room 0 --exact", input: sheet).stdout
    expect report.count("Chà{shown[1]}nhám{shown[2]}2") == report.count("Chà")
    expect report.contains("[0] Chà{shown[1]}nhám{shown[2]}2 [0]")
  })
}

test "names that look alike are repeats, and an invisible one is no name" with scenarios {
  repeat = "an earlier station has the same name"
  (rows, message) = each(
    ("Sand,2%,25%\nSand\u{200b},5%,20%\nFinish,3%,30%\n", "line 3: {repeat}"),
    ("Cutting,2%,25%\nFine sanding,5%,20%\nfine  sanding,3%,30%\n", "line 4: {repeat}"),
    (
      "Cutting,2%,25%\n\u{200b} \u{2060},5%,20%\nFinishing,3%,30%\n",
      "line 3: the station has no name",
    ),
  )
  with_tool(() => {
    expect run_command("- --room 1", input: "station,stop,restart\n{rows}") == refusal(message)
  })
}
