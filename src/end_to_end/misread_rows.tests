// The notes on rows that look misread.
import csv
import random
import server/scenarios { CommandResult, run_command }
import ../main { between, saved_report, with_tool }
import ./messages { joined_lines_note, refusal, split_number_note, wrong_today_count }

test "two ditto marks take in a station's row, and bring a note" with scenarios {
  sheet = """
    station,stop,restart,notes
    Cutting,2%,25%,old saw
    Sanding,5%,20%,"
    Assembly,1%,50%,"
    Finishing,3%,30%,
    """
  with_tool(() => {
    expect run_command("- --room 2", input: sheet)
      == CommandResult { stdout: saved_report("three_benches"), stderr: joined_lines_note(3) }
  })
}

// These go into the file just as they are, with | for its separator.
const typed_notes: List<Text> = ["", "\"", "old", "\"\"", "\"old", "saw\"", "\"a|b\"", "\"a\nb\""]

type TypedNote = Size where it < typed_notes.size

test "whatever is typed in the notes, no station is lost without a word" (notes: [TypedNote; 4])
    with scenarios {
  set_time_limit(120s)
  (mark, note_at) = (each(",", ";"), each(0, 1, 3))
  var headings: List<Text> = ["station", "stop", "restart"]
  headings.insert(note_at, "notes")
  var sheet = headings.join(mark)
  for at, note in notes {
    var cells: List<Text> = ["Bench {at}", "0%", "100%"]
    cells.insert(note_at, typed_notes[note].replace("|", mark))
    sheet.add("\n{cells.join(mark)}")
  }

  with_tool(() => {
    outcome = run_command("- --room 0", input: sheet)
    has_all = [0, 1, 2, 3].all(at => outcome.stdout.contains("Bench {at}"))
    has_note = outcome.stderr.contains("several lines were read as one cell")
    expect if outcome.exit_code == 0 { has_all or has_note } else { not has_note }
  })
}

table NotePiece | written: Str {
  word          | "old"
  comma         | ","
  semicolon     | ";"
  quote         | "\""
  lf            | "\n"
  cr_lf         | "\r\n"
}

// Each row has two notes, and the first row's are their headings.
test "a row is noted once, just if one of its cells has a line break and the separator" (
  notes: [[[NotePiece; 3]; 2]; 4],
  has_semicolons: Bool,
) with scenarios {
  var writer = csv.Writer.for_programs(if has_semicolons { ';' } else { ',' })
  var sheet = "", expected = ""
  for at, pieces in notes {
    cells = pieces.map(note => note.map(piece => piece.written).join(""))
    separator = if has_semicolons { ";" } else { "," }
    if at > 0 and cells.any(cell => cell.contains("\n") and cell.contains(separator)) {
      expected.add(joined_lines_note(sheet.count("\n") + 1))
    }

    needed: List<Text> = if at == 0 {
      ["station", "stop", "restart"]
    } else {
      ["{at}", "5%", "20%"]
    }

    writer.write_row(needed + cells)
    sheet.add(writer.take_text())
  }

  with_tool(() => {
    plain = run_command("- --room 0", input: "station,stop,restart\n1,5%,20%\n2,5%,20%\n3,5%,20%")
    expect run_command("- --room 0", input: sheet)
      == CommandResult { stdout: plain.stdout, stderr: expected }
  })
}

test "a lost station's note comes before a complaint about --today, but not with a refusal"
    with scenarios {
  sheet = "station,stop,restart,notes\nCutting,2%,25%,\nSanding,5%,20%,\"\nAssembly,1%,50%,\"\n"
  with_tool(() => {
    expect run_command("- --room 3", input: sheet)
      == refusal("expected 3 or 4 stations, but found 2")
    expect run_command("- --room 3 --today 1+1+1", input: "{sheet}Finishing,3%,30%,\n")
      == CommandResult { exit_code: 2, stderr: joined_lines_note(3) + wrong_today_count(2) }
  })
}

test "an unquoted decimal comma is read as two cells, and brings a note" with scenarios {
  sheet = """
    station,stop,restart,notes
    Cutting,1,5%,25%
    Sanding,5%,20%,
    Finishing,3%,30%,
    """
  with_tool(() => {
    expect run_command("- --room 2", input: sheet)
      == CommandResult { stdout: saved_report("split_number"), stderr: split_number_note(2) }
    quoted = run_command("- --room 2", input: sheet.replace("1,5%,25%", "\"1,5%\",25%,"))
    expect quoted.stdout.contains("\nOutput: 0.732775 carts a period\n") and quoted.stderr == ""
  })
}

test "a speed with an unquoted decimal comma brings the note too" with scenarios {
  sheet = """
    station,stop,restart,speed,notes
    Cutting,2%,25%,3/4,
    Sanding,5%,20%,1,5%
    Finishing,3%,30%,1,
    """
  with_tool(() => {
    expect run_command("- --room 1 --speeds", input: sheet)
      == CommandResult { stdout: saved_report("split_speed"), stderr: split_number_note(3) }
  })
}

// Each of these is still two numbers when it's cut at its comma.
const comma_numbers: List<Text> = ["1,5%", "0,5%", "0,1", "1,0", "0,01", "1,1E-1", "1,0%"]
const other_numbers: List<Text> = ["0,1", "1", "25%", "1/2", "0.75"]

type CommaNumber = Size where it < comma_numbers.size
type OtherNumber = Size where it < other_numbers.size

// The row is typed once as it should be, and once with one number unquoted and no cell for its
// note.
test "wherever a decimal comma is left unquoted, the output is right or the row is noted" (
  unquoted: CommaNumber,
  others: [OtherNumber; 3],
  seed: u64,
) with scenarios {
  set_time_limit(120s)
  (count, option) = each((2, ""), (3, " --speeds"))
  split_at = each(0..count)
  var columns: List<(Text, Text, Text)> = [("station", "A", "A")]
  for at, heading in ["stop", "restart", "speed"][..count] {
    number = if at == split_at { comma_numbers[unquoted] } else { other_numbers[others[at]] }
    columns.push((heading, "\"{number}\"", if at == split_at { number } else { "\"{number}\"" }))
  }

  var rng = random.new(seed)
  rng.shuffle(edit columns)
  var start = "{columns.map(column => column.0).join(",")},notes\n"
  for name in ["B", "C"] {
    cells: List<Text> = columns.map(column => if column.0 == "station" { "{name}" } else { "1/2" })
    start.add("{cells.join(",")},\n")
  }

  command = "- --room 0 --exact{option}"
  with_tool(() => {
    meant = run_command(command, input: "{start}{columns.map(column => column.1).join(",")},")
    typed = run_command(command, input: "{start}{columns.map(column => column.2).join(",")}")
    expect meant.exit_code == 0 and meant.stderr == ""
    if typed.exit_code != 0 {
      expect not typed.stderr.contains("decimal comma")
    } else if typed.stderr != split_number_note(4) {
      expect between(typed.stdout, "Output = ", "\n") == between(meant.stdout, "Output = ", "\n")
    }
  })
}
