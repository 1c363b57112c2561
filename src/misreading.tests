import ./station_file { parse }

// Returns the notes for a row, which has two more below it that are never noted.
fn doubts(headings: Str, row: Str, reads_speeds: Bool = false) -> List<Doubt> {
  others = ["B", "C"].map(name => {
    headings.split(',').map(heading => if heading == "station" { name } else { "1/2" }).join(",")
  })

  parse("{headings}\n{row}\n{others.join("\n")}", reads_speeds).notes.map(note => note.doubt)
}

test "a row is noted once if joining a number to the next cell gives other numbers" {
  (headings, row) = each(
    ("station,stop,restart,notes", "A,0,1,1"),
    ("station,stop,restart,notes", "A,5%,1,5%"),
    ("station,stop,restart,notes", "A,1,1,5%"),
    ("station,stop,restart,a,b", "A,0,1,5%,old"),
    ("station,stop,a,restart,b", "A,1,0,1/2,1/4"),
    ("stop,restart,station,notes", "0,5%,25%,A"),
    ("station,stop,restart,speed", "A,0,1,1/2"),
  )
  expect doubts(headings, row) == [Doubt.split_number]
}

test "a row isn't noted if joining gives the same numbers, or no station" {
  (headings, row) = each(
    ("station,stop,restart", "A,0,1"),
    ("station,stop,restart,notes", "A,0,1,"),
    ("station,stop,restart,notes", "A,5%,1,00"),
    ("station,stop,restart,notes", "A,5%,1,5"),
    ("station,stop,restart,notes", "A,0,1,0"),
    ("station,stop,restart,notes", "A,0, 5%,25%"),
    ("station,stop,restart,notes", "A,0.0,5%,25%"),
    ("station,stop,restart,a,b", "A,1,5%,2,5%"),
    ("stop,restart,station,notes", "0,5%,25%,\u{a0}"),
    ("station,stop,restart,notes", "1,5%,25%,1/2"),
  )
  expect doubts(headings, row) == []
}

test "a speed is only joined, and only has to stay valid, if it's read" {
  expect doubts("station,stop,restart,speed,notes", "A,5%,20%,1,5%", true) == [Doubt.split_number]
  expect doubts("station,stop,restart,speed,notes", "A,5%,20%,1,5%") == []
  expect doubts("station,stop,restart,speed", "A,0,1,1/2", true) == []
}

test "with semicolons, no comma splits a number" {
  expect parse("station;stop;restart;notes\nA;1;5%;25%\nB;0;1;1\nC;0;1;").notes == []
}

test "one row can have both notes" {
  expect doubts("station,stop,restart,a,b", "A,1,5%,25%,\"old,\nslow\"")
    == [Doubt.joined_lines, Doubt.split_number]
}
