# Reviews

## 2027-01-09, at 27af2cf: no bug found

### What was tried
- **Whole reports,** with `--exact`, against a separate exact model that was written from README.md's words. All 6,082 random runs matched. They had three or four stations, rooms up to 5, chances of 0 and 1, mirrored lines that tie, speeds, cuts from 0 to 100%, both separators, and `--today` under, at and over the room. About 2,500 of them kept today's placement.
- **Lines with two long runs,** which would end the command with 101. A separate search found none, in every mix of certain, impossible and uncertain chances with slow and full speeds, for every placement of up to 10 spaces with three stations, and up to 5 with four.
- **Odd options:** signs, blanks, other scripts' digits, 5,000 leading zeros and huge numbers in `--today`, odd rooms and cuts, and options that are given twice.
- **Odd sheets:** empty, cut short, doubled, UTF-16, tabs, stray quotes, Vietnamese names that differ only in their accents or in how those were typed, and a million empty rows.
- **Files and pipes:** links, a folder, odd file names, a slow pipe, the report piped back in, a full disk, a limit on file size and a closed standard error.
- **Size:** room 12 with `--today 4+4+4 --exact` (46 s), README.md's line with two-minute periods (55 s, and its figures are right), and 38 lines at the largest room that brings no warning.

### For the owner to decide
README.md or NOTES.md allows each of these, but each could hurt a planner.

1. **A placement today that's larger than the room is told to move for nothing, or at a loss.** This is NOTES.md's open question. `examples/chairs.csv --room 6 --today 4+4+4` recommends 2+3+1, with `Gain from moving: -0.022320`. The stations `A,0,1`, `B,5%,20%` and `C,0,1`, with `--room 2 --today 2+2`, tie exactly, and get `Gain from moving: +0.000000`, which README.md says can be a real gain. The ticket asks for "none, so keep today's placement" when moving adds nothing, but the spec asks for a placement that fits. The reason is only on standard error, so a saved report lacks it.
2. **A forgotten `--speeds` leaves no mark on the report.** `examples/slow_assembly.csv --room 6` gives 2+3+1 and 0.745637 carts a period, where that line would really do 0.588336, and is best at 0+5+1. Here too, the note is only on standard error.
3. **An unquoted decimal comma can be misread without warning,** in a file that's typed by hand with commas and has a spare last column. Under `station,stop,restart,notes`, the row `Cutting,0,5%,25%` was meant as a stop of 0,5% with no note. It's read as a stop of 0, a restart of 5% and the note `25%`. With `Sanding,5%,20%,` and `Finishing,3%,30%,` at room 2, the output is 0.762939 in place of 0.752677. It's valid CSV, and a spreadsheet would have quoted the cell.
4. **The warning of a long wait comes late for three stations.** README.md promises it at about ten seconds. `Cutting,0.02,0.25`, `Sanding,0.0333333333333333,0.2` and `Finishing,0.03,0.3` at room 19 took 19 to 23 s with no warning, and the worst of the 38 lines took 32 s. That isn't counted as a bug, since the warning is an estimate, and these runs were at about half the pace of README.md's table (50 s against 27 s at room 12).

## 2027-01-09, at fbc3425: no bug found

This second review looked where the one above didn't. That one's four cases for the owner still stand.

### What was tried
- **Larger rooms,** against a new model that was written from README.md's words. It checked the `--exact` fractions modulo a large prime, and the rounded figures against those. All 957 random runs matched, at rooms from 6 to 9 with four stations, and to 18 with three. So did the example at room 12, three of its stations at room 30, and four slow stations at room 5.
- **Hard numbers,** in the same way, at rooms up to 3. All 10,669 runs matched that had chances, speeds and cuts as small as 1E-40, a hair below 1, of 15 digits or on a rounding half. So did all 6,479 that were built from the solver's own prime and from numbers around 2^64. No improvement ever showed a loss.
- **Earlier versions (rules 9 and 16),** built from a4ba500, 74b512c and 7342997, on plain and damaged sheets. In all 4,880 runs that one of them accepted, today's report was the same. At room 9, today's takes the same 3.4 s as the last two.
- **Ways of saving a sheet (rule 7).** All 1,500 sheets gave the same report as their plain form. They mixed byte-order marks, line endings, quoting, the order of columns, empty rows, and names and notes that look like headings or numbers. A `sep=;` line, a row of empty cells above the headings, lines that end in CR alone and `5 %` are each refused with 1.
- **During a run:** Ctrl-C and other signals, a pause, the sheet being replaced, a slow reader of the report, stations typed at a terminal, and one core in place of four.
- **Extremes:** rooms of 100 and 1,000 on lines that never stop, `--today 300+0`, 2^56 spaces in each area of a line that never stops, and 1E-999 as a chance and as a cut.

### For the owner to decide
README.md or NOTES.md allows the first three, and neither mentions the last.

1. **A summary row under three stations becomes a fourth station.** Take the rows `Cutting;2%;25%`, `Sanding;5%;20%` and `Finishing;3%;30%`, then an empty row, and then `Average;3,33%;25%`. At room 6 the report gives 1+4+1 and 0.708857 carts a period, where the three stations are best at 3+3, with 0.749586. There's no warning, though the report does name `Average` as a station.
2. **Two ditto marks in a hand-typed file drop a station without warning.** Add a column `notes` to examples/chairs.csv, with a lone `"` for both Sanding and Assembly. Assembly's row is then read as part of Sanding's note, so room 6 gives a three-station report with 3+3 and 0.749586, in place of 2+3+1 and 0.745637. It's valid CSV, and a spreadsheet would have quoted the marks.
3. **Chances that a spreadsheet worked out can take longer than README.md suggests.** The stops and restarts `1/60,4/15`, `4/75,2/9`, `1/90,4/7` and `2/65,4/13` take 1.8 s at room 8. Written to 15 digits, as in `0.0166666666666667`, they take 88 s for the same placement and printed output. That's about 50 times as long, where README.md says about 25. The warning of a long wait does come.
4. **A name that's on two lines of its cell is printed with `�` for the line break,** as in `Chà�nhám`, which looks like a fault in the encoding. The figures are right.
