# Reviews

## 2027-01-09, at 27af2cf: no bug found

### What was tried
- **Whole reports,** with `--exact`, against a separate exact model that was written from README.md's words. All 6,082 random runs matched. They had three or four stations, rooms up to 5, chances of 0 and 1, mirrored lines that tie, speeds, cuts from 0 to 100%, both separators, and `--today` under, at and over the room. About 2,500 of them kept today's placement.
- **Lines with two long runs,** which would end the command with 101. A separate search found none, in every mix of certain, impossible and uncertain chances with slow and full speeds, for every placement of up to 10 spaces with three stations, and up to 5 with four.
- **Odd options:** signs, blanks, other scripts' digits, 5,000 leading zeros and huge numbers in `--today`, odd rooms and cuts, and options that are given twice.
- **Odd sheets:** empty, cut short, doubled, UTF-16, tabs, stray quotes, Vietnamese names that differ only in their accents or in how those were typed, and a million empty rows.
- **Files and pipes:** links, a folder, odd file names, a slow pipe, the report piped back in, a full disk, a limit on file size and a closed standard error.
- **Size:** room 12 with `--today 4+4+4 --exact` (46 s), README.md's line with two-minute periods (55 s, and its figures are right), and 38 lines at the largest room that brings no warning.

### For the owner to decide
README.md or NOTES.md allows each of these, but each could hurt a planner.

1. **A placement today that's larger than the room is told to move for nothing, or at a loss.** This is NOTES.md's open question. `examples/chairs.csv --room 6 --today 4+4+4` recommends 2+3+1, with `Gain from moving: -0.022320`. The stations `A,0,1`, `B,5%,20%` and `C,0,1`, with `--room 2 --today 2+2`, tie exactly, and get `Gain from moving: +0.000000`, which README.md says can be a real gain. The ticket asks for "none, so keep today's placement" when moving adds nothing, but the spec asks for a placement that fits. The reason is only on standard error, so a saved report lacks it.
2. **A forgotten `--speeds` leaves no mark on the report.** `examples/slow_assembly.csv --room 6` gives 2+3+1 and 0.745637 carts a period, where that line would really do 0.588336, and is best at 0+5+1. Here too, the note is only on standard error.
3. **An unquoted decimal comma can be misread without warning,** in a file that's typed by hand with commas and has a spare last column. Under `station,stop,restart,notes`, the row `Cutting,0,5%,25%` was meant as a stop of 0,5% with no note. It's read as a stop of 0, a restart of 5% and the note `25%`. With `Sanding,5%,20%,` and `Finishing,3%,30%,` at room 2, the output is 0.762939 in place of 0.752677. It's valid CSV, and a spreadsheet would have quoted the cell.
4. **The warning of a long wait comes late for three stations.** README.md promises it at about ten seconds. `Cutting,0.02,0.25`, `Sanding,0.0333333333333333,0.2` and `Finishing,0.03,0.3` at room 19 took 19 to 23 s with no warning, and the worst of the 38 lines took 32 s. That isn't counted as a bug, since the warning is an estimate, and these runs were at about half the pace of README.md's table (50 s against 27 s at room 12).
