# Carts Between the Benches

This command tells the planner of a short furniture line where to let work wait between the benches, so that the line makes as much as it can.

The line has three or four *stations*, such as cutting, sanding and finishing. Work passes through them in order, on *carts* that each hold one batch. Now and then a station stops until it's repaired. The stations after it are soon *starved* of work, and those before it are *blocked*, with nowhere to put theirs. A *waiting area* between two stations puts that off, and each *space* in it holds one cart.

The floor only has so many spaces, and their number is the *room*. A *placement* shares them out among the waiting areas, as in `2+3+1`. The command tries every placement, and recommends the one with the highest *output*, which is the carts that the line finishes in an average *period*. A period is the time that a station at full speed takes for one cart. The command also reports the time that each station loses, and which station's repairs are most worth speeding up.

Its figures are exact long-run averages, and don't come from a simulation. It's proved that no placement that fits the room beats the recommended one, given each placement's solution, which is checked on every run. Reading the file's rows and writing the report are only tested. [The last section](#whats-proved-checked-and-tested) has the details.

## Running it

List the stations in a CSV file, in the order that work passes through them. `stop` is the chance that a station stops after a period of work, and `restart` is the chance that it's repaired after a period of being broken. So a `stop` of 2% is one stop in 50 periods of work, and a `restart` of 25% is a repair that takes four periods on average. A chance is written as `0.05`, `5%` or `1/20`, and a restart chance has to be above 0. This is examples/chairs.csv:

    station,stop,restart
    Cutting,2%,25%
    Sanding,5%,20%
    Assembly,1%,50%
    Finishing,3%,30%

From the top of this project, build the command, and tell it that there's room for six carts:

    stet build -o tmp/carts
    tmp/carts examples/chairs.csv --room 6

The report begins like this, with each waiting area's spaces in brackets:

    Best placement: Cutting [2] Sanding [3] Assembly [1] Finishing
    Output: 0.745637 carts a period
    Best repair improvement: Sanding, +0.013668 carts a period

    Each station's time, with the best placement
    Station    Working  Broken  Blocked  Starved
    Cutting     74.56%   5.97%   19.47%    0.00%
    Sanding     74.56%  18.64%    3.23%    3.57%
    Assembly    74.56%   1.49%    5.62%   18.33%
    Finishing   74.56%   7.46%    0.00%   17.98%

So two spaces go after Cutting, three after Sanding and one after Assembly, and the line then finishes about 75 carts in 100 periods. Taking 10% off the time for a repair would add the most at Sanding.

The report goes on to compare each station's repair improvement, every placement of the room, and the best that less room can do. A placement's time blocked or starved is the mean over the stations.

These options can be added:

- `--exact` also prints the outputs and shares as fractions, which can run to thousands of digits.
- `--repair-cut 25%` sets how much of a station's average repair time an improvement would save. This *cut* is written like a chance, and is 10% otherwise. No repair takes less than one period.
- `--today 2+2+2` compares the best placement with the one that you have now, as below.
- `--speeds` and `--speed-cut` are for slow stations, as below.
- `-` in place of the file reads standard input.

The file can be a spreadsheet's export, and [its fine points](#fine-points-of-the-file) are further down.

The command exits with 1 if the stations can't be read, 2 for a wrong command line, and 3 if the report can't be written. A closed pipe, as with `| head`, ends it quietly with 141.

## Is moving today's racks worth it?

If the line already has racks for waiting carts, the command can say what moving them would gain. `--today` gives the spaces that each waiting area has now, in the line's order: whole numbers in digits, joined by `+`, with nothing else between or around them. Anything else exits with 2, and so do more or fewer numbers than the line has waiting areas. It works with every other option.

`tmp/carts examples/chairs.csv --room 6 --today 2+2+2` begins:

    Best placement: Cutting [2] Sanding [3] Assembly [1] Finishing
    Output: 0.745637 carts a period
    Today's placement: 2+2+2, 0.745265 carts a period
    Gain from moving: +0.000372 carts a period
    Best repair improvement: Sanding, +0.013668 carts a period

The gain is the recommended placement's output less today's. Any gain counts, even one that prints as `+0.000000`. If moving would add no output, today's placement is recommended, and that line reads:

    Gain from moving: none, so keep today's placement

The spaces left unused, each station's time and the trials all follow the recommended placement. The two tables of placements are the same as without `--today`. With `--exact`, today's output is also given as a fraction.

**If today's placement has more spaces than `--room`,** it's solved but never recommended. The report gives the best placement that fits, so the gain may be a loss, and the next line says why. With `--room 6 --today 4+4+4`:

    Gain from moving: -0.022320 carts a period
    Today's placement can't be kept: it has 12 spaces, and the room holds 6

If the two tie exactly, the first of those lines is just `Gain from moving: none`. To compare with all the racks that you have, make `--room` at least today's total, which a line on standard error gives.

## Slow stations

Every station does one cart a period unless you give `--speeds`. The report then also names the station that limits the line, and the one where quicker work is worth the most. The file needs a column `speed`: the carts that the station does in an average period if nothing holds it up. It's written like a chance, above 0 and at most 1. Without `--speeds` that column is ignored, and a line on standard error says so. This is examples/slow_assembly.csv:

    station,stop,restart,speed
    Cutting,2%,25%,1
    Sanding,5%,20%,1
    Assembly,1%,50%,4/6
    Finishing,3%,30%,1

`tmp/carts examples/slow_assembly.csv --room 6 --speeds` begins:

    Best placement: Cutting [0] Sanding [5] Assembly [1] Finishing
    Output: 0.597958 carts a period
    Best repair improvement: Sanding, +0.006009 carts a period
    Best speed improvement: Assembly, +0.047908 carts a period
    Bottleneck: Assembly, 0.653595 carts a period on its own

The bottleneck is the station whose output on its own, speed × restart / (restart + stop), is lowest. No amount of room lifts the line above that.

The report also compares quicker work at each station, with the best placement kept. `--speed-cut 25%` sets how much of a station's average time for a cart that would save. It's written like a chance, needs `--speeds`, and is 10% otherwise. No cart takes less than one period, so a station whose speed is 1 shows no gain.

### From minutes a cart

1. Make the period the quickest station's minutes a cart. If Assembly needs six minutes and the others four, it's four minutes.
2. Each speed is the period over that station's minutes a cart: `4/6` for Assembly, and `1` for the others. A fraction is exact, and quicker to solve than `0.666666666666667`.
3. Give the chances for that same period. `stop` is the period over the average minutes of work between stops, and `restart` is the period over the average minutes of a repair. Assembly's 400 and 8 minutes give 1% and 50%. If a repair or the time between stops is shorter than the period, make that the period.
4. For carts an hour, multiply the output by 60 over the period. Here that's 0.598 × 15, or about 9.

Don't make the period shorter than it has to be. A station at speed 1 takes the same time for every cart, and the lower its speed, the more that time varies. So with periods of two minutes, the same line gives about 8.1 carts an hour, with its spaces at 1+3+2, and takes far longer to solve.

## How long it takes

The room has no limit, but the time grows steeply with it, and with the digits in the numbers. Each slow station makes it two to four times as long again. These were measured on four cores, with the example's chances. Where all are slow, the speeds are 0.9, 0.8, 4/6 and 0.75.

| Stations | Slow ones | Room | Time | Memory |
|-|-|-|-|-|
| 4 | none | 6 | 0.2 s | 20 MB |
| 4 | none | 10 | 6 s | 70 MB |
| 4 | none | 12 | 27 s | 120 MB |
| 4 | Assembly | 6 | 0.5 s | 30 MB |
| 4 | Assembly | 10 | 14 s | 110 MB |
| 4 | Assembly | 12 | 67 s | 210 MB |
| 4 | all | 4 | 3 s | 80 MB |
| 4 | all | 6 | 37 s | 210 MB |
| 4 | all | 7 | 85 s | 300 MB |
| 3 | all | 12 | 3.5 s | 60 MB |
| 3 | all | 20 | 58 s | 180 MB |

`--today` solves one more placement, which adds about a fifth to the time for 4+4+4 at room 12. One that's larger than the room can take most of the time: 6+6+6 takes about a minute and 190 MB by itself.

With 15 digits in each number, as a spreadsheet may export them, a run takes about 25 times as long, and sometimes 50. If it may take more than about ten seconds, the command first says so on standard error. That's an estimate from the room and the digits, so it can warn of a run that turns out to be quick, and on a slower machine it can come late.

## Fine points of the file

### Separators and headings

The file can be a spreadsheet's export in UTF-8, with commas or semicolons between its cells. The first row settles which, for the whole file: commas if they give a heading `station`, and otherwise semicolons. White space around a heading is ignored, no-break spaces included. Below the headings, a row whose cells are all empty or only white space is skipped.

### Numbers

A chance, a speed or a cut may have a decimal comma, as in `0,05` or `2,5%`. In a file with commas between its cells, such a cell has to be quoted. **Neither mark ever separates thousands,** so `1.000` and `1,000` are both one. A number with two marks is refused, and so is a fraction with any, such as `1/1.000`. The report always has decimal points.

A whole or decimal number may also have an exponent of one to three digits, before any `%`, as in `1E-05`, `2,5e-1` or `5E+00%`. Its value is exact. A longer exponent is refused, and so is one in a fraction.

### Names

Each station needs a name of its own. When names are compared, case is ignored, the invisible characters that Unicode calls default-ignorable are left out, and then each run of white space counts as one space, or as none at either end. A name that's then empty, or the same as an earlier one, is refused. Inside a name, each run of white space that holds a line break or a tab prints as one space.

### Rows that look misread

A file that's typed by hand can be valid and still not say what you meant. So once the stations are accepted, a row that looks misread gets a note on standard error, with the line where it begins. A note is a guess, and changes neither the report nor the exit code.

- **Several lines were read as one cell.** All that's between two quote marks is one cell, so a lone `"` as a ditto mark in two rows loses a station. The note comes if a cell below the headings holds both a line break and the file's separator. So a real note of several lines brings it too, if it has that separator. It misses rows that a stray quote mark pulls into a heading.
- **A number with a decimal comma has to be quoted.** Under `station,stop,restart,notes`, the row `Cutting,1,5%,25%` is a stop of 1, a restart of 5% and a note. In a file of commas, each chance or speed that's read is tried joined to the next cell, comma included, with the later cells moved left and the last one empty. The note comes if that gives a valid station with other numbers. So `A,0,1,1` brings it too, even if the last `1` really is a note, or a speed without `--speeds`. It misses a row that needs two joins to be valid, such as `Cutting,1,5%,2,5%` under two spare columns, and a comma in a name or another cell. A file of semicolons never gets it.

## How a period goes

A station that isn't broken is either *ready* or *busy*. The line starts empty, with every station ready. In each period, every station is the first of these that applies:

- **broken**
- **working**, if it's busy: it takes no cart and hands on none
- **starved**: no cart is waiting for it, and the station before it is broken, busy or starved
- **blocked**: the waiting area after it is full, and the station after it is broken, busy or blocked
- **working**: it gets through one cart, and needs no space to hand it to a neighbor that's getting through one too

The first station is never starved, and the last is never blocked. At the end of the period, each station that worked, busy or not, may stop, and each broken one may restart. Each that worked and didn't stop, or has just restarted, is then ready with its speed as the chance, and otherwise busy. A starved or blocked station stays ready. All these chances are independent. At speed 1, a station is never busy.

## What's proved, checked and tested

The proofs are about the figures that the command works out, and not the text of its report. They refer to src/rules.stet, which restates "How a period goes", and to src/notation.stet, which restates how a number is written. Neither shares code with the program. That they say the same as those words is for a reader to judge.

**Proved, about a chance, a speed or a cut:** once the white space around it is dropped, it's read as exactly the number that's written, if that's a number from 0 to 1 within the limits above and in NOTES.md. Anything else is refused, and so is a speed of 0.

**Proved, about a period:**

- Each station does what "How a period goes" says, and none is idle unless one is broken or busy.
- Every way that a period can end gets exactly the chance that the stations' own chances and speeds give it, and those chances total one.
- No waiting area ever holds more carts than it has space for, or fewer than none.

**Checked on every run.** The equation solver isn't proved, so the command checks each answer. If one of these fails, it stops without a report, and exits with 101.

- The answer is a *steady state*: a spread of time over the states that the empty line can reach, which one more period leaves exactly as it was. It's proved that nothing else gets through.
- The line has only one long run, whatever happens early on. This check is only tested. A standard theorem on Markov chains, which isn't proved here, then says that the steady state is the long-run average.
- Reducing a fraction keeps its value.

**Proved, about the figures,** whenever those checks pass:

- All of the steady state's time is counted under the right heading, and so is every cart.
- Each station's working, broken, blocked and starved shares total exactly one.
- Long-run flow is exactly equal through every station.
- Each station's speed times its working share is exactly the line's output.
- The bottleneck's figure is exactly its output on its own, no station's is lower, and a tie goes upstream. The line's output never exceeds it.
- The recommended placement fits the room, and none that fits, even with room left over, has a higher output. Ties are settled as NOTES.md says.
- Today's figures are those of the line with today's spaces. If those fit the room, another placement is recommended only if it has a higher output.
- The first table of placements has each one that uses the whole room, once and with its own figures. The second has the best placement of each number of spaces.
- The mean time blocked or starved is the mean over the stations.
- Each trial of an improvement changes just one thing: it shortens one station's average time for a repair, or for a cart, by the cut, though not below one period.
- The improvement that's named adds output, no other station's trial of that kind adds more, and a tie goes upstream. If none is named, no trial adds any.
- Subtracting one output from another is exact, and rounding gives the nearest value, with a half going up.

**Only tested:**

- That the solver finishes, and that no valid line fails those checks. The tests solve every mix of certain, impossible and uncertain chances in a few small placements, and for three stations, with every mix of slow and full speeds too. They also compare the shares and the output with a separate plain model's, for chances with denominators up to 510 and areas of up to 12 spaces, and for slow stations with less room.
- Reading the file's separator, headings, rows and cells, reading the command line and the numbers in `--today`, passing what was read to the proved code, and the exit codes. Generated sheets are saved with either separator, empty rows and every notation, and have to give the same report.
- That the trials use the recommended placement and the right cut, and that each gain, including the gain from moving, subtracts the right two outputs and has the right sign.
- That with every speed 1, `--speeds` only adds to the report.
- The two notes on rows that look misread, and comparing and printing names. Generated sheets have stray quote marks, unquoted decimal commas, and names with every kind of white space and with invisible characters.
- That the report says today's placement can't be kept exactly when it's larger than the room, and the line on standard error that goes with it.
- The warning of a long wait, which is an estimate from timed runs.
- Writing the report: sorting the placements best first, reaching lowest terms, turning a figure into decimals or a percentage, and putting it in its place. Whole reports are compared with the ones in src/end_to_end/reports, most of which were worked out by hand or by a separate program.
