# Carts Between the Benches

A command that solves a short furniture line's long-run output in exact fractions, when its stations stop at random. It tries every placement of the room for waiting carts, and reports the best one, the time that's lost to blocking and starving, and the repair improvement that's worth the most.

## Running it

List three or four stations in the order that work passes through them, with each one's chances of stopping and of restarting in a period. A chance is written as `0.05`, `5%` or `1/20`, and a restart chance has to be above 0. This is examples/chairs.csv:

    station,stop,restart
    Cutting,2%,25%
    Sanding,5%,20%
    Assembly,1%,50%
    Finishing,3%,30%

Build the command, and tell it how many carts can wait in all:

    stet build -o tmp/carts
    tmp/carts examples/chairs.csv --room 6

The report begins like this, with each waiting area's spaces in brackets:

    Best placement: Cutting [2] Sanding [3] Assembly [1] Finishing
    Output: 0.745637 carts a period
    Best repair improvement: Sanding, +0.013668 carts a period

    Each station's time, with the best placement
    Station    Working  Broken  Blocked  Starved
    Cutting     74.56%   5.97%   19.47%    0.00%
    Sanding     74.56%  18.64%    3.23%    3.57%
    Assembly    74.56%   1.49%    5.62%   18.33%
    Finishing   74.56%   7.46%    0.00%   17.98%

It goes on to compare each station's repair improvement, every placement of the room, and the best that less room can do. There a placement is written as `2+3+1`, and its time blocked or starved is the mean over the stations.

- `--exact` also prints the outputs and shares as fractions, which can run to thousands of digits.
- `--repair-cut 25%` sets how much of a station's average repair time an improvement would save. It's 10% otherwise. No repair takes less than one period.
- `-` in place of the file reads standard input.

It exits with 1 if the stations can't be read, 2 for a wrong command line, and 3 if the report can't be written.

The room has no limit, but the time grows steeply with it, and with the digits in the chances. On four cores, the example takes half a second for 6 carts, 15 seconds for 10, and about a minute and 130 MB for 12. Its first three stations take 6 seconds for 20.

## How a period goes

The line starts empty, with no station broken. In each period, every station is the first of these that applies:

- **broken**
- **starved**: no cart is waiting for it, and the station before it is broken or starved
- **blocked**: the waiting area after it is full, and the station after it is broken or blocked
- **working**: it gets through one cart, and needs no space to hand it to a neighbor that's working too

The first station is never starved, and the last is never blocked. At the end of the period, each station that worked may stop, and each broken one may restart, all independently.

## What's proved, checked and tested

**Proved,** for every line and every room:

- No waiting area ever holds more carts than it has space for, or fewer than none.
- Each station's working, broken, blocked and starved shares total exactly one.
- Long-run flow is exactly equal through every station. This is derived from the balance check below.
- The recommended placement fits the room, and none that fits, even with room left over, is solved to a higher output.
- The advised repair adds output, and no other station's trial adds more. If none is advised, no trial adds any. Working out each trial's improved chance is only tested.

**Checked on every run.** The equation solver isn't proved. Instead, a proved check confirms that in its answer each state of the line is entered exactly as often as it's left. The program also checks that the line has only one long run. It stops without a report if either check fails.

**Only tested:** that the activities and chances in each period are the ones described above, and that lost time goes under the right heading. Both are compared with a separate plain model, and with lines worked out by hand. Reading the file, and sorting, averaging, rounding and printing the report, are only tested too.
