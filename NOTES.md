# Notes

## Open questions
- **Is this how a period goes?** The spec doesn't say, so the program uses Buzacott's model of a paced line. A working station gets through one cart a period, and can hand its work straight to a neighbor that's working too. Only a station that worked can stop. If the stations differ in speed, or can park a finished cart on the bench, the real line's numbers will differ.
- **What is a repair improvement?** Here it's one station's average repair taking 10% less time, or any other share that the planner gives. Its worth is the output that it adds with the recommended placement kept as it is. Adding one percentage point to a restart chance instead named another station for 20 of 200 random lines.
- **Should it read a sheet that's saved with Vietnamese settings?** It takes commas between cells and a decimal point. It refuses semicolons, `0,05`, `1E-05` and a row of empty cells. It could accept them, but would have to guess the separator, and whether `1.000` is one or a thousand.
- **Is "a few carts" at most about a dozen?** The room has no limit, and every placement is solved exactly, which for four stations takes minutes beyond that. Much more room would need approximate figures, and rules 4 and 6 would no longer be exact.

## Rules that must always hold
1. In the long run, exactly as many carts pass through each station as through every other.
2. No waiting area ever holds more carts than it has space for.
3. Each station's working, broken, blocked and starved shares total exactly one.
4. No placement that fits the room has a higher output than the recommended one, which fits it too.
5. No station's quicker repair adds more output than the one that's called worth the most.
6. Every figure is the line's exact long-run value. It's rounded only to be printed, never to be compared.

## Other rules
- A station that has neither work to do nor room to put it counts as starved.
- Among placements with exactly the same output, the one that uses the fewest spaces is recommended, and then the one that has them furthest downstream: the fewest in the first waiting area, and then in the second.
- If several stations' quicker repairs add exactly the same output, the one furthest upstream is named. If none adds any, none is named.
- Every station needs a name of its own, ignoring case. The file has to have each of its three columns once, in any order. Other columns are ignored, whatever their headings, but every row needs a cell for each.
- Printed figures are each rounded to the nearest, with a half going up, so a station's printed shares can miss 100% by a hundredth or two.
- A number in a chance can have up to 5,000 digits.
