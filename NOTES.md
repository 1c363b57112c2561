# Notes

## Open questions
- **Should `stop`, beside a second `stop` that has a no-break space around it, be refused as a repeated column?** Ignoring white space around headings would make it one. But such a file has always been accepted, with the second column ignored, so rule 9 keeps it that way, and rule 7 carries that over to semicolons. Refusing it would take an exception to rule 9.

## Rules that must always hold
1. In the long run, exactly as many carts pass through each station as through every other.
2. No waiting area ever holds more carts than it has space for.
3. Each station's working, broken, blocked and starved shares total exactly one.
4. No placement that fits the room has a higher output than the recommended one, which fits it too.
5. No station's quicker repair adds more output than the one that's called worth the most.
6. Every figure is the line's exact long-run value. It's rounded only to be printed, never to be compared.
7. The same stations and chances give the very same report, however the sheet was saved.
8. A chance is read as exactly the number that's written, or is refused.
9. Every file that was accepted before semicolons and decimal commas were read still gives the same report.

## Other rules
- A period goes as README.md says.
- A repair improvement is a share off one station's average repair time, with the recommended placement kept.
- About a dozen carts is room enough. Figures stay exact, however long that takes, and the room has no limit.
- A station that has neither work to do nor room to put it counts as starved.
- Among placements with exactly the same output, the one that uses the fewest spaces is recommended, and then the one that has them furthest downstream: the fewest in the first waiting area, and then in the second.
- If several stations' quicker repairs add exactly the same output, the one furthest upstream is named. If none adds any, none is named.
- Every station needs a name of its own, ignoring case. The file has to have each of its three columns once, in any order. Other columns are ignored, whatever their headings, but every row needs a cell for each.
- The first row alone settles what's between the cells. It's commas if reading that row with commas gives a heading `station`, and otherwise semicolons if reading it with those does. If neither does, the file is refused for what's wrong with it as a file of commas. Quoting works alike in both kinds, and the other mark is ordinary text.
- White space is what Unicode calls so, which includes no-break spaces but not zero-width ones. It's ignored around a heading, a name and a chance.
- If just one heading names a needed column with no more than spaces, tabs, form feeds and line breaks around it, that's the column. Any that has other white space around the same name is then ignored (see the open question).
- Below the headings, a row whose cells are all empty or only white space is skipped, however many cells it has. Line numbers in messages still count it. A row with anything in any cell, even in an ignored column, has to be a station.
- A chance or a repair cut may have a decimal comma in place of a decimal point. Neither ever separates thousands. A number with two marks is refused, and so is a fraction with any. The report always has decimal points.
- A whole or decimal number may be followed by `E` or `e`, an optional sign and one to three digits, before any `%`. A longer exponent is refused, and so is one in a fraction.
- Printed figures are each rounded to the nearest, with a half going up, so a station's printed shares can miss 100% by a hundredth or two.
- A number in a chance can have up to 5,000 digits, not counting its exponent.
