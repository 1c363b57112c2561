# Notes

## Open questions
None.

## Rules that must always hold
These hold both with `--speeds` and without it. Without it, every speed is 1. They hold with `--today` too.

1. In the long run, exactly as many carts pass through each station as through every other.
2. No waiting area ever holds more carts than it has space for.
3. Each station's working, broken, blocked and starved shares total exactly one.
4. No placement that fits the room has a higher output than the recommended one, which fits it too.
5. No station's quicker repair adds more output than the one that's called worth the most.
6. Every figure is the line's exact long-run value. It's rounded only to be printed, never to be compared.
7. The same stations, chances and speeds give the very same report, however the sheet was saved.
8. A chance or a speed is read as exactly the number that's written, or is refused.
9. Every file that was accepted before semicolons and decimal commas were read still gives the same report for the same command, apart from README.md's rules for comparing and printing names.
10. Each station's speed times its working share is exactly the line's output.
11. The line's output never exceeds the bottleneck's output on its own.
12. No station's quicker work adds more output than the one that's named.
13. If every speed is 1, `--speeds` only adds to the report, and changes none of its figures.
14. Today's output is the line's exact output with today's spaces, and the gain from moving is the exact difference, rounded only to be printed.
15. If today's placement fits the room, another is recommended only if it has a higher output, by however little.
16. Without `--today`, every report is as it was before that option, apart from those rules for names, and takes no longer.
17. A report says that today's placement can't be kept exactly when it's larger than the room.
18. No two accepted names differ only in case, white space between words or invisible characters.
19. Every file that was accepted before the notes on misread rows keeps its report, apart from the rules for names and the lines on a placement that's larger than the room. No note changes a report or an exit code.

## Other rules
- A period goes as README.md says.
- A repair improvement is a share off one station's average repair time, with the recommended placement kept. A speed improvement is a share off its average time for a cart, in the same way. Neither time goes below one period, so a station at speed 1 shows no gain from quicker work, even if it's the bottleneck.
- The bottleneck is the station whose output on its own, speed × restart / (restart + stop), is lowest. A tie goes upstream.
- Without `--speeds`, any `speed` column is ignored, whatever it holds and however often it's repeated. Once the stations have been read, one line on standard error says that `--speeds` would use it.
- About a dozen carts is room enough. Figures stay exact, however long that takes, and the room has no limit.
- A station that has neither work to do nor room to put it counts as starved.
- Among placements with exactly the same output, today's is recommended if it's one of them and fits the room. Otherwise it's the one that uses the fewest spaces, and then the one that has them furthest downstream: the fewest in the first waiting area, and then in the second. The two tables of placements take no notice of today's.
- `--today` is whole numbers in the digits 0 to 9, joined by `+`, with one for each waiting area. Leading zeros are allowed, and the report drops them. Anything else exits with 2, and so does a number that's too large for `--room` to take (over 2^56).
- If several stations' quicker repairs add exactly the same output, the one furthest upstream is named. If none adds any, none is named. The same goes for quicker work.
- A space still differs from none when names are compared, so `Fine sanding` and `Finesanding` are two. Accents count too, but not whether they were typed as one character or two. Letters that only look alike count as different, and so do control characters, which print as `�`. An invisible character that's left out of the comparison stays in the name.
- The file has to have each of its three columns once, in any order, and with `--speeds` a fourth, `speed`. Other columns are ignored, whatever their headings, but every row needs a cell for each.
- The first row alone settles what's between the cells. It's commas if reading that row with commas gives a heading `station`, and otherwise semicolons if reading it with those does. If neither does, the file is refused for what's wrong with it as a file of commas. Quoting works alike in both kinds, and the other mark is ordinary text.
- White space is what Unicode calls so, which includes no-break spaces but not zero-width ones. It's ignored around a heading, a name and a chance.
- A line break inside a cell is any character that Unicode says always ends a line: LF, CR, a vertical tab, a form feed, U+0085, U+2028 or U+2029. Line numbers count only LF and CR LF.
- A row gets each note about a misreading at most once. They come in the file's order, before any other line on standard error, and even if `--today` is then refused for its count.
- For the note on a decimal comma, the joined row is judged by itself, so its name may be another row's. Its numbers are compared by value, so `1,00` is no other number than `1`.
- If just one heading names a needed column with no more than spaces, tabs, form feeds and line breaks around it, that's the column. Any that has other white space around the same name is then ignored. Two plain ones are a repeat, and so are two others with no plain one.
- Below the headings, a row whose cells are all empty or only white space is skipped, however many cells it has. Line numbers in messages still count it. A row with anything in any cell, even in an ignored column, has to be a station.
- A speed is written like a chance, above 0 and at most 1, and a speed cut like a repair cut.
- A chance or a repair cut may have a decimal comma in place of a decimal point. Neither ever separates thousands. A number with two marks is refused, and so is a fraction with any. The report always has decimal points.
- A whole or decimal number may be followed by `E` or `e`, an optional sign and one to three digits, before any `%`. A longer exponent is refused, and so is one in a fraction.
- Printed figures are each rounded to the nearest, with a half going up, so a station's printed shares can miss 100% by a hundredth or two.
- A number in a chance can have up to 5,000 digits, not counting its exponent.
