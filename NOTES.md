# Notes

## Rules that must always hold
These hold with every option. Without `--speeds`, every speed is 1.

1. In the long run, exactly as many carts pass through each station as through every other. That's the line's output, and it's exactly each station's speed times its working share.
2. No waiting area ever holds more carts than it has space for.
3. Each station's working, broken, blocked and starved shares total exactly one.
4. The line's output never exceeds the bottleneck's output on its own.
5. The recommended placement fits the room, and no other that fits has a higher output. If today's placement fits, another is recommended only if it has a higher output, by however little.
6. A report says that today's placement can't be kept exactly when it's larger than the room.
7. No station's quicker repair adds more output than the one that's named, and the same goes for quicker work.
8. Every figure is the line's exact long-run value, including today's output with today's spaces, and a gain is the exact difference of two outputs. A figure is rounded only to be printed, never to be compared.
9. A chance or a speed is read as exactly the number that's written, or is refused.
10. The same stations, chances and speeds give the very same report, however the sheet was saved.
11. If every speed is 1, `--speeds` only adds to the report, and changes none of its figures.
12. No two accepted names differ only in case, white space between words or invisible characters.
13. No note on a misread row changes a report or an exit code.

## Other rules
These are the ones that neither SPEC.md nor README.md gives.

### Placements and the report
- About a dozen carts is room enough. With more, figures stay exact, however long that takes.
- Ties between placements go to today's, if it's one of them and fits the room. Otherwise they go to the one that uses the fewest spaces, and then to the one that has them furthest downstream: the fewest in the first waiting area, and then in the second.
- The digits in `--today` are 0 to 9. Leading zeros are allowed, and the report drops them. A number that's too large for `--room` to take (over 2^56) exits with 2.
- Each printed figure is rounded by itself, so a station's printed shares can miss 100% by a hundredth or two.
- The report writes `1,200 spaces`, but `1200 spaces` where it says that today's placement can't be kept.

### Columns, rows and cells
- The file has to have each column that's read just once, in any order. Other columns are ignored, whatever their headings, but every row needs a cell for each.
- Without `--speeds`, a `speed` column may hold anything, and may be repeated. The line on standard error about it only comes once the stations have been read.
- If neither separator gives a heading `station`, the file is refused for what's wrong with it as a file of commas. Quoting works alike with both separators, and the other mark is ordinary text.
- If just one heading names a needed column with no more than spaces, tabs, form feeds and line breaks around it, that's the column. Any that has other white space around the same name is then ignored. Two plain ones are a repeat, and so are two others with no plain one.
- An empty row may have any number of cells, and line numbers in messages still count it. A row with anything in any cell, even in an ignored column, has to be a station.
- White space is what Unicode calls so, which leaves out zero-width spaces. It's ignored around a name and a chance, as it is around a heading.
- A line break inside a cell is any character that Unicode says always ends a line: LF, CR, a vertical tab, a form feed, U+0085, U+2028 or U+2029. Line numbers count only LF and CR LF.
- A number in a chance can have up to 5,000 digits, not counting its exponent.

### Names
- A space differs from none when names are compared, so `Fine sanding` and `Finesanding` are two. Accents count too, but not whether they were typed as one character or two.
- Letters that only look alike count as different, and so do control characters, which print as `�`.
- An invisible character that's left out of the comparison stays in the name.

### Notes on misread rows
- A row gets each note at most once. They come in the file's order, before any other line on standard error, and even if `--today` is then refused for its count.
- For the note on a decimal comma, the joined row is judged by itself, so its name may be another row's. Its numbers are compared by value, so `1,00` is no other number than `1`.
