# Notes

## Rules that must always hold
1. However the rows are divided, and in whatever order the pieces are merged, I get exactly the result that one list of all the rows would give. If regions are counted apart, the commands of a count that `finish` accepts have together printed each of those values exactly once.
2. A percentage comes from merged counts. Nothing is rounded until it's printed, and no total is too large to be exact, even where that's slow.
3. A town's winner is chosen only after all of the town's pieces are combined. The same goes for everything else that's finished.
4. A tie never goes to whoever happened to be counted first.
5. Two towns with the same name, in different states, are never counted as one.
6. If a formula needs every individual value, I'm told so.
7. A row that can't be read stops the count, and so does a file that's cut anywhere but at the end of a line. A row is never skipped or guessed at.
8. Votes are never split between names that differ only in case, invisible characters, or the kind or number of spaces between words, however the rows are divided among files or ordered.
9. Every row with a spelling that a `read` line lists is counted once, for the name that it stands for, unless rule 7 or 8 stops the count.
10. Different numbers in a `per` column never print alike.
11. No part is counted twice, and no finished place takes in more rows.
12. A damaged summary, or one of other formulas, never gives results.
13. `--out` never costs me data. No command overwrites my rows, no merge that succeeded loses its parts to another running at the same time, and a command that fails in any way leaves the file as it was, or absent. The one exception is a disk that fails after the summary has its name, and can't be read back.

## Other rules
These are the rules that neither SPEC.md nor README.md gives.

### Formulas
- As in SQL, an aggregate skips undefined values, and a `where` keeps only what's true. Anything else that's made from an undefined value is undefined, unless the other side of an `and` or an `or` settles it.
- A sum or a count of nothing is 0, and any other aggregate of nothing is undefined. The country is a group even if it has no rows.
- The `lead` in a tie is 0, and that of a candidate who has no rival in the rows is undefined.
- An aggregate inside another, as in `count(where votes > mean(votes))`, covers the same group's rows, whatever the outer `where` says.
- The leader among towns is named with its state, as in `PI / Bom Jesus`, and can't be compared with a bare name.
- `read` and `as` aren't keywords, so a column or a formula may have either name.
- A `read` line for a level applies in every larger place. Several lines may have the same name after `as`, and `plan` shows them all in the local summary.
- A `read` line is a mistake if it follows a `let`, if its column isn't a level or a label, if a text in it is empty or has a space at either end, or if a spelling is listed twice for its column or is also a name after `as` there. So is a formula that compares the column directly with a listed spelling, as `candidate != "Joao"` does.
- A formula may be nested some 500 deep, and chain some 2,000 operators. A formula file needs no final line break.

### Flags
- A formula is flagged if it takes a median, even over candidates, has to keep rows apart by a number column, or has to send each smaller place's value up to meet a larger place's total. It's still computed exactly, and the exit code doesn't change. Every command but `plan` prints flags on standard error.
- A flag goes by how the formula is written. A `where` that waits for a total is split off, and so is such a factor in a `sum`, a `mean` or a `variance`, but there's no other algebra. So with `let all = sum(votes)`, neither `sum(votes / all)` nor `sum(sum(votes) / all for each town)` is flagged. With `max` in place of the outer `sum` both are, and so is a sum of a helper that already has the factor in it. A variance that's written out by hand may be flagged, while `variance` isn't.
- A formula for each town that reads a larger place's total gets a note, and not a flag, even if it's `per place, candidate`. So does a sum of ratios.

### CSV files
- A file has to be UTF-8, and its separator (comma, semicolon, tab or bar) is the one that shows every declared column in the header. A header may not name a column twice.
- A line break is LF or CR LF, and an empty line isn't a row. An empty file, and a header with no line break after it, are refused as cut short.
- Cells are trimmed of every kind of space, and it doesn't matter whether an accented letter is encoded as one character or two, in rows or in formulas.
- A row is refused if it has too many or too few cells, `1.500` as a count, or a number with a decimal comma. A declared column's cell with nothing visible is refused as blank, even if a `read` line lists it.
- A row is refused as the header of another file if it has every declared column's name among its cells, in any order, or if every cell is some column's name. So if `town` is the only declared column, no cell may be `town`.
- A file that's named twice is refused. Each copy of a file that has a row gets its own warning on standard error, which names the first file with those bytes. If they're in two parts, it comes from the `merge` or `finish` that brings those together. It then uses the names that `summarize` was given, with the parts' names if those are the same, and later merges don't repeat it. If either copy's places are finished, the summaries are refused instead.

### Clashes
- Two texts look alike if they're the same after Unicode's default full case folding, as `Weiß` and `WEISS` are, with their invisible characters removed, the spaces that this leaves at their ends trimmed, and each run of white space made one space. So `AnaLuz` doesn't look like `Ana Luz`, nor the Turkish `ı` and `İ` like `I` and `i`. The invisible characters are Unicode's default ignorable ones, and the control characters that aren't white space. Only the first clash is reported, with each spelling's file and line, and with an invisible character or an unusual space shown by its code, as in `Jo<U+200B>ão`. These are what's compared:
  - **Two rows,** whether they're in one file, two files or two summaries. A level's names only clash in the same larger places, so `Bom Jesus` in PI and `BOM JESUS` in RS are fine. A row is checked under both its spelling and the name that this stands for, in the places that its larger levels stand for. Two spellings of one name never clash, but two of different names do, even if both are listed. So after `read candidate "Joao" as "João"`, `JOÃO` is refused just if a row counts for `João`.
  - **A row and a `read` line.** A listed spelling only matches a cell that's the same. A cell that only looks like it is refused, in every larger place, unless it's in one of that column's lines, before or after `as`.
  - **A row and a quoted text** that's compared directly with its column, by `==` or `!=`. The text also clashes with a listed spelling that a row has, unless it's that spelling's name. It isn't trimmed, so `"blank "` neither equals `blank` nor clashes with it. No other text is checked, so `winner == "joão"` is silently never true, and nor is `winner == "Joao"` or a comparison with such a text in a `let`.
  - **Two parts' names.** They count as one if they look alike, or differ only in spaces at their ends or in how an accent is encoded. A summary that's named twice is refused as a part that comes twice.

### Printing
- A number in a `per` column gets as many more decimals as it needs to be exact, in `try` too. `summarize`, `merge` and `finish` take `--decimals` and `--exact` as `run` does.
- Halves are rounded away from zero. A leader among the values of a number column is rounded like any formula's value, unless it has several parts.
- Groups are sorted by their names' bytes, or by value for a number column.
- Formulas with the same `per` share a table, in which the cells of values that were printed earlier are blank. A formula that a command has no values for is left out, but with no rows at all the headings are printed, as by `run`.
- The printed routines write a constant as `yes`, `no` or `undefined`. If a column or a formula there has that name, they write `(0 == 0)`, `(0 != 0)` or `(0 / 0)` instead. A control character in quoted text is printed as `�`.

### Summaries
- Two formula files are the same if they parse alike. So comments, spacing, line endings, needless parentheses, `1.0` for `1` and `per state, town` for `per town` aren't differences. Another name, another order, a space inside quotes, a `let` that nothing uses and any change to the `read` lines, even in their order, all are.
- A summary with no rows is a part like any other.
- `finish` takes summaries that are finished to different levels. So does `merge`, if `--whole` names the largest of those levels, or a larger one. `merge --whole town` is also accepted if every summary is already finished to the state. It prints nothing, and the states stay finished.
- A summary holds what WHAT TRAVELS lists, the names of its parts and labels, and the names of its finished places, with any listed spellings that its rows had for them. One with nothing finished has the names of all its places instead, and a hash of each CSV file. So a finished state takes under 2 KB in the example election, but grows with a label such as `voter`, and `plan` gives no flag or note for that.
- A summary from an earlier build is refused if its names or its parts' names now clash, with each other or with a listed spelling. It still opens if a name merely has nothing visible.
- `--out` has to be a regular file, or a link to one, and is written in these steps:
  1. The command waits for its turn, for as long as that takes. `merge` has its turn from before it reads any summary, and `summarize` only while it prints and saves. A turn is a lock on the file, by whatever name, and ends if its command is killed. It doesn't hold up `finish`, writers of other files or other programs, and a disk with no locks gives the exit code 3.
  2. Once the input has been accepted, the old file is looked at. It counts as a summary if its first line is `tallies summary 1`, or if it's cut short inside that line, even if it's damaged or of other formulas.
  3. The results are printed once the new summary is on the disk, and before it takes the name. So if a command prints results and then fails, they don't count, and it has to be run again.
  4. If the disk fails once the summary has its name, the command succeeds, and warns that a power cut may bring the old file back. If it can't read the file to see which it is, it says so and exits with 3.
