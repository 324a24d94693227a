# Notes

## Open questions
- **Should a `read` line be able to give a name to a cell with nothing visible?** Say that one lists U+200B as a spelling of `blank`. The row is refused as blank, as the ticket asks of every such cell. That's taken as a row that can't be read (rule 7), and not as one that rule 15 would count.
- **Should a summary from an earlier build open, if its rows would now be refused?** One whose names or parts' names now clash, with each other or with a listed spelling, is refused, since rules 8 and 12 come first. One with a name that has nothing visible still opens.

## Rules that must always hold
1. However the rows are divided, and in whatever order the pieces are merged, I get exactly the result that one list of all the rows would give.
2. A percentage comes from merged counts. Nothing is rounded until it's printed, and no total is too large to be exact.
3. A town's winner is chosen only after all of the town's pieces are combined. The same goes for everything else that's finished.
4. A tie never goes to whoever happened to be counted first.
5. Two towns with the same name, in different states, are never counted as one.
6. If a formula needs every individual value, I'm told so.
7. A row that can't be read stops the count. It's never skipped or guessed at.
8. Votes are never split between names that differ only in case, invisible characters, or the kind or number of spaces between words, however the rows are divided among files or ordered.
9. A file that's cut anywhere but at the end of a line never gives results.
10. Different numbers in a `per` column never print alike.
11. However rows are divided among parts, merged and finished early, the commands of a count that `finish` accepts have together printed each of `run`'s values exactly once.
12. No part is counted twice, and no finished place takes in more rows.
13. A damaged summary, or one of other formulas, never gives results.
14. A command that fails, in any way, leaves its `--out` file as it was, or absent. The one exception is a disk that fails after the summary has its name, and can't be read back.
15. Every row with a spelling that a `read` line lists is counted once, for the name that it stands for.
16. A formula file that worked before there were `read` lines gives the same answers.
17. No command overwrites my rows.
18. No merge that succeeded loses its parts to another running at the same time.

## Other rules
- A tie has no winner. Its leader is undefined, and its lead is 0.
- As in SQL, an aggregate skips undefined values, and a `where` keeps only what's true. Anything else that's made from an undefined value is undefined, unless the other side of an `and` or an `or` settles it.
- A sum or a count of nothing is 0. Any other aggregate of nothing is undefined, and so is the `lead` of a candidate who has no rival in the rows.
- A group exists only if it has a row, so a candidate with no row in a town doesn't take part there. The country always exists.
- An aggregate inside another, as in `count(where votes > mean(votes))`, covers the same group's rows, whatever the outer `where` says.
- The leader among towns is named with its state, as in `PI / Bom Jesus`, and can't be compared with a bare name.
- A formula is flagged if it takes a median, has to keep rows apart by a number column, or has to send each smaller place's value up to meet a larger place's total. That goes by how it's written. A `where` that waits for a total is split off, and so is such a factor in a `sum`, a `mean` or a `variance`, whether it ranges over rows or over groups. So with `let all = sum(votes)`, neither `sum(votes / all)` nor `sum(sum(votes) / all for each town)` is flagged.
- There's no other algebra. `max(votes / all)` and `max(sum(votes) / all for each town)` are flagged, and so is a sum of a helper that already has the factor in it. Every median is flagged, even one over candidates. A variance that's written out by hand may be flagged, while `variance` isn't.
- A formula for each town that reads a larger place's total gets a note, and not a flag, even if it's `per place, candidate`. So does a sum of ratios.
- A sum of ratios stays exact, even where that's slow.
- The printed routines write a constant as `yes`, `no` or `undefined`. If a column or a formula there has that name, they write `(0 == 0)`, `(0 != 0)` or `(0 / 0)` instead. A control character in quoted text is printed as `�`.
- A flagged formula is still computed exactly, by sending the values that it needs. A flag doesn't change the exit code. Every command but `plan` prints flags on standard error.
- CSV has to be UTF-8, and its separator (comma, semicolon, tab or bar) is the one that shows every declared column in the header. Cells are trimmed of every kind of space, and it doesn't matter whether an accented letter is encoded as one character or two, in rows or in formulas.
- Case is compared by Unicode's default full folding, so `Weiß` clashes with `WEISS`. A name with a space that only an invisible character keeps from being trimmed clashes with the trimmed name. A quoted text isn't trimmed, so `"blank "` neither equals `blank` nor clashes with it. Only the first clash is reported.
- Only a quoted text that's compared directly with a column is checked for a clash. So `winner == "joão"`, or a text that's put in a `let` first, is silently never equal to `João`.
- `read` and `as` aren't keywords, so a column or a formula may have either name. A `let` counts as a formula, so no `read` line may follow one. Several lines may have the same name after `as`.
- A listed spelling only matches a cell that's the same, once that's trimmed and its accents are encoded alike. `read candidate "Joao" as "João"` doesn't cover `JOAO`, which is refused unless it's in one of that column's lines, before or after `as`. For a level, that goes for every larger place. `JOÃO`, which only looks like the name after `as`, is refused just if a row counts for `João`.
- A row with a listed spelling is checked for clashes under both that spelling and its name, and in the places that its larger levels stand for. Two spellings that stand for one name never clash. Two that stand for different names do, even if both are listed, since rule 8 comes first.
- A quoted text also clashes with a listed spelling that a row has, unless it's that spelling's name. So after `read candidate "branco" as "blank"`, `candidate != "Branco"` is refused if a row has `branco`.
- Only a direct comparison with a listed spelling is a mistake. `winner == "Joao"` is silently never true.
- A cell with nothing visible, in a declared column, is refused as blank, even if a `read` line lists it. `1.500` is refused as a count, and a decimal comma anywhere.
- A line break is LF or CR LF. An empty file, and a header with no line break after it, are refused as cut short.
- An empty line isn't a row. A row with too many or too few cells is refused, and so is a header that names a column twice. A row in which every cell is a column's name is refused as the header of another file. So is one that has every declared column's name among its cells, in any order. If `town` is the only declared column, then no cell may be `town`.
- Two equal rows both count. A file that's named twice is refused. Each copy of a file gets its own warning, which names the first file with those bytes.
- Printing rounds halves away from zero. A leader among the values of a number column is a formula's value, so it's rounded too, unless it has several parts. Groups are sorted by their names' bytes, or by value for a number column.
- A formula may be nested some 500 deep, and chain some 2,000 operators.
- Two formula files are the same if they parse alike. So needless parentheses, `1.0` for `1` and `per state, town` for `per town` aren't differences. Another name, another order, a space inside quotes, a `let` that nothing uses and any change to the `read` lines, even in their order, all are.
- Formulas with the same `per` share a table, even if some of its values were printed earlier.
- `merge --whole town` is accepted if every summary is already finished to the state. It prints nothing, and the states stay finished.
- A summary keeps every label's names, even if no formula uses the label, so that clashes can be found. A finished state's summary thus grows with a label such as `voter`, and `plan` gives no flag or note for that.
- Part names also count as one if they differ only in spaces at their ends, or in how an accent is encoded. A summary that's named twice is refused as a part that comes twice.
- The warning about a file in two parts uses the names that `summarize` was given, and adds the parts if those names are the same. Later merges don't repeat it. If either copy's places are finished, the summaries are refused instead.
- A summary with no rows is a part like any other. A formula that a command has no values for is left out, but with no rows at all the headings are printed, as by `run`.
- A file begins as a summary does if its first line is `tallies summary 1`, or if it's cut short inside that line. `--out` is looked at once the input has been accepted.
- `--out` has to be a regular file, or a link to one. The results are printed once the new summary is on the disk, and before it takes that name. So if a command prints results and then fails, they don't count, and it has to be run again.
- If the disk fails once the summary has its name, the command still succeeds, since the old file is gone. It warns that a power cut may bring the old one back. If it can't even read the file to see which it is, it says so and exits with 3. That's the exception in rule 14.
- A command waits for its turn at `--out` for as long as it takes. `merge` has its turn from before it reads any summary, and `summarize` only while it prints and saves. Commands that write other files don't wait, and nor does `finish`. A turn is a lock on the file, so a disk with no locks gives the exit code 3, and other programs aren't kept out.
