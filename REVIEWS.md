# Reviews

## 2027-01-09, after the `read` lines
One small bug. Nothing wrong was found in splitting, merging, finishing or the `read` lines.

### What was tried
- 5,000 made-up formula files with `read` lines, ties, zeros and empty parts, against a model written apart from the program. `run`, `try` and random trees of `summarize`, `merge` and `finish`, with and without `--whole`, all agreed with it, and printed each value once.
- Each mistake in the ticket, `read` and `as` as names, odd characters in names and quotes, odd numbers, bad CSV and joined files.
- Links, pipes, file names that aren't UTF-8, an `--out` that's an input, full or closed output, summaries that are cut or joined, and two merges at once.
- Size: 100,000 polling places, 5,570 files or summaries, a million rows with 27,000 candidates, 2,000 formulas and 100,000 `read` lines. `run` and `finish` took seconds, apart from question 5 below. `try` took up to 47 s.

### Bug: a joined file's header is counted as a ballot, if an unused column has another name
The formulas have no `counts` or `numbers` column, so each row is a ballot:

    levels state
    labels candidate
    ballots = count()
    share per candidate = 100 * count() / ballots

Two regions' files were joined by `cat`. Each is accepted alone:

    state,candidate,note
    SP,Ana,
    SP,Ana,
    state,candidate,obs
    RJ,Rui,

- **The right answer** is to refuse line 4 as another header, with exit code 2, as happens if it ends in `note`. It's no ballot, and NOTES.md means another file's header to be refused, though its wording misses this one. Given separately, the files have 3 ballots, with 66.67 for Ana and 33.33 for Rui.
- **The program** prints 4 ballots, with 50 for Ana, 25 for Rui and 25 for a candidate called `candidate`. It exits with 0, and gives no warning. `try` and `summarize` accept the file too.

### For the owner to decide
Each of these is as README.md or NOTES.md says, and each was seen. All exit with 0.
1. **Should names clash if they differ only in their inner spaces, or in control characters?** With `Ana Luz` 30, the same name with a no-break space (U+00A0) 25, and `Maria` 50, Maria wins with no warning. The two Anas print alike, so it's hard to see that a `read` line is needed. Two spaces, or a NUL at the end, also split the votes.
2. **Should a near match of a listed spelling be refused, even if no row has that spelling?** This is the open question in NOTES.md. After `read candidate "Joao" as "João"`, the rows `João` 30, `JOAO` 25 and `Maria` 50 make Maria the winner. Likewise, after `read candidate "branco" as "blank"`, `candidate != "Branco"` keeps the blank votes if every row has `blank`.
3. **Should a listed spelling be refused in any quoted text, and not just in a direct comparison?** Adding `read candidate "Joao" as "João"` silently takes `count(for each town where winner == "Joao")` from 1 to 0. And with `branco` listed, `let b = "branco"` and `candidate != b` count the blank votes as valid. So does `candidate != "blank "`, with its stray space.
4. **Should two merges into one file take turns?** Of 20 pairs of `merge F all.sum NEW.sum --out all.sum` that ran at once, 19 lost a state. `finish` then accepts the smaller count, since it can't notice a missing part. A list of the parts to expect would catch this too.
5. **Is two minutes acceptable for finding outliers?** With `usual` and `spread` as the mean and variance of 5,570 towns' turnouts, `count(for each place where (t - usual) * (t - usual) > 4 * spread)` takes 124 s on 100,000 places. README.md's advice, to put the limit in a `let`, doesn't cover the squared side, and there's no square root.
6. **Should `--out` refuse to replace a file that isn't a summary?** `summarize F north.csv --name north --out south.csv` destroys the south's rows without a word. `merge` does the same to any CSV file.
