# Reviews

## 2027-01-09, after the `read` lines
One small bug. Nothing wrong was found in splitting, merging, finishing or the `read` lines.

### What was tried
- 5,000 made-up formula files with `read` lines, ties, zeros and empty parts, against a model written apart from the program. `run`, `try` and random trees of `summarize`, `merge` and `finish`, with and without `--whole`, all agreed with it, and printed each value once.
- Each mistake in the ticket, `read` and `as` as names, odd characters in names and quotes, odd numbers, bad CSV and joined files.
- Links, pipes, file names that aren't UTF-8, an `--out` that's an input, full or closed output, summaries that are cut or joined, and two merges at once.
- Size: 100,000 polling places, 5,570 files or summaries, a million rows with 27,000 candidates, 2,000 formulas and 100,000 `read` lines. `run` and `finish` took seconds, apart from question 5 below. `try` took up to 47 s.

### Bug: a joined file's header is counted as a ballot, if an unused column has another name
The formulas have no `counts` or `numbers` column, so each row is a ballot:

    levels state
    labels candidate
    ballots = count()
    share per candidate = 100 * count() / ballots

Two regions' files were joined by `cat`. Each is accepted alone:

    state,candidate,note
    SP,Ana,
    SP,Ana,
    state,candidate,obs
    RJ,Rui,

- **The right answer** is to refuse line 4 as another header, with exit code 2, as happens if it ends in `note`. It's no ballot, and NOTES.md means another file's header to be refused, though its wording misses this one. Given separately, the files have 3 ballots, with 66.67 for Ana and 33.33 for Rui.
- **The program** prints 4 ballots, with 50 for Ana, 25 for Rui and 25 for a candidate called `candidate`. It exits with 0, and gives no warning. `try` and `summarize` accept the file too.

### For the owner to decide
Each of these is as README.md or NOTES.md says, and each was seen. All exit with 0.
1. **Should names clash if they differ only in their inner spaces, or in control characters?** With `Ana Luz` 30, the same name with a no-break space (U+00A0) 25, and `Maria` 50, Maria wins with no warning. The two Anas print alike, so it's hard to see that a `read` line is needed. Two spaces, or a NUL at the end, also split the votes.
2. **Should a near match of a listed spelling be refused, even if no row has that spelling?** This is the open question in NOTES.md. After `read candidate "Joao" as "João"`, the rows `João` 30, `JOAO` 25 and `Maria` 50 make Maria the winner. Likewise, after `read candidate "branco" as "blank"`, `candidate != "Branco"` keeps the blank votes if every row has `blank`.
3. **Should a listed spelling be refused in any quoted text, and not just in a direct comparison?** Adding `read candidate "Joao" as "João"` silently takes `count(for each town where winner == "Joao")` from 1 to 0. And with `branco` listed, `let b = "branco"` and `candidate != b` count the blank votes as valid. So does `candidate != "blank "`, with its stray space.
4. **Should two merges into one file take turns?** Of 20 pairs of `merge F all.sum NEW.sum --out all.sum` that ran at once, 19 lost a state. `finish` then accepts the smaller count, since it can't notice a missing part. A list of the parts to expect would catch this too.
5. **Is two minutes acceptable for finding outliers?** With `usual` and `spread` as the mean and variance of 5,570 towns' turnouts, `count(for each place where (t - usual) * (t - usual) > 4 * spread)` takes 124 s on 100,000 places. README.md's advice, to put the limit in a `let`, doesn't cover the squared side, and there's no square root.
6. **Should `--out` refuse to replace a file that isn't a summary?** `summarize F north.csv --name north --out south.csv` destroys the south's rows without a word. `merge` does the same to any CSV file.

## 2027-01-09, a second look
Two bugs: one takes minutes where a second would do, and one misprints a number. No count was wrong. The first review's bug is still there.

### What was tried
- 12,000 made-up formula files, with up to five levels, two labels, columns declared in any order, deeply nested aggregates, and `per` and `leader` over numbers. None crashed, `try` agreed on every division, and `finish` of two parts agreed with `run`.
- Every pair of upper and lower case, and every accented letter in both encodings, against Python's Unicode tables. The only pair that didn't clash was `ı` and `I`, as README.md says.
- Stray quotes, lone CRs, cells of several lines, `#NULO#` in a formula and odd numbers. Odd and repeated options, an `--out` that's a dangling link or a private file, and the program's output as its input.
- Size: long lists of towns, 20,000 chained helpers, 200,000 operators, and a covariance and a mean deviation over 5,570 towns. Only the lists were slow.
- The gaps that README.md and NOTES.md name, where the first review hadn't tried them.

### Bug 1: a region that's given as a list of towns takes minutes
The formulas have no other way to name a region that isn't a column, such as the 772 towns of the Legal Amazon. This makes 100,260 polling places with 13 candidates, and a list of `n` towns:

    awk 'BEGIN { print "state,town,place,candidate,votes"
      for (t = 0; t < 5570; t++) for (p = 0; p < 18; p++) for (c = 0; c < 13; c++)
        printf "s%d,t%d,%d,c%d,%d\n", t % 27, t, p, c, (t + p * c) % 90 }' > rows.csv
    awk -v n=1250 'BEGIN { print "levels state, town, place\nlabels candidate\ncounts votes\nlet listed per town ="
      for (t = 0; t < n; t++) printf "  %s state == \"s%d\" and town == \"t%d\"\n", t ? "or" : "", t % 27, t
      print "let total = sum(votes where listed)"
      print "share per candidate = 100 * sum(votes where listed) / total" }' > list.tally
    tmp/main run list.tally rows.csv

- **The right answer** takes about a second. With one more town, `n=1251`, it takes 0.9 s. And adding `or count() < 0` to the list of 1,250, which changes nothing, gives the same output in 0.7 s.
- **The program** takes 123 s for 1,250 towns, 84 s for 772 and 13 s for 100. `summarize` takes 78 s for 772. The results are right. `plan` gives no flag or note, and the list is already in a `let`.

### Bug 2: a leader's number is printed as a raw fraction, if its name has several parts
With the one row `SP,Ana,12.5`, under the header `state,candidate,swing`:

    levels state
    labels candidate
    numbers swing
    plain = leader(count() for each swing)
    pair = leader(count() for each candidate, swing)

- **The right answer** for `pair` is `Ana / 12.50`, as `plain` is `12.50`. README.md says that fractions are rounded unless there's `--exact`, and NOTES.md says so of a leader among a number column's values.
- **The program** prints `Ana / 25/2`, in `run` and in `try`. That can be misread as a name of three parts.

### For the owner to decide
Each of these was seen, with exit code 0 and no warning. They're numbered on from the first review's.

7. **Should a quoted cell be allowed to swallow rows?** With a ditto mark in an unused last column, the rows `SP,Ana,30,late`, `SP,Rui,10,"` and `SP,Rui,25,"` make Ana the winner, by 30 to 10, though Rui has 35. It's valid CSV, in which the third row is part of the second's note. The same happens with tabs. Two stray quotes in the candidate's column turn all the rows between them into one name.
8. **Should a summary carry the names of a label that no formula uses?** With `labels voter, candidate` and only `winner = leader(count() for each candidate)`, WHAT TRAVELS lists one number for each candidate. But `strings` on a finished state's summary shows every voter's name. The names are in the rows' order, so it also shows who cast each candidate's first vote. And with `count(for each voter)`, `plan` still says "No formula needs every individual value."
9. **Should a candidate with no row in a town count as having 0 there?** Some sources leave out rows of zeros. Town A has Ana 40 and Rui 60, and town B has just Ana 100. Rui's mean share over the towns is 60, his worst town has 60 votes, and no town has a `lead` above 50. With the row `SP,B,Rui,0`, those become 30, 0 and one town.
10. **Should a repeat be noticed if its bytes differ?** Running the example election on examples/sample.csv and a copy with CR LF line ends gives a turnout of 154.62. With a file of just its SP rows in place of the copy, it gives 95.06, which looks possible. The true one is 77.31.
11. **Should `1.500` be refused in a `numbers` column too, in a file with semicolons?** `1.500` and `950` add up to 951.50, where a Brazilian file means 2,450.
12. **Should more kinds of names clash?** Candidates `013` with 30 and `13` with 25 lose to `45` with 50, and a spreadsheet drops such zeros unasked. The places `007` and `7` count one electorate twice, which took a turnout from 80 to 40. `Sant'Ana` and `Sant’Ana` split their votes too. And a cell with only U+200B isn't refused as blank, so a candidate with no visible name can win.
