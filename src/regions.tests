// What `summarize`, `merge` and `finish` print, and which summaries they refuse to count together.
import server/scenarios { CommandResult, read_file, read_file_bytes, run_command, write_file }
import ./commands {
  expect_printed, expect_refusal, old_summary, quietly, refusal, regional_formulas, summarize_part,
  with_regions, write_rows,
}

test "summarize writes a summary, and prints no results" with scenarios {
  with_regions(() => {
    write_file("a.sum", "")
    expect run_command("summarize e.tally 1.csv 2.csv --name north --out a.sum") == CommandResult {}
    expect read_file_bytes("a.sum")?.starts_with("tallies summary 1\n") == true
  })
}

test "summarize checks its rows as run does, and then leaves the old file" with scenarios {
  with_regions(() => {
    write_rows("bad.csv", each("SP,Itu,Ana,1.500\n", "SP,Itu,Ana,4", "SP,ITU,Ana,4\n"))
    write_file("q.tally", regional_formulas + `x = count(where candidate == "ANA")`)
    write_file("a.sum", old_summary)
    inputs =
      each("e.tally 1.csv bad.csv", "e.tally 1.csv ./1.csv", "q.tally 1.csv", "e.tally 9.csv")
    outcome = run_command("summarize {inputs} --name north --out {each("a.sum", "new.sum")}")
    expect outcome.exit_code == 2 and outcome == run_command("run {inputs}")
    expect read_file("a.sum") == old_summary and read_file("new.sum") is none
  })
}

test "summaries that are merged and finished give run's results" with scenarios {
  with_regions(() => {
    for at in 1..=4 {
      quietly("summarize e.tally {at}.csv --name part{at} --out {at}.sum")
    }

    quietly("merge e.tally 3.sum 1.sum --out 1.sum")
    quietly("merge e.tally 1.sum 4.sum --out 5.sum")
    options = each("", "--exact", "--decimals 5")
    expected = run_command("run e.tally 1.csv 2.csv 3.csv 4.csv {options}")
    expect expected.exit_code == 0
    expect run_command("finish e.tally 2.sum 5.sum {options}") == expected
  })
}

test "summarize, merge and finish report a flag as run does" with scenarios {
  with_regions(() => {
    write_file("e.tally", regional_formulas + "middle = median(votes)")
    expected = run_command("run e.tally 1.csv")
    expect expected.stderr.starts_with("FLAG: `middle`")
    for command in ["summarize e.tally 1.csv --name north", "merge e.tally a.sum"] {
      expect run_command("{command} --out a.sum") == CommandResult { stderr: expected.stderr }
    }

    expect run_command("finish e.tally a.sum") == expected
  })
}

test "a part can't come twice, even inside a merged summary or with other rows" with scenarios {
  with_regions(() => {
    quietly("summarize e.tally 1.csv --name north --out a.sum")
    quietly("summarize e.tally 2.csv --name south --out b.sum")
    quietly("summarize e.tally 3.csv --name south --out later.sum")
    quietly("merge e.tally a.sum b.sum --out both.sum")
    quietly("merge e.tally both.sum --out both.sum")
    expect_refusal("a.sum b.sum ./a.sum", `./a.sum: the part "north" is already in a.sum`)
    expect_refusal("both.sum b.sum", `b.sum: the part "south" is already in both.sum`)
    expect_refusal("later.sum both.sum", `both.sum: the part "south" is already in later.sum`)
  })
}

test "part names that clash count as one, but accents tell them apart" with scenarios {
  with_regions(() => {
    (name, shown) = each(
      ("PARÁ", "PARÁ"),
      ("Pa\u{200b}rá", "Pa<U+200B>rá"),
      ("Para\u{301}", "Para\u{301}"),
      ("Pará ", "Pará "),
    )

    quietly("summarize e.tally 1.csv --name Pará --out a.sum")
    quietly("summarize e.tally 2.csv --name '{name}' --out b.sum")
    expect_refusal("a.sum b.sum", "b.sum: the part \"{shown}\" is already in a.sum, as \"Pará\"")
    quietly("summarize e.tally 2.csv --name Para --out b.sum")
    quietly("merge e.tally a.sum b.sum --out a.sum")
  })
}

test "a summary is refused if it's damaged, of other formulas, or not one at all" with scenarios {
  with_regions(() => {
    write_file("other.tally", regional_formulas.replace("100", "1000"))
    quietly("summarize e.tally 1.csv --name north --out a.sum")
    quietly("summarize other.tally 2.csv --name south --out b.sum")
    write_file("cut.sum", (read_file_bytes("a.sum") else panic("it was written"))[..each(0, 9, 99)])
    expect_refusal("a.sum cut.sum", "cut.sum: this summary is damaged or cut short")
    expect_refusal("a.sum 2.csv", "2.csv: this isn't a summary")
    expect_refusal("a.sum none.sum", "none.sum: no such file or folder")
    expect_refusal(
      "a.sum b.sum",
      "b.sum: this summary was made from other formulas than those in e.tally",
    )
  })
}

test "a state is finished early, and the capital prints only the rest" with scenarios {
  with_regions(() => {
    capital = "# The copy in the capital\n\n{regional_formulas}".replace(
      "100 * sum(votes) / all",
      "100*sum( votes )/all  # in percent",
    )
    write_file("capital.tally", capital.replace("\n", "\r\n"))
    quietly("summarize e.tally 1.csv --name north --out a.sum")
    quietly("summarize e.tally 2.csv --name south --out b.sum")
    expect_printed(
      "merge e.tally b.sum a.sum --whole state --out a.sum",
      "state  town  winner\nSP     Itu   Rui\nSP     Poá   Rui\n",
    )

    quietly("summarize e.tally 3.csv --name coast --out c.sum")
    expect_printed(
      "finish capital.tally a.sum c.sum",
      """
        state  town  winner
        RJ     Magé  Ana

        candidate  share  towns_won
        Ana        56.18          1
        Rui        43.82          2

        """,
    )

    expect_printed(
      "summarize e.tally 4.csv --name coast --whole town --out d.sum",
      "state  town  winner\nSP     Mauá  undefined\n",
    )

    expect run_command("finish e.tally c.sum d.sum")
      == refusal(`d.sum: the part "coast" is already in c.sum`)
    expect run_command("finish e.tally d.sum a.sum")
      == refusal(`d.sum: this has rows in the state "SP", which is finished in a.sum`)
  })
}

test "a finished town takes in no more rows, whichever summary comes first" with scenarios {
  with_regions(() => {
    summarize_part(1, "--whole town")
    summarize_part(2)
    expect_refusal(
      each("1.sum 2.sum", "2.sum 1.sum"),
      `2.sum: this has rows in the town "SP / Poá", which is finished in 1.sum`,
    )

    summarize_part(2, "--whole town")
    expect_refusal(
      "1.sum 2.sum",
      `1.sum: this has rows in the town "SP / Poá", which is finished in 2.sum`,
    )
  })
}

test "merge takes a mix of levels only if --whole is large enough" with scenarios {
  with_regions(() => {
    summarize_part(1, "--whole town")
    summarize_part(3, "--whole state")
    summarize_part(4)
    for (inputs, level, most, least) in [
      ("4.sum 1.sum", "town", 1, 4),
      ("3.sum 1.sum", "state", 3, 1),
      ("1.sum 3.sum --whole town", "state", 3, 1),
      ("1.sum 3.sum 4.sum --whole town", "state", 3, 4),
    ] {
      expect run_command("merge e.tally {inputs} --out out.sum") == refusal(
        "{most}.sum has finished each {level} and {least}.sum hasn't, "
          + "so merging them needs --whole {level}, or a larger level"
      )
    }

    expect read_file("out.sum") is none
    for inputs in ["4.sum 1.sum --whole town", "1.sum 3.sum 4.sum --whole state"] {
      expect_printed(
        "merge e.tally {inputs} --out out.sum",
        "state  town  winner\nSP     Mauá  undefined\n",
      )
    }
  })
}

test "summaries of one level need no --whole, and stay finished" with scenarios {
  with_regions(() => {
    summarize_part(1, "--whole state")
    summarize_part(3, "--whole state")
    summarize_part(4)
    quietly("merge e.tally 3.sum 1.sum --out a.sum {each("", "--whole town", "--whole state")}")
    expect_refusal(
      "4.sum a.sum",
      `4.sum: this has rows in the state "SP", which is finished in a.sum`,
    )
  })
}

test "--whole has to be a declared level" with scenarios {
  with_regions(() => {
    summarize_part(1)
    command = each("summarize e.tally 1.csv --name north", "merge e.tally 1.sum")
    level = each("country", "candidate", "Town", "winner")
    expect run_command("{command} --whole {level} --out a.sum")
      == refusal("--whole {level} isn't a level in e.tally, which has state, town")
  })
}

test "a table has blanks for the values that were printed before" with scenarios {
  with_regions(() => {
    write_file(
      "e.tally",
      regional_formulas + "rows per town = count() / 3 weight per town = sum(votes) / all",
    )
    expect_printed(
      "summarize e.tally 3.csv --name coast --whole town --out 3.sum --exact",
      "state  town  winner  rows\nRJ     Magé  Ana      2/3\n",
    )

    summarize_part(2)
    expect run_command("finish e.tally 2.sum 3.sum").stdout.starts_with("""
      state  town  winner  rows  weight
      RJ     Magé                  0.64
      SP     Poá   Rui     0.67    0.36

      """)
    expect run_command("merge e.tally 2.sum --whole town --out 2.sum --decimals 1").stdout
      .ends_with("  0.7\n")
  })
}

test "a town's weight waits for the capital, though its winner was printed early" with scenarios {
  with_regions(() => {
    write_file(
      "e.tally",
      """
        levels state, town
        labels candidate
        counts votes
        let all = sum(votes)
        winner per town = leader(sum(votes) for each candidate)
        weight per town = 100 * sum(votes) / all

        """,
    )
    write_rows("north.csv", "PI,Picos,Ana,30\nPI,Picos,Rui,10\n")
    write_rows("south.csv", "RS,Canela,Ana,5\nRS,Canela,Rui,15\n")
    write_file("north.sum", "tallies summ")
    write_file("south.sum", "")
    expect_printed(
      "summarize e.tally north.csv --name north --whole town --out north.sum",
      "state  town   winner\nPI     Picos  Ana\n",
    )

    quietly("summarize e.tally south.csv --name south --out south.sum")
    expect run_command("merge e.tally north.sum south.sum --out north.sum") == refusal(
      "north.sum has finished each town and south.sum hasn't, "
        + "so merging them needs --whole town, or a larger level"
    )

    expect_printed(
      "finish e.tally south.sum north.sum --decimals 1",
      """
        state  town    winner  weight
        PI     Picos             66.7
        RS     Canela  Rui       33.3

        """,
    )
  })
}

test "a part may have no rows" with scenarios {
  with_regions(() => {
    write_rows("0.csv", "")
    summarize_part(0)
    expect run_command("finish e.tally 0.sum") == run_command("run e.tally 0.csv")

    summarize_part(3, "--whole state")
    expect run_command("finish e.tally 0.sum 3.sum").stdout.starts_with("candidate  share")
    quietly("merge e.tally 0.sum 3.sum --whole state --out a.sum")
  })
}
