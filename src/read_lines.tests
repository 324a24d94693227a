// What the `read` lines do to a count, and how their spellings clash.
import random
import server/scenarios { CommandResult, read_file_bytes, run_command, write_file }
import ./commands {
  add_read_lines, clash_message, clash_refusal, expect_printed, expect_refusal, quietly, refusal,
  summarize_part, with_regions, with_tool, write_rows, write_tally,
}
import ./fixtures
import ./generated

test "a winner's spellings are counted as one name, even one that no row has" with scenarios {
  with_tool(() => {
    write_tally([
      `read candidate "Joao", "JOÃO" as "João"`,
      `read candidate "branco", "em branco" as "blank"`,
      `winner = leader(sum(votes) for each candidate where candidate != "blank")`,
      "total per candidate = sum(votes)",
    ])

    write_rows(
      "1.csv",
      "SP,Itu,João,20\nSP,Itu,Maria,50\nRJ,Magé, Joao ,25\nRJ,Magé,branco,70\nBA,Ilhéus,JOÃO,10\n",
    )

    expected = """
      winner  João

      candidate  total
      João          55
      Maria         50
      blank         70

      """

    expect run_command("run e.tally 1.csv") == CommandResult { stdout: expected }
    CommandResult { exit_code, stdout, .. } = run_command("try e.tally 1.csv")
    expect exit_code == 0 and stdout.contains(expected)
  })
}

test "a town's line applies in every state, and in no other column" with scenarios {
  with_tool(() => {
    write_tally([
      `read town "Sao Jose", "S. José" as "São José"`,
      "winner per town = leader(sum(votes) for each candidate)",
    ])

    write_rows(
      "1.csv",
      "SC,Sao Jose,Ana,30\nSC,Sao Jose,Rui,10\nRN,Sao Jose,Sao Jose,9\nRN,Sao Jose,Ana,4\n",
    )

    write_rows("2.csv", "SC,S. José,Ana,5\nSC,S. José,Rui,40\n")
    expect run_command("run e.tally 1.csv 2.csv") == CommandResult {
      stdout: "state  town      winner\nRN     São José  Sao Jose\nSC     São José  Rui\n",
    }
  })
}

test "a spelling is matched however its accents are encoded" with scenarios {
  with_tool(() => {
    listed = each("Zé", "Ze\u{301}")
    write_tally(["read candidate \"{listed}\" as \"Jose\u{301}\"", "n per candidate = count()"])
    write_rows("1.csv", "SP,Itu,Zé,1\nSP,Itu,Ze\u{301}\u{a0},1\nSP,Itu,José,1\n")
    expect run_command("run e.tally 1.csv")
      == CommandResult { stdout: "candidate  n\nJosé       3\n" }
  })
}

test "a read line joins look-alike names" with scenarios {
  with_tool(() => {
    write_tally([
      "read candidate \"Ana\u{a0}Luz\", \"Ana  Luz\" as \"Ana Luz\"",
      "total per candidate = sum(votes)",
    ])

    write_rows("1.csv", "SP,Itu,Ana Luz,30\nRJ,Magé,Ana\u{a0}Luz,15\nBA,Una,Ana  Luz,10\n")
    write_rows("2.csv", "SP,Itu,AnaLuz,4\nSP,Itu,candidate,1\n")
    expect run_command("run e.tally 1.csv 2.csv") == CommandResult {
      stdout: "candidate  total\nAna Luz       55\nAnaLuz         4\ncandidate      1\n",
    }
  })
}

test "a cell with nothing visible is blank, even if a read line lists it" with scenarios {
  with_tool(() => {
    write_tally(["read candidate \"\u{200b}\" as \"blank\"", "total per candidate = sum(votes)"])
    write_rows("1.csv", "SP,Itu,Ana,5\nSP,Itu,\u{200b},7\n")
    expect run_command("run e.tally 1.csv") == refusal("1.csv:3: `candidate` is blank")
  })
}

test "a mistake about a spelling gives its line, and no results" with scenarios {
  (first, second, message) = each(
    (
      `read candidate "Silva" as "João"`,
      `read candidate "Mara", "Silva" as "Maria"`,
      "5:24: \"Silva\" is listed twice for `candidate`",
    ),
    (
      `read candidate "Jota" as "Joao"`,
      `read candidate "Joao" as "João"`,
      "5:16: \"Joao\" is both a spelling and a name after `as` for `candidate`",
    ),
    (
      `read candidate "branco" as "blank"`,
      `valid = sum(votes where candidate != "branco")`,
      "5:38: `candidate` is never \"branco\", since that's read as \"blank\"",
    ),
  )

  with_tool(() => {
    write_tally([first, second, "total per candidate = sum(votes)"])
    write_rows("1.csv", "SP,Itu,Maria,50\n")
    CommandResult { exit_code, stdout, stderr } =
      run_command("{each("run e.tally 1.csv", "try e.tally 1.csv", "plan e.tally")}")
    expect exit_code == 2 and stdout == "" and stderr.starts_with("tallies: e.tally:{message}\n")
  })
}

test "made-up formulas give what they would if the rows were edited by hand" with scenarios {
  seed = each(0..150)
  edited = generated.election(seed + 4000)
  with_tool(() => {
    write_file("edited.tally", fixtures.declarations + generated.formulas(seed))
    write_file("e.tally", fixtures.declarations + generated.read_lines + generated.formulas(seed))
    write_file("edited.csv", edited)
    write_file("1.csv", generated.with_listed_spellings(edited, seed))
    for command in ["run --exact", "try --rounds 1"] {
      outcome = run_command("{command} e.tally 1.csv")
      expect outcome.exit_code == 0 and outcome == run_command("{command} edited.tally edited.csv")
    }
  })
}

test "regions that spell a name differently are counted together" with scenarios {
  with_regions(() => {
    add_read_lines(`read candidate "Joao" as "João"`)
    write_rows("1.csv", "PI,Picos,Joao,30\nPI,Picos,Maria,20\n")
    write_rows("2.csv", "SP,Itu,João,15\nSP,Itu,Joao,15\nSP,Itu,Maria,25\nSP,Poá,Maria,15\n")
    expect_printed(
      "summarize e.tally 1.csv --name north --whole town --out a.sum",
      "state  town   winner\nPI     Picos  João\n",
    )

    quietly("summarize e.tally 2.csv --name south --out b.sum")
    expect_printed(
      "finish e.tally a.sum b.sum",
      """
        state  town  winner
        SP     Itu   João
        SP     Poá   Maria

        candidate  share  towns_won
        João          50          2
        Maria         50          1

        """,
    )
  })
}

test "a finished town takes in no more rows under another spelling" with scenarios {
  with_regions(() => {
    add_read_lines(`read state "São Paulo" as "SP" read town "Poa" as "Poá"`)
    write_rows("2.csv", "São Paulo,Poa,Ana,5\n")
    (closed, open) = each((1, 2), (2, 1))
    summarize_part(closed, "--whole town")
    summarize_part(open)
    expect_refusal(
      "1.sum 2.sum",
      "{open}.sum: this has rows in the town \"SP / Poá\", which is finished in {closed}.sum",
    )
  })
}

test "a finished state's summary has no spelling of a place inside it" with scenarios {
  with_regions(() => {
    add_read_lines(`read town "Poa" as "Poá" read candidate "Anna" as "Ana"`)
    write_rows("1.csv", "SP,Poa,Anna,1\n")
    summarize_part(1, "--whole state")
    saved = read_file_bytes("1.sum") else panic("it was written")
    expect saved.contains("Anna") and not saved.contains("Po")
  })
}

test "a summary from before a read line was added is of other formulas" with scenarios {
  with_regions(() => {
    summarize_part(1)
    add_read_lines(`read candidate "Ana" as "Anna"`)
    summarize_part(2)
    expect_refusal(
      "2.sum 1.sum",
      "1.sum: this summary was made from other formulas than those in e.tally",
    )
  })
}

test "a read line doesn't let votes be split by case" with scenarios {
  (one, other, one_shown, other_shown) = each(
    ("Joao", "JOAO", `"Joao" (read as "João")`, `"JOAO"`),
    ("Joao", "Jo\u{200b}ao", `"Joao" (read as "João")`, `"Jo<U+200B>ao"`),
    ("Joao", "joão", `"Joao" (read as "João")`, `"joão"`),
    ("Joao", "joao", `"Joao" (read as "João")`, `"joao" (read as "Maria")`),
    ("joao", "M.", `"joao" (read as "Maria")`, `"M." (read as "MARIA")`),
  )

  with_tool(() => {
    write_tally([
      `read candidate "Joao" as "João"`,
      `read candidate "joao" as "Maria"`,
      `read candidate "M." as "MARIA"`,
      `read candidate "J." as "JOAO"`,
      "read candidate \"Jo\" as \"Jo\u{200b}ao\"",
      "total per candidate = sum(votes)",
    ])

    write_rows("a.csv", "SP,Itu,{one},30\n")
    write_rows("b.csv", "RJ,Magé,{other},25\n")
    command = each("run", "try")
    expect run_command("{command} e.tally a.csv b.csv")
      == clash_refusal("b.csv:2: candidate is {other_shown}, but a.csv:2 has {one_shown}")
    expect run_command("{command} e.tally b.csv a.csv")
      == clash_refusal("a.csv:2: candidate is {one_shown}, but b.csv:2 has {other_shown}")

    // Each is in a `read` line, or only looks like a name that no row counts for.
    expect run_command("{command} e.tally {each("a.csv", "b.csv")}").exit_code == 0
  })
}

test "a near match of a listed spelling is refused, even if no row has that spelling"
    with scenarios {
  with_tool(() => {
    write_tally([`read candidate "Joao" as "João"`, "x = leader(sum(votes) for each candidate)"])
    write_rows("1.csv", "SP,Itu,João,30\nSP,Itu,JOAO,25\nSP,Itu,Maria,50\n")
    command = each("run", "try", "summarize --name south --out a.sum")
    expect run_command("{command} e.tally 1.csv") == clash_refusal(
      "1.csv:3: candidate is \"JOAO\", but a `read` line has \"Joao\" (read as \"João\")"
    )
  })
}

test "a near match of a listed spelling is refused in every state, but only in its column"
    with scenarios {
  with_tool(() => {
    write_tally([`read town "B. Jesus" as "Bom Jesus"`, "n = count()"])
    write_rows("1.csv", "PI,B. Jesus,B. JESUS,1\n")
    expect run_command("run e.tally 1.csv") == CommandResult { stdout: "n  1\n" }

    write_rows("2.csv", "RS,B.  Jesus,Ana,1\n")
    expect run_command("run e.tally 1.csv 2.csv") == clash_refusal(
      "2.csv:2: town is \"B.  Jesus\", but a `read` line has \"B. Jesus\" (read as \"Bom Jesus\")"
    )
  })
}

test "towns clash within a state, however that's spelled" with scenarios {
  with_tool(() => {
    write_tally([
      `read state "Piauí" as "PI" read town "B. Jesus" as "Bom Jesus"`,
      `read town "BJ" as "B. JESUS"`,
      "n = count()",
    ])

    write_rows("a.csv", "Piauí,B. Jesus,Ana,1\nRS,B. JESUS,Ana,1\nRS,BOM JESUS,Ana,1\n")
    expect run_command("run e.tally a.csv") == CommandResult { stdout: "n  3\n" }

    town = each("B. JESUS", "BOM JESUS")
    write_rows("b.csv", "PI,{town},Ana,1\n")
    expect run_command("run e.tally a.csv b.csv") == clash_refusal(
      "b.csv:2: town is \"{town}\", but a.csv:2 has \"B. Jesus\" (read as \"Bom Jesus\")"
    )
  })
}

test "a quoted text clashes with a row's spelling or its name, unless it's that name"
    with scenarios {
  with_tool(() => {
    line = `read candidate "branco", "BLANK" as "blank"`
    write_rows("a.csv", "SP,Itu,branco,1\nSP,Itu,BLANK,2\nSP,Itu,Ana,4\n")
    for (quote, total) in [("blank", 4), ("branco ", 7)] {
      write_tally([line, "valid = sum(votes where candidate != \"{quote}\")"])
      expect run_command("run e.tally a.csv") == CommandResult { stdout: "valid  {total}\n" }
    }

    for quote in ["Blank", "Branco"] {
      write_tally([line, "valid = sum(votes where candidate != \"{quote}\")"])
      expect run_command("run e.tally a.csv") == clash_refusal(
        "a.csv:2: candidate is \"branco\" (read as \"blank\"), but e.tally:5 has \"{quote}\""
      )
    }
  })
}

test "a listed spelling clashes with another summary's, even once it's merged and finished"
    with scenarios {
  (row, column, listed, name, odd, whole) = each(
    ("RS,Canela,ANNA,1", "candidate", "Anna", "Ana", "ANNA", "state"),
    ("SP,POA,Ana,1", "town", "Poa", "Poá", "POA", "town"),
    ("SÃO PAULO,Itu,Ana,1", "state", "São Paulo", "SP", "SÃO PAULO", "state"),
  )

  with_regions(() => {
    add_read_lines(
      `read state "São Paulo" as "SP" read town "Poa" as "Poá" read candidate "Anna" as "Ana"`
        + " read {column} \"unused\" as \"{odd}\""
    )
    write_rows("1.csv", "São Paulo,Poa,Anna,1\n")
    write_rows("2.csv", "{row}\n")
    for number in 1..=3 { summarize_part(number) }
    expect run_command(
      "merge e.tally 3.sum 1.sum --out a.sum {each("", "--whole {whole}")}"
    ).exit_code == 0

    (one, other) = ("\"{listed}\" (read as \"{name}\")", "\"{odd}\"")
    expect_refusal("a.sum 2.sum", clash_message("2.sum: {column} is {other}, but a.sum has {one}"))
    expect_refusal("2.sum a.sum", clash_message("a.sum: {column} is {one}, but 2.sum has {other}"))
  })
}

// Any column may have these texts, each of which is beside the name that it stands for. These are
// always listed in a `read` line.
const listed_texts: List<(Text, Text)> = [
  ("a", "X"),
  ("b", "X"),
  ("x", "X"),
  ("c", "Y"),
  ("d", "y\u{200b}"),
]

// "A" and "C" look like listed spellings, and are only in a `read` line if the test adds one.
const unlisted_texts: List<(Text, Text)> = [
  ("X", "X"),
  ("Y", "Y"),
  ("A", "A"),
  ("C", "C"),
  ("E", "E"),
]

// Goes through every pair of rows. Each cell is a text and what it stands for.
fn splits_votes(drawn: [List<(Text, Text)>]) -> Bool {
  for a in drawn {
    for b in drawn {
      for column in 0..3 {
        (one, other) = (a[column], b[column])
        is_together = column != 1 or a[0].1 == b[0].1
        forms =
          [one.0, one.1, other.0, other.1].map(text => text.trim_suffix("\u{200b}").lower_ascii())
        if is_together and one.1 != other.1 and forms[..2].any(form => forms[2..].has(form)) {
          return true
        }
      }
    }
  }

  false
}

// `mentioned` has the texts that are in the `read` lines.
fn misses_a_read_line(drawn: [List<(Text, Text)>], mentioned: [Text]) -> Bool {
  drawn.any(row => row.any(((text, _)) => {
    not mentioned.has(text) and listed_texts.any(((listed, _)) => listed == text.lower_ascii())
  }))
}

test "with read lines, a count is refused just if it would split votes, however it's divided"
    with scenarios {
  var rng = random.new(each(0..400))
  texts = listed_texts + unlisted_texts
  drawn = List.filled_by(
    rng.between(2, 4),
    _ => List.filled_by(3, _ => copy texts[rng.below(texts.size)]),
  )
  var pairs = copy listed_texts
  if rng.chance(0.8) { pairs.push(("unused", "A")) }
  if rng.chance(0.8) { pairs.push(("spare", "C")) }
  mentioned = pairs.flat_map(((text, name)) => [copy text, copy name])
  lines = ["state", "town", "candidate"].flat_map(column => {
    pairs.map(((text, name)) => "read {column} \"{text}\" as \"{name}\"")
  })

  with_regions(() => {
    add_read_lines(lines.join("\n"))
    var parts = List.filled(3, Text(""))
    for row in drawn {
      parts[rng.below(3)].add("{row.map(cell => copy cell.0).join(",")},1\n")
    }

    for at, part_rows in parts { write_rows("{at}.csv", part_rows) }

    whole = run_command("run e.tally 0.csv 1.csv 2.csv")
    may_split = splits_votes(drawn) or misses_a_read_line(drawn, mentioned)
    expect whole.exit_code == if may_split { 2 } else { 0 }

    var commands = List.filled_by(3, at => "summarize e.tally {at}.csv --name {at} --out {at}.sum")
    commands.extend(["merge e.tally 2.sum 0.sum --out 0.sum", "finish e.tally 1.sum 0.sum"])
    var last = CommandResult {}
    for command in commands {
      if last.exit_code == 0 { last = run_command(command) }
    }

    expect last.exit_code == whole.exit_code and last.stdout == whole.stdout
  })
}
