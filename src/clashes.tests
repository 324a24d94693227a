// Names that look alike, in rows, in quoted texts and in summaries. read_lines.tests has those that
// a `read` line lists.
import random { Rng }
import server/scenarios { CommandResult, run_command, write_file }
import ./commands {
  clash_message, clash_refusal, contest, expect_refusal, quietly, with_regions, with_tool,
  write_rows,
}
import ./fixtures

test "a winner's votes aren't split by case, or by a character that can't be seen" with scenarios {
  with_tool(() => {
    command = each("run", "try")
    write_file("w.tally", contest)
    write_rows("sp.csv", "SP,Poá,João,30\nSP,Poá,Maria,40\n")
    write_rows("rj.csv", "RJ,Magé,JOÃO,30\nRJ,Magé,Maria,10\n")
    expect run_command("{command} w.tally sp.csv rj.csv")
      == clash_refusal(`rj.csv:2: candidate is "JOÃO", but sp.csv:2 has "João"`)

    write_rows(
      "all.csv",
      "SP,Poá,João,30\nSP,Poá,Maria,40\nRJ,Magé,Jo\u{200b}ão,30\nRJ,Magé,Maria,10\n",
    )
    expect run_command("{command} w.tally all.csv")
      == clash_refusal(`all.csv:4: candidate is "Jo<U+200B>ão", but all.csv:2 has "João"`)
  })
}

test "a name's votes aren't split by its spacing, or by a control character" with scenarios {
  (name, shown) = each(
    ("Ana\u{a0}Luz", "Ana<U+00A0>Luz"),
    ("Ana  Luz", "Ana  Luz"),
    ("Ana Luz\u{0}", "Ana Luz<U+0000>"),
  )

  with_tool(() => {
    write_file("w.tally", contest)
    write_rows("1.csv", "SP,Itu,Ana Luz,30\nSP,Itu,Maria,50\n")
    write_rows("2.csv", "RJ,Magé,{name},25\n")
    expect run_command("{each("run", "try")} w.tally 1.csv 2.csv")
      == clash_refusal("2.csv:2: candidate is \"{shown}\", but 1.csv:2 has \"Ana Luz\"")
  })
}

test "towns only clash within a state, and accents tell them apart" with scenarios {
  with_tool(() => {
    write_file(
      "t.tally",
      "levels state, town labels candidate counts votes total per town = sum(votes)",
    )
    write_rows("a.csv", "PI,Bom Jesus,Ana,5\nSP,Poá,Ana,7\n")
    write_rows("b.csv", "RS,BOM JESUS,Ana,11\nSP,Poa,Ana,13\n")
    expect run_command("run t.tally a.csv b.csv") == CommandResult {
      stdout: """
        state  town       total
        PI     Bom Jesus      5
        RS     BOM JESUS     11
        SP     Poa           13
        SP     Poá            7

        """,
    }

    write_rows("b.csv", "RS,Canela,Ana,2\nPI,BOM JESUS,Ana,11\n")
    expect run_command("run t.tally a.csv b.csv")
      == clash_refusal(`b.csv:3: town is "BOM JESUS", but a.csv:2 has "Bom Jesus"`)
  })
}

// Each line has ways to write one name, as it's in a file and as a message shows it. Names on
// different lines are different names.
const names: List<List<(Text, Text)>> = [
  [
    ("Poá", "Poá"),
    ("POÁ", "POÁ"),
    ("poa\u{301}", "poá"),
    ("Poa\u{34f}\u{301}", "Poa<U+034F>\u{301}"),
  ],
  [("Poa", "Poa"), ("\u{feff}Poa", "<U+FEFF>Poa"), ("Poa \u{200b}", "Poa <U+200B>")],
  [
    ("Po a", "Po a"),
    ("pO\u{ad} A\u{e0001}", "pO<U+00AD> A<U+E0001>"),
    ("Po  a", "Po  a"),
    ("Po\u{a0}\u{7f}\ta", "Po<U+00A0><U+007F><U+0009>a"),
  ],
  [("Weiß", "Weiß"), ("WEISS", "WEISS"), ("\u{202e}Weiß", "<U+202E>Weiß")],
]

type Written { name: Size, way: Size }

// `cells` are a state, a town, a place and a candidate.
type DrawnRow { file: Text, line: Int, cells: List<Written> }

fn Written.text(self) -> Text { names[@name][@way].0 }

fn Written.shown(self) -> Text { names[@name][@way].1 }

fn draw_name(edit rng: Rng, odd_chance: F64) -> Written {
  name = rng.below(names.size)
  Written { name, way: if rng.chance(odd_chance) { rng.below(names[name].size) } else { 0 } }
}

// Deals rows out to a.csv, b.csv and c.csv. One column has odd spellings, so that a clash in
// another can't hide what's done with them.
fn write_drawn_rows(edit rng: Rng, odd_chance: F64) -> List<DrawnRow> {
  odd_column = rng.below(4)
  var drawn = List<DrawnRow>()
  for file in ["a.csv", "b.csv", "c.csv"] {
    var text = "state,town,place,candidate,votes,registered\n"
    for at in 0..rng.below(3 + 4 * (odd_column % 3)) {
      cells = List.filled_by(4, column => {
        draw_name(edit rng, if column == odd_column { odd_chance } else { 0.0 })
      })

      text.add("{cells.map(cell => cell.text()).join(",")},1,1\n")
      drawn.push(DrawnRow { file, line: at + 2, cells })
    }

    write_file(file, text)
  }

  drawn
}

// Compares every row with every other, and returns all the refusals that would be true.
fn true_clashes(drawn: [DrawnRow]) -> List<CommandResult> {
  var found = List<CommandResult>()
  for column, title in ["state", "town", "place", "candidate"] {
    for a in drawn {
      for b in drawn {
        (one, other) = (a.cells[column], b.cells[column])
        is_together = title == "candidate" or a.cells[..column] == b.cells[..column]
        if is_together and one.name == other.name and one.way != other.way {
          here = "{a.file}:{a.line}: {title} is \"{one.shown()}\""
          found.push(clash_refusal("{here}, but {b.file}:{b.line} has \"{other.shown()}\""))
        }
      }
    }
  }

  found
}

// With no clashes, the count has to succeed.
fn expect_one_of(clashes: [CommandResult], tally: Str) {
  for command in ["run {tally} a.csv b.csv c.csv", "try {tally} c.csv b.csv a.csv --rounds 0"] {
    outcome = run_command(command)
    expect if clashes.is_empty() { outcome.exit_code == 0 } else { clashes.has(outcome) }
  }
}

test "a count is refused just if two names clash, however the rows are divided" with scenarios {
  var rng = random.new(each(0..300))
  with_tool(() => expect_one_of(true_clashes(write_drawn_rows(edit rng, 0.5)), "f.tally"))
}

test "a formula's \"Blank\" doesn't silently miss the rows' blank" with scenarios {
  with_tool(() => {
    write_file(
      "v.tally",
      "levels state, town\nlabels candidate\ncounts votes\nvalid = sum(votes where candidate != \"Blank\")",
    )
    write_rows("sp.csv", "SP,Poá,João,30\nSP,Poá,Maria,40\nSP,Poá,blank,9\n")
    expect run_command("{each("run", "try")} v.tally sp.csv")
      == clash_refusal(`sp.csv:4: candidate is "blank", but v.tally:4 has "Blank"`)
  })
}

// Each has a comparison, COND, in another part of an expression.
const places_to_compare: List<Text> = [
  "NAME = count(where COND)",
  "NAME = count(where not (COND))",
  "NAME = count(where votes > 0 and COND or votes < 0)",
  "NAME = sum(if COND then 1 else 0)",
  "NAME = count(where if votes > 0 then COND else votes < 0)",
  "NAME = count(where if votes > 0 then votes < 0 else COND)",
  "NAME = 1 + max(count(where COND) for each state)",
  "NAME per place, candidate = (COND) == (1 < 2)",
  "let NAME_unused per place, candidate = COND NAME = count()",
]

test "a quoted name is refused just if it clashes with one in its column" with scenarios {
  var rng = random.new(each(0..300))
  with_tool(() => {
    drawn = write_drawn_rows(edit rng, 0.05)
    column = rng.below(4)
    title = ["state", "town", "place", "candidate"][column]
    var source = copy fixtures.declarations, clashes = true_clashes(drawn)
    for line in 4..=5 {
      quote = draw_name(edit rng, 0.4)
      (text, operator) = ("\"{quote.text()}\"", ["==", "!="][rng.below(2)])
      sides: List<Text> = if rng.chance(0.5) { [title, text] } else { [text, title] }
      formula = places_to_compare[rng.below(places_to_compare.size)]
      source.add(
        formula.replace("NAME", "x{line}").replace("COND", sides.join(" {operator} ")) + "\n"
      )

      for row in drawn {
        cell = row.cells[column]
        if cell.name == quote.name and cell.way != quote.way {
          here = "{row.file}:{row.line}: {title} is \"{cell.shown()}\""
          clashes.push(clash_refusal("{here}, but q.tally:{line} has \"{quote.shown()}\""))
        }
      }
    }

    write_file("q.tally", source)
    expect_one_of(clashes, "q.tally")
  })
}

test "a quoted name is left alone unless it's a near match in the column that it meets"
    with scenarios {
  formula = each(
    `x = count(where town == "ANA")`,
    `x = count(where candidate == "Ana ")`,
    `x = count(where candidate == "Bia" or candidate == "BIA")`,
    `x = count(where leader(sum(votes) for each candidate) == "ANA")`,
    `x = count(where "ANA" == "Ana")`,
  )

  with_tool(() => {
    write_file("q.tally", fixtures.declarations + formula)
    expect run_command("run q.tally all.csv") == CommandResult { stdout: "x  0\n" }
  })
}

test "names in two summaries mustn't clash, even after a merge" with scenarios {
  with_regions(() => {
    (row, message) = each(
      ("RS,Canela,ANA,1", `candidate is "ANA", but a.sum has "Ana"`),
      ("RS,Canela,A\u{200b}na,1", `candidate is "A<U+200B>na", but a.sum has "Ana"`),
      ("SP,POÁ,Ana,1", `town is "POÁ", but a.sum has "Poá"`),
      ("sp,Mauá,Ana,1", `state is "sp", but a.sum has "SP"`),
    )

    write_rows("odd.csv", "{row}\n")
    quietly("summarize e.tally 1.csv --name north --out a.sum")
    quietly("summarize e.tally 3.csv --name coast --out c.sum")
    quietly("merge e.tally c.sum a.sum --out a.sum")
    quietly("summarize e.tally odd.csv --name odd --out b.sum")
    expect_refusal("a.sum b.sum", clash_message("b.sum: {message}"))
  })
}

test "a label that no formula uses clashes too, but towns in two states don't" with scenarios {
  with_regions(() => {
    write_file("e.tally", "levels state, town counts votes labels candidate x = count()")
    quietly("summarize e.tally 1.csv --name north --out a.sum")
    write_rows("odd.csv", "RJ,POÁ,Ana,1\nSP,Poa,Ana,1\n")
    quietly("summarize e.tally odd.csv --name odd --out b.sum")
    expect run_command("finish e.tally a.sum b.sum") == CommandResult { stdout: "x  6\n" }

    write_rows("odd.csv", "RJ,POÁ,rui,1\n")
    quietly("summarize e.tally odd.csv --name odd --out b.sum")
    expect_refusal("a.sum b.sum", clash_message(`b.sum: candidate is "rui", but a.sum has "Rui"`))
  })
}
