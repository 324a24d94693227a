// How the commands read formula files and CSV files, and which they refuse.
import random { Rng }
import unicode
import server/scenarios { CommandResult, run_command, write_file }
import ./commands { contest, election_formulas, expected_results, refusal, with_tool, write_rows }
import ./fixtures

test "bad input is pointed out, and no results are printed" with scenarios {
  with_tool(() => {
    write_file("bad.tally", "levels town\nx = sum(vote)\n")
    expect run_command("run bad.tally all.csv")
      == refusal("bad.tally:2:9: `vote` isn't declared above this\n  x = sum(vote)\n          ^")

    write_file("bad.csv", fixtures.election + "RS,Canela,2,Ana,1.500,2000\n")
    expect run_command("{each("run", "try")} f.tally all.csv bad.csv")
      == refusal("bad.csv:12: `votes` should be only digits, but is \"1.500\"")

    write_file("bad.csv", fixtures.election + "RS,Canela,2,Ana,1\t2,9\n")
    expect run_command("run f.tally bad.csv")
      == refusal("bad.csv:12: `votes` should be only digits, but is \"1\u{fffd}2\"")
    expect run_command("run f.tally none.csv") == refusal("none.csv: no such file or folder")
    expect run_command("run f.tally").exit_code == 2
  })
}

test "a file isn't counted twice" with scenarios {
  with_tool(() => {
    expect run_command("{each("run", "try")} f.tally all.csv ./all.csv")
      == refusal("./all.csv: this file is named twice")
  })
}

test "a formula file may come from Windows" with scenarios {
  with_tool(() => {
    write_file(
      "w.tally",
      "\u{feff}{fixtures.declarations}{election_formulas}".replace("\n", "\r\n"),
    )
    expect run_command("run w.tally all.csv") == CommandResult { stdout: expected_results }
  })
}

test "files with other separators, line endings and orders of columns are counted together"
    with scenarios {
  with_tool(() => {
    write_file(
      "e.tally",
      """
        levels state
        counts votes
        numbers swing
        middle = median(votes)
        spread = variance(votes)
        drift = sum(swing)
        large = max(votes where votes > 10)

        """,
    )
    write_file("1.csv", "\u{feff}votes;state;swing\r\n10;SP;-0.5\r\n1;RJ;1.25\r\n")
    write_file("2.csv", "state,swing,votes\nSP,2,2\nBA,-2.0,5\n")
    CommandResult { exit_code, stdout, stderr } = run_command("run e.tally 1.csv 2.csv --exact")
    expect exit_code == 0 and stderr.starts_with("FLAG: `middle`")
    expect stdout == "middle  7/2\nspread  49/4\ndrift   3/4\nlarge   undefined\n"
  })
}

test "a winner isn't split in two by a space or an accent that can't be seen" with scenarios {
  with_tool(() => {
    header = "state,town,place,candidate,votes,registered\n"
    write_file(
      "w.tally",
      "{fixtures.declarations}w per town = leader(sum(votes) for each candidate)",
    )
    write_file("a.csv", "{header}SP,São Paulo,1,João,30,99\nSP,São Paulo,1,Ana,40,99\n")
    row = each("SP,São Paulo,2,João\u{a0},20,99", "SP,Sa\u{303}o Paulo,2,Joa\u{303}o,20,99")
    write_file("b.csv", "{header}{row}\n")
    expect run_command("run w.tally a.csv b.csv")
      == CommandResult { stdout: "state  town       w\nSP     São Paulo  João\n" }
  })
}

// Writes each accented letter as one character or as several, at random.
fn respelled(text: Str, edit rng: Rng) -> Text {
  text.char_list().map(c => if rng.chance(0.5) { unicode.nfd("{c}") } else { "{c}" }).join("")
}

fn padded(cell: Str, edit rng: Rng) -> Text {
  spaces: List<Text> = ["", "", " ", "\t", "\u{a0}", "\u{2009}", "\u{202f}", "\u{3000}"]
  spaces[rng.below(spaces.size)] + cell + spaces[rng.below(spaces.size)]
}

test "results don't depend on how accents are encoded, or on spaces around a cell" (seed: u32)
    with scenarios {
  accented = """
    levels município labels opção counts votação
    eleição per município = leader(sum(votação) for each opção)
    não = sum(votação where opção == "Não")
    """

  lines: List<Text> = [
    "município,opção,votação",
    "Poá,Não,3",
    "Poá,Não,3",
    "Poá,Sim,5",
    "Poa,Não,1",
    "Poa,Nao,2",
  ]

  var rng = random.new(seed)
  cells =
    lines.map(line => line.split(',').map(cell => padded(respelled(cell, edit rng), edit rng)))
  source = respelled(accented, edit rng)
  with_tool(() => {
    write_file("a.tally", source)
    write_file("a.csv", cells.map(row => row.join(",") + "\n").join(""))
    expect run_command("run a.tally a.csv")
      == CommandResult { stdout: "município  eleição\nPoa        Nao\nPoá        Não\n\nnão  7\n" }
  })
}

test "a name with nothing visible can't win" with scenarios {
  with_tool(() => {
    write_file("w.tally", contest)
    write_rows("1.csv", "SP,Itu,Maria,50\nSP,Itu,\u{200b},60\n")
    expect run_command("run w.tally 1.csv") == refusal("1.csv:3: `candidate` is blank")
  })
}

test "the header of a file that's joined to another isn't counted as a ballot" with scenarios {
  with_tool(() => {
    ballots = "town,candidate\nItu,Ana\nItu,Rui\n"
    write_file("b.tally", "levels town labels candidate ballots = count()")
    write_file("joined.csv", ballots + ballots)
    expect run_command("{each("run", "try")} b.tally joined.csv")
      == refusal("joined.csv:4: this is another header. Give each file separately")
  })
}

test "a joined file's header isn't a ballot, even if its undeclared columns differ" with scenarios {
  with_tool(() => {
    second = each("state,candidate,obs\nRJ,Rui,\n", "candidate,obs,state\nRui,late,RJ\n")
    write_file("b.tally", "levels state\nlabels candidate\nballots = count()\n")
    write_file("joined.csv", "state,candidate,note\nSP,Ana,\nSP,Ana,\n{second}")
    command = each("run", "try", "summarize --name all --out all.sum")
    expect run_command("{command} b.tally joined.csv")
      == refusal("joined.csv:4: this is another header. Give each file separately")
  })
}

fn cut_short(file: Str) -> CommandResult {
  refusal("{file}: this file may be cut short, since it doesn't end with a line break")
}

test "40 votes aren't read as 4 if a transfer stops early" with scenarios {
  with_tool(() => {
    write_file("w.tally", contest)
    write_rows("sp.csv", "SP,Poá,João,30\nSP,Poá,Maria,40\n")
    write_rows("rj.csv", "RJ,Magé,João,30\nRJ,Magé,Maria,4")
    expect run_command("{each("run", "try")} w.tally sp.csv rj.csv") == cut_short("rj.csv")
  })
}

test "a file that's cut anywhere but at the end of a line gives no results" with scenarios {
  ending = each("\n", "\r\n")
  lines: List<Text> = [
    "\u{feff}state,town,votes,candidate",
    "SP,Poá,30,João",
    "",
    "SP,\"Poá\",40,\"Maria",
    "José\"",
    "SP,Poá,125,Zé",
  ]

  whole = lines.map(line => line + ending).join("")
  command = "{each("run", "try")} w.tally {each("cut.csv", "cut.csv all.csv", "all.csv cut.csv")}"
  with_tool(() => {
    write_file("w.tally", contest)
    for size in 0..=whole.size {
      kept = whole.bytes[..size]
      write_file("cut.csv", kept)
      outcome = run_command(command)
      if kept.last() != '\n' {
        expect outcome == cut_short("cut.csv")
      } else if kept.ends_with("Maria{ending}") {
        expect outcome == refusal("cut.csv:4: a quote isn't closed")
      } else {
        expect outcome.exit_code == 0
      }
    }
  })
}

test "a whole file in another encoding isn't said to be cut short" with scenarios {
  with_tool(() => {
    latin_1: List<u8> = ['P', 'o', 0xe1, '\n']
    utf_16: List<u8> = [0xff, 0xfe, 'P', 0, '\n', 0]
    write_file("other.csv", each(latin_1, utf_16))
    expect run_command("run f.tally other.csv") == refusal("other.csv: it isn't UTF-8 text")
  })
}
