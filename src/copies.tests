// The warning about a file that has the same bytes as another, in one command or in two parts.
import server/scenarios { CommandResult, read_file, run_command, write_file }
import ./commands { contest, copy_warning, quietly, with_regions, with_tool, write_rows }

test "a state's votes aren't doubled by a copy of its file without a word" with scenarios {
  with_tool(() => {
    write_file("w.tally", contest)
    for name in ["sp.csv", "sp (1).csv"] { write_rows(name, "SP,Poá,João,30\nSP,Poá,Maria,40\n") }
    expect run_command("run w.tally sp.csv 'sp (1).csv'") == CommandResult {
      stdout: "candidate  total\nJoão          60\nMaria         80\n\nwinner  Maria\n",
      stderr: copy_warning("sp (1).csv", "sp.csv"),
    }
  })
}

test "each copy of an earlier file with rows gets a warning, and nothing else does" with scenarios {
  // Some have the same size, or the same rows in other bytes. Each is listed with its row count.
  contents: List<(Text, Int)> = [
    ("town\nItu\n", 1),
    ("town\nIpu\n", 1),
    ("town\r\nItu\r\n", 1),
    ("\u{feff}town\nItu\n", 1),
    ("town\nItu\nItu\n", 2),
    ("town\n", 0),
    ("town\n\n", 0),
  ]

  chosen = [each(0..contents.size), each(0..contents.size), each(0..contents.size)]
  with_tool(() => {
    write_file("n.tally", "levels town n = count()")
    var warnings = "", total = 0
    for at, choice in chosen {
      (text, row_count) = contents[choice]
      write_file("{at}.csv", text)
      total += row_count
      if row_count > 0 and chosen[..at].find(choice) is some(earlier) {
        warnings.add(copy_warning("{at}.csv", "{earlier}.csv"))
      }
    }

    expect run_command("run n.tally 0.csv 1.csv 2.csv")
      == CommandResult { stdout: "n  {total}\n", stderr: warnings }

    CommandResult { exit_code, stdout, stderr } = run_command("try n.tally 0.csv 1.csv 2.csv")
    expect exit_code == 0 and stdout.contains("\nn  {total}\n") and stderr == warnings
  })
}

test "a file in two parts gets a warning from the command that brings them together"
    with scenarios {
  with_regions(() => {
    write_file("copy.csv", read_file("2.csv") else panic("it was written"))
    quietly("summarize e.tally 1.csv 2.csv --name north --out a.sum")
    quietly("summarize e.tally copy.csv --name south --out b.sum")
    quietly("summarize e.tally 3.csv --name coast --out c.sum")
    quietly("merge e.tally c.sum a.sum --out a.sum")

    expected = run_command("run e.tally 1.csv 2.csv 3.csv copy.csv")
    expect expected.stderr == copy_warning("copy.csv", "2.csv")
    expect run_command("finish e.tally a.sum b.sum") == expected
    expect run_command("merge e.tally a.sum b.sum --out a.sum")
      == CommandResult { stderr: expected.stderr }
    expect run_command("finish e.tally a.sum") == CommandResult { stdout: expected.stdout }
  })
}

test "a copy's warning names the parts if the files' names are the same, and needs a row"
    with scenarios {
  with_regions(() => {
    write_rows("none.csv", "")
    for name in ["a", "b", "c"] {
      quietly("summarize e.tally none.csv 1.csv --name {name} --out {name}.sum")
    }

    expect run_command("finish e.tally a.sum b.sum c.sum").stderr
      == copy_warning("1.csv in b", "1.csv in a") + copy_warning("1.csv in c", "1.csv in a")
  })
}
