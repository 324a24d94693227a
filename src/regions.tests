// These tests run the real main on a simulated machine.
import server/scenarios { CommandResult, read_file, read_file_bytes, run_command, write_file }

const election = """
  levels state, town
  labels candidate
  counts votes
  let all = sum(votes)
  winner per town = leader(sum(votes) for each candidate)
  share per candidate = 100 * sum(votes) / all
  towns_won per candidate = count(for each town where winner == candidate)

  """

fn write_rows(name: Str, lines: Str) { write_file(name, "state,town,candidate,votes\n{lines}") }

fn with_regions(scene: fn()) {
  scenarios.run(main, autostart: false, () => {
    write_file("e.tally", election)
    write_rows("1.csv", "SP,Poá,Ana,30\nSP,Poá,Rui,10\nSP,Itu,Ana,5\nSP,Itu,Rui,8\n")
    write_rows("2.csv", "SP,Poá,Ana,5\nSP,Poá,Rui,40\n")
    write_rows("3.csv", "RJ,Magé,Ana,60\nRJ,Magé,Rui,20\n")
    write_rows("4.csv", "SP,Mauá,Ana,7\nSP,Mauá,Rui,7\n")
    scene()
  })
}

fn refused(message: Str) -> CommandResult {
  CommandResult { exit_code: 2, stderr: "tallies: {message}\n" }
}

test "summarize writes a summary, and prints no results" with scenarios {
  with_regions(() => {
    write_file("a.sum", "old")
    expect run_command("summarize e.tally 1.csv 2.csv --name north --out a.sum") == CommandResult {}
    expect read_file_bytes("a.sum")?.starts_with("tallies summary 1\n") == true
  })
}

test "summarize checks its rows as run does, and then leaves the old file" with scenarios {
  with_regions(() => {
    write_rows("bad.csv", each("SP,Itu,Ana,1.500\n", "SP,Itu,Ana,4", "SP,ITU,Ana,4\n"))
    write_file("q.tally", election + `x = count(where candidate == "ANA")`)
    write_file("a.sum", "old")
    inputs =
      each("e.tally 1.csv bad.csv", "e.tally 1.csv ./1.csv", "q.tally 1.csv", "e.tally 9.csv")
    outcome = run_command("summarize {inputs} --name north --out {each("a.sum", "new.sum")}")
    expect outcome.exit_code == 2 and outcome == run_command("run {inputs}")
    expect read_file("a.sum") == "old" and read_file("new.sum") is none
  })
}

test "--out can't be the formulas or the rows" with scenarios {
  with_regions(() => {
    input = each("e.tally", "1.csv", "2.csv")
    before = read_file(input)
    expect run_command("summarize e.tally 1.csv 2.csv --name north --out ./{input}")
      == refused("./{input}: --out would overwrite {input}")
    expect read_file(input) == before
  })
}

test "a summary that can't be written gives the exit code 3" with scenarios {
  with_regions(() => {
    expect run_command("summarize e.tally 1.csv --name north --out none/a.sum") == CommandResult {
      exit_code: 3,
      stderr: "tallies: output was lost: \"none/a.sum\": no such file or folder\n",
    }
  })
}
