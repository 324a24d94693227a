// What `run`, `try` and `plan` print. These tests run the real main on a simulated machine.
import server/scenarios { CommandResult, run_command, write_file }
import ./commands { expected_results, with_tool, write_rows }
import ./fixtures

// Only this module can name `main`, so the other files of tests start their machines through this.
pub fn with_main(scene: fn()) { scenarios.run(main, autostart: false, scene) }

test "run prints the results" with scenarios {
  with_tool(() => {
    expect run_command("run f.tally all.csv") == CommandResult { stdout: expected_results }
    expect run_command("run f.tally all.csv --decimals 4").stdout.contains("per_town  33.3333\n")
    expect run_command("run f.tally all.csv --exact").stdout.contains("per_town  100/3\n")
  })
}

test "a town may be spread over several files, in any order" with scenarios {
  with_tool(() => {
    lines = fixtures.election.lines()
    write_file("a.csv", lines[..5].join("\n") + "\n")
    write_file("b.csv", "{lines[0]}\n{lines[5..].join("\n")}\n")
    expect run_command("run f.tally a.csv b.csv") == CommandResult { stdout: expected_results }
    expect run_command("run f.tally b.csv a.csv") == CommandResult { stdout: expected_results }
  })
}

test "a region that's a list of towns leaves out their namesakes in other states" with scenarios {
  with_tool(() => {
    write_file(
      "e.tally",
      """
        levels state, town
        labels candidate
        counts votes
        let listed per town = state == "AM" and town == "Manaus"
          or state == "AM" and town == "Tefé"
          or state == "AM" and town == "Coari"
          or state == "AM" and town == "Maués"
          or state == "AM" and town == "Borba"
          or state == "PA" and town == "Belém"
          or state == "PA" and town == "Marabá"
          or state == "PA" and town == "Óbidos"
          or state == "PA" and town == "Breves"
          or state == "AC" and town == "Xapuri"
          or state == "RO" and town == "Jaru"
          or state == "TO" and town == "Palmas"
        total = sum(votes where listed)
        share per candidate = 100 * sum(votes where listed) / total

        """,
    )
    write_rows("1.csv", "AM,Manaus,Ana,30\nPR,Palmas,Rui,500\nTO,Palmas,Rui,20\n")
    write_rows("2.csv", "TO,Palmas,Ana,15\nPB,Belém,Ana,700\nAM,Manaus,Rui,15\nPR,Palmas,Ana,9\n")
    expect run_command("run e.tally 1.csv 2.csv") == CommandResult {
      stdout: "total  80\n\ncandidate  share\nAna        56.25\nRui        43.75\n",
    }
  })
}

test "two places whose names only read alike when joined aren't the same leader" with scenarios {
  with_tool(() => {
    same = "same = leader(sum(votes) for each place) == leader(max(registered) for each place)"
    write_file("s.tally", fixtures.declarations + same)
    write_file(
      "s.csv",
      """
        state,town,place,candidate,votes,registered
        SP,Itu,Pirapitingui / Escola 1,Ana,9,10
        SP,Itu / Pirapitingui,Escola 1,Ana,1,20

        """,
    )

    expect run_command("run s.tally s.csv") == CommandResult { stdout: "same  no\n" }
  })
}

test "the groups 1.231 and 1.234 aren't printed under one name" with scenarios {
  with_tool(() => {
    write_file("g.tally", "levels state\nnumbers x\nthird per x = count() / 3\n")
    write_file("g.csv", "state,x\nSP,1.231\nSP,1.234\nRJ,1.2340\nSP,-0.001\nSP,2\nSP,2.5\n")
    table = """
      x       third
      -0.001   0.33
      1.231    0.33
      1.234    0.67
      2        0.33
      2.50     0.33

      """

    CommandResult { exit_code, stdout, stderr } = run_command("run g.tally g.csv")
    expect exit_code == 0 and stdout == table
    expect stderr.lines() is [flag]
      and flag.starts_with("FLAG: `third` needs every individual value")
    expect run_command("try g.tally g.csv").stdout.contains(table)
    expect run_command("run g.tally g.csv --exact").stdout.contains("\n617/500      2/3\n")
  })
}

test "a formula may be nearly 500 deep, or chain nearly 2,000 operators" with scenarios {
  with_tool(() => {
    deep = "{"abs(".repeat(490)}votes{")".repeat(490)}"
    long = "votes{" + 0".repeat(1990)}"
    write_file("d.tally", "{fixtures.declarations}x = sum({each(deep, long)})")
    expect run_command("run d.tally all.csv") == CommandResult { stdout: "x  100\n" }
    expect run_command("{each("try d.tally all.csv", "plan d.tally")}").exit_code == 0
  })
}

test "helpers that keep doubling don't hang the compiler" with scenarios {
  var doubling = "let h0 per state = state == \"PI\"\n"
  for step in 0..40 {
    doubling.add("let h{step + 1} per state = h{step} and h{step}\n")
  }

  with_tool(() => {
    write_file("d.tally", "{fixtures.declarations}{doubling}x = count(where h40)")
    expect run_command("run d.tally all.csv") == CommandResult { stdout: "x  6\n" }
  })
}

test "try reports each division, and what travels on each hop" with scenarios {
  with_tool(() => {
    CommandResult { exit_code, stdout, stderr } = run_command("try f.tally all.csv --rounds 2")
    expect exit_code == 0 and stderr == ""
    expect stdout.starts_with(
      "RESULTS, from one list of 10 rows (60 values)\n\n" + expected_results
    )

    // A state sends three sums: its votes, its voters and its towns.
    expect stdout.contains("\nstate to country         2        3       6\n")
    expect stdout.count("  same\n") == 10
    expect stdout.ends_with("All 10 divisions give exactly the results of one list.\n")
  })
}

test "try takes several files, and its seed chooses the divisions" with scenarios {
  with_tool(() => {
    write_file("copy.csv", fixtures.election)
    expect run_command("try f.tally all.csv copy.csv").stdout.contains("one list of 20 rows")

    tables = [1, 1, 2].map(seed => {
      printed = run_command("try f.tally all.csv --seed {seed}").stdout
      Text(printed.cut_text("DIVISIONS, with seed {seed}\n").1 else panic("the seed is named"))
    })

    expect tables[0] == tables[1] and tables[1] != tables[2]
  })
}

// The compiler can't be made to go wrong, so this does what `try` does with another formula's plan.
fn try_wrong_plan() -> u8 {
  program = fixtures.program_of("x = sum(votes)") catch _ { panic("the formula is valid") }
  other = fixtures.program_of("x = max(votes)") catch _ { panic("the formula is valid") }
  all_rows = fixtures.rows_of(program) catch _ { panic("the rows are valid") }
  output = compare(program, compiler.compile(other), all_rows, Try {})
  (deliver(output) catch _ { panic("nothing stops it from printing") }).code
}

test "try exits with 1 if a division disagrees, and says how" with scenarios {
  scenarios.run(try_wrong_plan, autostart: false, () => {
    CommandResult { exit_code, stdout, .. } = run_command("")
    expect exit_code == 1
    expect stdout.count("  DIFFERENT\n") == 11
    expect stdout.ends_with("random shares, random merges: `x` is 30, but should be 100\n")
    expect not stdout.contains("give exactly")
  })
}

test "plan prints the routines without any rows" with scenarios {
  with_tool(() => {
    CommandResult { exit_code, stdout, stderr } = run_command("plan f.tally")
    expect exit_code == 0 and stderr == ""
    expect stdout.contains("\nwinner    town     town\n")
    for heading in ["summarize(rows):", "merge(a, b):", "finish(summary):", "WHAT TRAVELS"] {
      expect stdout.contains("\n{heading}\n")
    }
  })
}

const printed_plan = """
  FORMULAS

  formula  per      finished at
  winner   state    state
  total    country  country

  No formula needs every individual value.

  1. LOCAL SUMMARY, on any server, for whichever rows it has

  summarize(rows):
    for each row:
      sum1[state, candidate] += votes
      sum2 += votes

  An entry is made even if its `if` fails. An undefined value adds nothing.

  2. MERGING STEP, for any two summaries that are finished to the same level, in any order

  merge(a, b):
    for each entry of b:
      a.sum1[state, candidate] += b.sum1[state, candidate]
      a.sum2 += b.sum2

    +=        adds exactly, starting from 0
    top_two=  keeps the two highest scores, and the leader's name unless they tie

  3. FINAL CALCULATION, a level at a time. A server that has whole places needn't wait for the rest

  finish(summary):
    once all of one state's rows are merged:
      for each [state, candidate] in sum1:
        podium1[state] top_two= sum1[state, candidate], named by [candidate]
      for each [state] in podium1:
        winner[state] = leader(podium1[state])
      publish winner
      drop sum1, podium1, winner
    once all rows are merged:
      total = sum2
      publish total

  WHAT TRAVELS

  from a server that has finished nothing:
    sum1  one number for each state and candidate
    sum2  one number
  from a finished state to its country:
    sum2  one number

  """

test "plan prints its whole report for a state's winner and a total" with scenarios {
  with_tool(() => {
    write_file(
      "e.tally",
      "levels state labels candidate counts votes\n"
        + "winner per state = leader(sum(votes) for each candidate) total = sum(votes)",
    )
    expect run_command("plan e.tally") == CommandResult { stdout: printed_plan }
  })
}

test "run, try and plan report a flag, and the formula is still computed" with scenarios {
  with_tool(() => {
    write_file("m.tally", fixtures.declarations + "middle = median(votes)\nrows = count()")
    flag = "FLAG: `middle` needs every individual value: "
      + "a median has no small summary, so bag1 keeps the value of every row.\n"
    expect run_command("run m.tally all.csv")
      == CommandResult { stdout: "middle  5.50\nrows    10\n", stderr: flag }
    expect run_command("try m.tally all.csv").stderr == flag
    expect run_command("plan m.tally").stdout
      .contains("middle   country  country      FLAGGED\nrows     country  country\n\n{flag}")
  })
}

test "a note isn't a flag, and doesn't hide one" with scenarios {
  with_tool(() => {
    noted = fixtures.declarations + "let all = sum(votes) part per town = sum(votes) / all\n"
    note = "note: `part`: each town's values travel to the country, to meet its totals.\n"
    write_file("n.tally", noted)
    expect run_command("run n.tally all.csv").stderr == ""
    expect run_command("plan n.tally").stdout
      .contains("part     town  country\n\nNo formula needs every individual value.\n{note}")

    write_file("n.tally", noted + "middle = median(votes)")
    printed = run_command("plan n.tally").stdout
    expect printed.contains("\n{note}FLAG: `middle`") and not printed.contains("No formula needs")
  })
}
