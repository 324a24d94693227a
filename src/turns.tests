// Commands that write the same --out at once.
import file_details
import sim
import server/scenarios {
  check_concurrent, main_host, read_file, run_command, start_command, write_file,
}
import ./commands {
  failed_folder_sync, quietly, refusal, summarize_part, with_regions, with_two_summaries,
  write_rows,
}

test "two commands that write one file at once leave one's summary" with scenarios {
  with_two_summaries(() => {
    check_concurrent(
      "summarize e.tally 3.csv --name coast --out out.sum",
      "merge e.tally 1.sum 2.sum --whole town --out out.sum",
      reads: ["finish e.tally out.sum"],
    )
  })
}

test "two merges into one file at once both keep their states" with scenarios {
  with_two_summaries(() => {
    summarize_part(3)
    check_concurrent(
      "merge e.tally 1.sum 2.sum --out 1.sum",
      "merge e.tally 1.sum 3.sum --out 1.sum",
      reads: ["finish e.tally 1.sum"],
    )
  })
}

// A command that writes all.sum. It either adds its part's votes to those there, or starts afresh.
type Writing { votes: Int, is_merge: Bool, name: Text }

fn Writing.command(self) -> Text {
  if @is_merge { return "merge v.tally {@name} {@votes}.sum --out {@name}" }
  "summarize v.tally {@votes}.csv --name {@votes} --out {@name}"
}

// Each part has another power of two, so the total says which parts are in a summary.
fn with_writers(is_there: Bool, scene: fn()) {
  with_regions(() => {
    write_file("v.tally", "levels state counts votes total = sum(votes)")
    for votes in [1, 2, 4, 8, 16] {
      write_rows("{votes}.csv", "S{votes},Itu,Ana,{votes}\n")
      quietly("summarize v.tally {votes}.csv --name {votes} --out {votes}.sum")
    }

    main_host().run_function(() => file_details.make_symlink("all.sum", "link.sum"))
    if is_there { quietly("merge v.tally 16.sum --out all.sum") }
    scene()
  })
}

fn saved_total() -> Int? {
  (try run_command("finish v.tally all.sum").stdout.words().get(1)).to_int()
}

fn run_together(writings: [Writing]) -> List<(Writing, Int?)> {
  started = writings.map(writing => (copy writing, start_command(writing.command())))
  started.map(((writing, process)) => (copy writing, process.wait_for_exit(1h)))
}

// Tries every order of running the commands one after the other, from a file that has `total`.
fn has_an_order(total: Int?, ended: [(Writing, Int?)], final: Int?) -> Bool {
  if ended.is_empty() { return total == final }
  for at, (writing, exit_code) in ended {
    next = if writing.is_merge { total.map(votes => votes + writing.votes) } else { writing.votes }
    rest = ended[..at] + ended[at + 1..]
    explains = match exit_code {
      some(0) => next is not none and has_an_order(next, rest, final)
      some(2) => next is none and has_an_order(total, rest, final)
      some(137) => has_an_order(total, rest, final) or has_an_order(next, rest, final)  // Killed.
      else => false
    }

    if explains { return true }
  }

  false
}

test "commands that write one file, by any name, end as if they had taken turns" with scenarios {
  (is_there, merges) = each((true, 4), (true, 3), (false, 3), (false, 2))
  names: List<Text> = ["all.sum", "link.sum", "./all.sum", "link.sum"]
  writings = List.filled_by(4, at => {
    Writing { votes: 1 << at, is_merge: at >= 4 - merges, name: names[at] }
  })

  with_writers(is_there, () => {
    ended = simulate(only: [], () => run_together(writings))
    expect ended.all(((_, exit_code)) => exit_code is some(0 | 2))
    expect has_an_order(if is_there { 16 } else { none }, ended, saved_total())
  })
}

test "--out may be a link to a file that isn't there yet" with scenarios {
  with_writers(false, () => {
    expect run_command("merge v.tally link.sum --out all.sum")
      == refusal("link.sum: no such file or folder")
    quietly("merge v.tally 1.sum --out link.sum")
    expect saved_total() == 1
  })
}

test "a command that's killed doesn't hold up the others that write its file" with scenarios {
  is_there = each(true, false)
  writings = [1, 2].map(votes => Writing { votes, is_merge: is_there, name: "all.sum" })
  with_writers(is_there, () => {
    ended = simulate(only: [:process_crash], () => run_together(writings))
    expect ended.all(((_, exit_code)) => exit_code is some(0 | 137))
    expect has_an_order(if is_there { 16 } else { none }, ended, saved_total())
    quietly("merge v.tally 4.sum --out all.sum")
  })
}

test "a merge whose disk fails after the rename succeeds, even if the next has replaced its file"
    with scenarios {
  writings = [1, 2].map(votes => Writing { votes, is_merge: true, name: "all.sum" })
  operation = each(1..=50)
  with_writers(true, () => {
    simulate(replay: failed_folder_sync, () => {
      (first, second) = sim.pause_at_file_operation(
        operation,
        5s,  // A read gives up after 30 s.
        () => run_command(writings[0].command()).exit_code,
        _ => run_command(writings[1].command()).exit_code,
      )

      if operation == 50 { expect second is none }  // So no operation was left out.
      expect first == 0 and (second is none or second == 0)
      expect saved_total() == if second is none { 17 } else { 19 }
    })
  })
}

test "rows that are put at a new --out during a command aren't replaced" with scenarios {
  operation = each(1..=50)
  with_writers(false, () => {
    (outcome, put) = sim.pause_at_file_operation(
      operation,
      1m,
      () => run_command("merge v.tally 1.sum --out all.sum"),
      _ => write_rows("all.sum", "SP,Itu,Ana,1\n"),
    )

    if operation == 50 { expect put is none }
    expect outcome.exit_code is 0 | 2 | 3
    expect put is none or read_file("all.sum") == "state,town,candidate,votes\nSP,Itu,Ana,1\n"
  })
}
