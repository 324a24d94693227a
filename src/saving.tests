// Which files --out may replace, and what a save leaves if it fails. turns.tests has saves that
// overlap.
import server/scenarios {
  CommandResult, power_loss, read_file, read_file_bytes, run_command, set_disk_fault, start_command,
  write_file,
}
import ./commands {
  expect_printed, failed_folder_sync, quietly, refusal, regional_formulas, with_regions,
  with_two_summaries,
}

test "summarize's --out can't be the formulas or the rows" with scenarios {
  with_regions(() => {
    input = each("e.tally", "1.csv", "2.csv")
    before = read_file(input)
    expect run_command("summarize e.tally 1.csv 2.csv --name north --out ./{input}")
      == refusal("./{input}: --out would overwrite {input}")
    expect read_file(input) == before
  })
}

test "merge's --out can't be the formulas" with scenarios {
  with_regions(() => {
    quietly("summarize e.tally 1.csv --name north --out a.sum")
    expect run_command("merge e.tally a.sum --out e.tally")
      == refusal("e.tally: --out would overwrite e.tally")
    expect read_file("e.tally") == regional_formulas
  })
}

fn not_replaced(file: Str) -> CommandResult {
  refusal("{file}: --out would overwrite a file that isn't a summary")
}

test "--out can't be another region's rows" with scenarios {
  with_regions(() => {
    quietly("summarize e.tally 1.csv --name north --out a.sum")
    before = read_file("3.csv")
    command = each("summarize e.tally 1.csv --name north", "merge e.tally a.sum")
    expect run_command("{command} --out 3.csv") == not_replaced("3.csv")
    expect read_file("3.csv") == before
  })
}

test "a file is replaced just if it's empty or begins as a summary does" (tail: List<u8>)
    with scenarios {
  with_regions(() => {
    write_file("other.tally", regional_formulas.replace("100", "1000"))
    quietly("summarize other.tally 2.csv --name south --out other.sum")
    quietly("summarize e.tally 1.csv --name north --out a.sum")
    saved = read_file_bytes("other.sum") else panic("it was written")
    first_line = saved.cut('\n').0.size + 1
    starts: List<(List<u8>, Bool)> = [
      ([], true),
      (copy saved[..tail.size % first_line], true),
      (saved[..first_line] + tail, true),
      (saved, true),
      (concat([saved[..tail.size % first_line], ",", tail]), false),
      (concat(["\n", saved]), false),
      (concat(["state,town,candidate,votes\n", tail]), false),
    ]

    command = each("summarize e.tally 1.csv --name north", "merge e.tally a.sum")
    for (contents, is_replaced) in starts {
      write_file("out.sum", contents)
      outcome = run_command("{command} --whole town --out out.sum")
      if is_replaced {
        expect outcome.exit_code == 0 and run_command("finish e.tally out.sum").exit_code == 0
      } else {
        expect outcome == not_replaced("out.sum") and read_file_bytes("out.sum") == contents
      }
    }
  })
}

test "a summary that can't be written gives the exit code 3" with scenarios {
  with_regions(() => {
    expect run_command("summarize e.tally 1.csv --name north --out none/a.sum") == CommandResult {
      exit_code: 3,
      stderr: "tallies: output was lost: \"none/a.sum\": no such file or folder\n",
    }
  })
}

// It replaces one of its own inputs, so the old file is all that there is to try again with.
const closing_merge = "merge e.tally 1.sum 2.sum --whole state --out 1.sum"

const closing_results = "state  town  winner\nSP     Itu   Rui\nSP     Poá   Rui\n"

const cant_tell = "tallies: can't tell whether the summary was written"

test "results that can't be printed leave the old summary, or none" with scenarios {
  with_two_summaries(() => {
    before = read_file_bytes("1.sum")
    process = start_command(
      each(closing_merge, "summarize e.tally 3.csv --name coast --whole town --out 3.sum")
    )
    process.close_output()
    expect process.wait_for_exit(1m) == 3
    expect read_file_bytes("1.sum") == before and read_file_bytes("3.sum") is none
    expect_printed(closing_merge, closing_results)
  })
}

test "a summary that can't be written leaves the old one, and no results" with scenarios {
  with_two_summaries(() => {
    before = read_file_bytes("1.sum")
    set_disk_fault(:full)
    CommandResult { exit_code, stdout, .. } = run_command(closing_merge)
    expect exit_code == 3 and stdout == "" and read_file_bytes("1.sum") == before
    set_disk_fault(:ok)
    expect_printed(closing_merge, closing_results)
  })
}

test "whatever fails, the summary is only replaced by a whole one whose results were printed"
    with scenarios {
  with_two_summaries(() => {
    expect_printed("merge e.tally 1.sum 2.sum --whole state --out new.sum", closing_results)
    (before, after) = (read_file_bytes("1.sum"), read_file_bytes("new.sum"))
    (outcome, found) = simulate(() => (run_command(closing_merge), read_file_bytes("1.sum")))
    is_done = found == after and outcome.stdout == closing_results
    match outcome.exit_code {
      0 => expect is_done
      137 | 143 => expect is_done or found == before  // It was killed.
      // The save failed at its end, and so did reading the file back. It says so, if it can.
      3 if is_done => expect outcome.stderr.starts_with(cant_tell) or outcome.stderr == ""
      else => expect outcome.exit_code is 2 | 3 and found == before
    }

    // After a failed sync the simulation cuts the power, which may undo the rename.
    expect read_file_bytes("1.sum") == found or read_file_bytes("1.sum") == before
  })
}

test "a save that fails after its rename is a success, unless that can't be told" with scenarios {
  (faults, exit_code, warned) = each(
    ("", 0, "tallies: warning: the summary may not survive a power cut"),
    (", error(Fs.read, 4, failed(other))", 3, cant_tell),
  )

  with_two_summaries(() => {
    outcome = simulate(replay: "{failed_folder_sync}{faults}", () => run_command(closing_merge))
    expect outcome.exit_code == exit_code and outcome.stderr.starts_with(warned)
  })
}

test "a file that fails to close doesn't fail a save that's done" with scenarios {
  failed_close = "error(Disk.close, 1, failed(other))"
  with_two_summaries(() => {
    outcome = simulate(replay: failed_close, () => run_command(closing_merge))
    expect outcome == CommandResult { stdout: closing_results }
  })
}

test "a summary that was written outlasts a power cut" with scenarios {
  with_two_summaries(() => {
    expect_printed(closing_merge, closing_results)
    written = read_file_bytes("1.sum")
    power_loss()
    expect read_file_bytes("1.sum") == written
  })
}
