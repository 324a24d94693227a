// Helpers for the tests that run the real main on a simulated machine.
import server/scenarios { CommandResult, read_file, run_command, write_file }
import ./fixtures
import ./main { with_main }

pub const election_formulas = """
  turnout = 100 * sum(votes) / sum(max(registered) for each place)
  per_town = sum(votes) / count(for each town)
  winner per town = leader(sum(votes) for each candidate)
  margin per town = lead(sum(votes) for each candidate)

  """

// What those give for all.csv.
pub const expected_results = """
  turnout   50
  per_town  33.33

  state  town       winner     margin
  PI     Bom Jesus  Rui            16
  RS     Bom Jesus  Ana            20
  RS     Canela     undefined       0

  """

// Starts with the election of fixtures.tests, in f.tally and all.csv.
pub fn with_tool(scene: fn()) {
  with_main(() => {
    write_file("f.tally", fixtures.declarations + election_formulas)
    write_file("all.csv", fixtures.election)
    scene()
  })
}

pub const regional_formulas = """
  levels state, town
  labels candidate
  counts votes
  let all = sum(votes)
  winner per town = leader(sum(votes) for each candidate)
  share per candidate = 100 * sum(votes) / all
  towns_won per candidate = count(for each town where winner == candidate)

  """

// Starts with e.tally, and the rows of four regions.
pub fn with_regions(scene: fn()) {
  with_main(() => {
    write_file("e.tally", regional_formulas)
    write_rows("1.csv", "SP,Poá,Ana,30\nSP,Poá,Rui,10\nSP,Itu,Ana,5\nSP,Itu,Rui,8\n")
    write_rows("2.csv", "SP,Poá,Ana,5\nSP,Poá,Rui,40\n")
    write_rows("3.csv", "RJ,Magé,Ana,60\nRJ,Magé,Rui,20\n")
    write_rows("4.csv", "SP,Mauá,Ana,7\nSP,Mauá,Rui,7\n")
    scene()
  })
}

pub fn with_two_summaries(scene: fn()) {
  with_regions(() => {
    for number in 1..=2 { summarize_part(number) }
    scene()
  })
}

pub const contest = """
  levels state, town
  labels candidate
  counts votes
  total per candidate = sum(votes)
  winner = leader(sum(votes) for each candidate)

  """

// Writes e.tally, with these lines after the columns that `write_rows` has.
pub fn write_tally(lines: [Str]) {
  write_file("e.tally", "levels state, town\nlabels candidate\ncounts votes\n{lines.join("\n")}\n")
}

pub fn add_read_lines(lines: Str) {
  write_file("e.tally", regional_formulas.replace("let all", "{lines}\nlet all"))
}

pub fn write_rows(name: Str, lines: Str) { write_file(name, "state,town,candidate,votes\n{lines}") }

// Runs a command that has to succeed without a word.
pub fn quietly(command: Str) { expect run_command(command) == CommandResult {} }

pub fn expect_printed(command: Str, stdout: Str) {
  expect run_command(command) == CommandResult { stdout }
}

// Summarizes N.csv as N.sum, whatever that prints.
pub fn summarize_part(number: Int, options: Str = "") {
  command = "summarize e.tally {number}.csv --name part{number} --out {number}.sum {options}"
  expect run_command(command).exit_code == 0
}

pub fn refusal(message: Str) -> CommandResult {
  CommandResult { exit_code: 2, stderr: "tallies: {message}\n" }
}

pub fn clash_message(first_part: Str) -> Text {
  "{first_part}, which differs only in case or invisible characters, or in spacing"
}

pub fn clash_refusal(first_part: Str) -> CommandResult { refusal(clash_message(first_part)) }

pub fn copy_warning(later: Str, earlier: Str) -> Text {
  "tallies: warning: {later} has the same bytes as {earlier}, and both are counted\n"
}

// A command that succeeded would replace this.
pub const old_summary = "tallies summary 1\nold"

// Both commands have to refuse these summaries, and `merge` has to leave its file alone.
pub fn expect_refusal(summaries: Str, message: Str) {
  write_file("out.sum", old_summary)
  expect run_command("finish e.tally {summaries}") == refusal(message)
  expect run_command("merge e.tally {summaries} --out out.sum") == refusal(message)
  expect read_file("out.sum") == old_summary
}

// This is the sync that follows the rename.
pub const failed_folder_sync = "error(Disk.sync_yielding, 2, failed(other))"
