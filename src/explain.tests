import random
import ./compiler
import ./divisions
import ./fixtures { plan_of }
import ./follower { Message }
import ./generated
import ./pseudocode { Update }
import ./rows { Row }
import ./syntax { Schema }

const towns_won = """
  winner per town = leader(sum(votes) for each candidate)
  won per candidate = count(for each town where winner == candidate)
  """

expect formulas(plan_of(towns_won), []) == """
  formula  per        finished at
  winner   town       town
  won      candidate  country

  """

expect travel(plan_of(towns_won)) == """
  from a server that has finished nothing:
    sum1  one number for each town and candidate
  from a finished place to its town:
    sum1  one number for each candidate
  from a finished town to its state:
    sum2  one number for each candidate
  from a finished state to its country:
    sum2  one number for each candidate

  """

test "a town's value travels on only if something above needs it" {
  votes = "let v per town = sum(votes)"
  expect travel(plan_of("{votes} x per town = v")).ends_with("to its country:\n  nothing\n")
  expect travel(plan_of("{votes} let all = sum(votes) x per town = v / all"))
    .ends_with("to its country:\n  v     one finished value for each town\n  sum2  one number\n")
}

expect travel(plan_of("x = leader(sum(votes) for each town)"))
  .ends_with("  podium1  two scores and a name\n")

expect travel(plan_of("x per state = median(votes)")).starts_with(
  "from a server that has finished nothing:\n  bag1  ALL the different values and their counts for each state\n"
)

// By the depth that the sender has finished.
const hop_headings: List<Text> = [
  "",
  "from a finished state to its country:",
  "from a finished town to its state:",
  "from a finished place to its town:",
  "from a server that has finished nothing:",
]

table true_contents(update: Update) -> Str {
  :assign                               => "one finished value"
  :add or :keep_lesser or :keep_greater => "one number"
  :keep_two                             => "two scores and a name"
  :keep_all                             => "ALL the different values and their counts"
}

// Returns how many groups these rows have, for an extent such as "town and value of votes".
fn group_count(schema: Schema, sender_rows: [Row], extent: Str) -> Int {
  named: List<Size> = extent.split_text(" and ").map(name => {
    schema.columns.find_where(column => column.name == name.trim_prefix("value of "))
      else panic("{name} is a column")
  })

  Set.of(sender_rows.map(row => rows.key_of(row, schema.grain_of(named)))).size
}

fn expect_as_listed(printed: Str, schema: Schema, all_rows: [Row], message: Message) {
  (_, some(below)) =
    printed.cut_text("\n{hop_headings[message.finished_to]}\n") else panic("each hop is listed")
  listed = below.cut_text("\nfrom ").0.lines().filter(line => line != "  nothing")
  expect listed.size == message.tables.size

  sender_rows = message.members.map(at => copy all_rows[at])
  for line in listed {
    (name, some(description)) = line.trim().cut(' ') else panic("a table is described")
    (said, extent) = description.trim().cut_text(" for each ")
    sent = message.tables[name]
    expect said == true_contents(sent.update)
    expect sent.entries == (extent.map(each => group_count(schema, sender_rows, each)) else 1)
  }
}

test "servers that follow the routines send what's listed, and finish each formula where it says" {
  seed = each(0..200)
  program = fixtures.program_of(generated.formulas(seed))
  all_rows = rows.read(program.schema, generated.election(seed + 3000)).rows
  printed = report(compiler.compile(program))
  lines = printed.lines().map(line => line.trim_suffix("FLAGGED").trim())

  var rng = random.new(seed)
  top = divisions.Division.cut(3).arrange(program.schema, all_rows, edit rng)
  outcome = follower.follow(printed, program, all_rows, top)
  for message in outcome.messages { expect_as_listed(printed, program.schema, all_rows, message) }
  for name, level in outcome.finished_at {
    expect lines.first_where(line => line.starts_with("{name} "))?.ends_with("  {level}") == true
  }
}
