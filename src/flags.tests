import ./compiler
import ./fixtures
import ./generated
import ./results { Results }
import ./rows
import ./summary

const helpers = """
  let all = sum(votes)
  let town_votes per town = sum(votes)
  let winner = leader(sum(votes) for each candidate)

  """

fn findings(formulas: Str) -> List<Finding> {
  find(compiler.compile(fixtures.program_of(helpers + formulas)))
}

test "formulas that need every value are flagged" {
  formula = each(
    "x = median(votes)",
    "x per town = median(votes)",
    "x = median(town_votes for each town)",
    "x = count(where votes > mean(votes))",
    "x = count(for each registered)",
    "x = count(for each town where town_votes > all / 10)",
    "x = sum(votes where town_votes > all / 10)",
    "let middle = median(votes) x = middle + 1",
  )

  expect findings(formula).map(finding => finding.severity) == [:flag]
}

test "formulas with small summaries aren't" {
  formula = each(
    "x = 100 * sum(votes) / sum(max(registered) for each place)",
    "x = variance(votes) + mean(votes / 2) + lead(votes)",
    "x = count(for each town where town_votes > 10)",
    "x = sum(votes where candidate == winner)",
    "x per candidate = sum(100 * votes / all)",
    "let limit = 5 x = count(where votes > limit)",
  )

  expect findings(formula).is_empty()
}

test "only the formula that needs the values is flagged" {
  expect findings("x = median(town_votes for each town) y = max(town_votes for each town)")
      .map(each => each.text())
    == [
      "FLAG: `x` needs every individual value: a median has no small summary, so bag1 keeps the value of every town.\n",
    ]
}

test "lesser costs get a note" {
  expect findings("x per town = town_votes / all").map(each => each.text())
    == ["note: `x`: each town's values travel to the country, to meet its totals.\n"]

  [note] =
    findings("x = mean(sum(votes) / max(registered) for each place)") else panic("one finding")
  expect note.severity == :note and note.reason.starts_with("sum2 adds up ratios")
}

// Returns the size of what a finished state sends, when it has this many towns, all with different
// numbers.
fn state_message_size(formulas: Str, towns: Int) -> Int {
  program = fixtures.program_of(formulas)
  plan = compiler.compile(program)
  var text = "state,town,place,candidate,votes,registered\n", published = Results()
  for town in 0..towns {
    for candidate in 0..2 {
      text.add("n0,t{town},p,n{candidate},{7 * town + candidate},{town}\n")
    }
  }

  var state = summary.summarize(plan, rows.read(program.schema, text))
  state.finish(plan, 1, edit published)
  state.size()
}

test "if a state's message grows with its rows, the analyst is told" {
  formulas = generated.formulas(each(0..1000))
  if state_message_size(formulas, 12) == state_message_size(formulas, 3) { return }

  found = find(compiler.compile(fixtures.program_of(formulas)))
  expect found.any(finding => finding.severity is :flag or finding.reason.contains("values travel"))
}
