import ./compiler
import ./fixtures

pub fn summary_of(plan: Plan, local_rows: [Row]) -> Summary {
  var memo = Memo(plan)
  summarize(edit memo, local_rows)
}

const towns_won = """
  let winner per town = leader(sum(votes) for each candidate)
  won per candidate = count(for each town where winner == candidate)
  """

test "the worked examples come out the same wherever the rows are cut" {
  (formulas, expected) = each(fixtures.worked_examples)
  program = fixtures.program_of(formulas)
  (plan, all_rows) = (compiler.compile(program), fixtures.rows_of(program))
  for cut in 0..=all_rows.size {
    var country = summary_of(plan, all_rows[cut..]), found = Results()
    country.merge(summary_of(plan, all_rows[..cut]))
    country.finish(plan, 0, edit found)
    expect fixtures.one_line(program, found) == expected
  }
}

// Two servers finish their towns before they merge.
fn towns_won_if_cut_at(cut: Size) -> Text {
  program = fixtures.program_of(towns_won)
  (plan, all_rows) = (compiler.compile(program), fixtures.rows_of(program))
  var first = summary_of(plan, all_rows[..cut]), second = summary_of(plan, all_rows[cut..])
  var found = Results()
  first.finish(plan, 2, edit found)
  second.finish(plan, 2, edit found)
  first.merge(second)
  first.finish(plan, 0, edit found)
  fixtures.one_line(program, found)
}

test "a whole town can be finished early, and half of one can't" {
  expect towns_won_if_cut_at(6) == "candidate won; Ana 1; Rui 1"
  expect towns_won_if_cut_at(4) == "candidate won; Ana 2; Rui 1"
}

test "once its towns are finished, a server sends only a count for each candidate" {
  program = fixtures.program_of(towns_won)
  plan = compiler.compile(program)
  var summary = summary_of(plan, fixtures.rows_of(program)), found = Results()
  expect summary.size() == 6 * 4
  summary.finish(plan, 2, edit found)
  expect summary.size() == 2 * 2
  expect found.is_empty()
}
