import ./compiler
import ./explain
import ./fixtures
import ./follower
import ./generated

test "every division agrees on the worked examples, and on no rows at all" {
  (formulas, _) = each(fixtures.worked_examples)
  program = fixtures.program_of(formulas)
  plan = compiler.compile(program)
  expect try_divisions(program, plan, fixtures.rows_of(program), 1, 3).all_agree
  expect try_divisions(program, plan, [], 1, 3).all_agree
}

test "a wrong plan is caught" {
  program = fixtures.program_of("x per state = sum(votes)")
  wrong = fixtures.plan_of("x per state = sum(votes where votes != 25)")
  report = try_divisions(program, wrong, fixtures.rows_of(program), 1, 0)
  expect not report.all_agree
  expect report.text.contains("all rows on one server: `x` for RS is 15, but should be 40\n")
  expect not report.text.contains("same")
}

test "a group that's missing or made up counts as a difference" {
  program = fixtures.program_of("x per state = count()")
  all_rows = fixtures.rows_of(program)
  (both, one) = (one_list.evaluate(program, all_rows), one_list.evaluate(program, all_rows[..6]))
  expect first_difference(program, both, one) == "`x` for RS is missing, but should be 4"
  expect first_difference(program, one, both) == "there are results for groups that have no rows"
}

fn all_agree(formula_seed: Int, row_seed: Int) -> Bool {
  program = fixtures.program_of(generated.formulas(formula_seed))
  all_rows = rows.read(program.schema, generated.election(row_seed)).rows
  try_divisions(program, compiler.compile(program), all_rows, row_seed, 1).all_agree
}

test "every division agrees with one list, for made-up formulas and rows" (
  formula_seed: u32,
  row_seed: u32,
) {
  expect all_agree(formula_seed, row_seed)
}

test "every division agrees with one list, for a thousand fixed seeds" {
  seed = each(0..1000)
  expect all_agree(seed, seed + 1000)
}

// Each message has a sum and a name for each candidate. The places have 1, 3, 2 and 1 candidates.
const uneven_places = """
  state,town,place,candidate,votes,registered
  PI,Picos,1,Ana,1,9
  PI,Picos,2,Ana,1,9
  PI,Picos,2,Caio,1,9
  PI,Picos,2,Rui,1,9
  PI,Piripiri,1,Ana,1,9
  PI,Piripiri,1,Rui,1,9
  RS,Canela,1,Ana,1,9

  """

test "the traffic table is as worked out by hand, whichever message comes last" {
  program = fixtures.program_of("x per candidate = sum(votes)")
  all_rows = rows.read(program.schema, uneven_places).rows
  text = try_divisions(program, compiler.compile(program), all_rows, each(0..8), 0).text
  expect text.contains("""
    hop               messages  largest  in all
    place to town            4        6      14
    town to state            3        6      12
    state to country         2        6       8

    """)

  lines = text.lines().map(line => line.words().list().join(" "))
  expect lines.has("all rows on one server 1 0 same")
  expect lines.has("a server for each place 10 34 same")
  expect lines.has("a server for each candidate 4 6 same")
}

test "the traffic is that of servers that follow the printed routines" {
  seed = each(0..100)
  program = fixtures.program_of(generated.formulas(seed))
  (plan, all_rows) =
    (compiler.compile(program), rows.read(program.schema, generated.election(seed)).rows)
  var rng = random.new(seed)
  top = Division.cut(3).arrange(program.schema, all_rows, edit rng)

  var expected = Map<Depth, Traffic>()
  messages = follower.follow(explain.report(plan), program, all_rows, top).messages
  for depth, hop in messages.group_by(message => message.finished_to) {
    sizes = hop.map(message => message.tables.values().sum(table => table.size))
    expected[depth] = Traffic {
      messages: hop.size,
      total: sizes.sum(),
      largest: sizes.max() else 0,
    }
  }

  expect run(plan, all_rows, top).traffic == expected
}
