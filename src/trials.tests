import ./compiler
import ./fixtures
import ./generated

test "every division agrees on the worked examples, and on no rows at all" {
  (formulas, _) = each(fixtures.worked_examples)
  program = fixtures.program_of(formulas)
  plan = compiler.compile(program)
  expect try_divisions(program, plan, fixtures.rows_of(program), 1, 3).all_agree
  expect try_divisions(program, plan, [], 1, 3).all_agree
}

test "a wrong plan is caught" {
  program = fixtures.program_of("x per state = sum(votes)")
  wrong = compiler.compile(fixtures.program_of("x per state = sum(votes where votes != 25)"))
  report = try_divisions(program, wrong, fixtures.rows_of(program), 1, 0)
  expect not report.all_agree
  expect report.text.contains("all rows on one server: `x` for RS is 15, but should be 40\n")
  expect not report.text.contains("same")
}

fn all_agree(formula_seed: Int, row_seed: Int) -> Bool {
  program = fixtures.program_of(generated.formulas(formula_seed))
  all_rows = rows.read(program.schema, generated.election(row_seed))
  try_divisions(program, compiler.compile(program), all_rows, row_seed, 1).all_agree
}

test "every division agrees with one list, for made-up formulas and rows" (
  formula_seed: u32,
  row_seed: u32,
) {
  expect all_agree(formula_seed, row_seed)
}

test "the same, for a thousand fixed seeds" {
  seed = each(0..1000)
  expect all_agree(seed, seed + 1000)
}
