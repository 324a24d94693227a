import ./fixtures

test "formulas come to what was worked out by hand" {
  (formulas, expected) = each(fixtures.worked_examples)
  program = fixtures.program_of(formulas)
  expect fixtures.one_line(program, evaluate(program, fixtures.rows_of(program))) == expected
}

test "with no rows, the country still has results" {
  program = fixtures.program_of("x = sum(votes) y = sum(votes) / count() z per town = 1")
  expect fixtures.one_line(program, evaluate(program, [])) == "x 0; y undefined; state town z"
}
