import ./fixtures

// Lists each piece's name, its columns and the level where it's finished.
fn outline(formulas: Str) -> Text {
  compiled = compile(fixtures.program_of(formulas))
  var lines = List<Text>()
  for at, piece in compiled.pieces {
    level = compiled.schema.level_name(compiled.schedule.steps[at].finished_at)
    lines.push("{piece.name}({compiled.schema.names(piece.grain).join(" ")}) {level}")
  }

  lines.join(", ")
}

test "a percentage is divided only at the top, and a mean is a sum and a count" {
  expect outline("x = 100 * sum(votes) / sum(registered)")
    == "sum1() country, sum2() country, x() country"
  expect outline("x = mean(votes) y = sum(votes) / count()")
    == "sum1() country, sum2() country, x() country, y() country"
}

test "a town's winner is finished at the town" {
  expect outline("x per town = leader(sum(votes) for each candidate)")
    == "sum1(state town candidate) town, podium1(state town) town, x(state town) town"
}

test "a town's formula waits for the state if it reads the state's total" {
  expect outline("let all per state = sum(votes) x per town = sum(votes) / all")
    == "sum1(state town) town, sum2(state) state, all(state) state, x(state town) state"
}

test "a constant or an unused helper costs nothing" {
  expect outline("let limit = 2 * 150 let unused = median(votes) x = count(where votes > limit)")
    == "sum1() country, x() country"
}

test "rows that are compared with a total are counted by value" {
  expect outline("x = count(where votes > max(votes) / 2)")
    == "greatest1() country, value1() country, sum1(votes) country, sum2() country, x() country"
}

test "the winner's votes come from a sum for each candidate, and not from the rows" {
  winner = "let w = leader(sum(votes) for each candidate)"
  expect outline("{winner} x = sum(votes where candidate == w and votes >= 0)")
    == "sum1(candidate) country, podium1() country, w() country, "
      + "sum2(candidate) country, sum3() country, x() country"
}

test "a total is factored out of a sum" {
  expect outline("let all = sum(votes) x per state = sum(votes / all * 100)")
    == "sum1() country, all() country, sum2(state) state, sum3(state) country, x(state) country"
}

test "a sum over towns doesn't make them wait for the country's total" {
  expect outline("let all = sum(votes) x = sum(sum(votes) / all for each town)")
    == "sum1(state town) town, sum2() country, all() country, "
      + "sum3() country, sum4() country, x() country"
}

expect outline("sum1 = sum(votes)") == "sum2() country, sum1() country"
