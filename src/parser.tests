const header = "levels state, town labels candidate counts a, b, origin\n"

fn bracketed(expression: Expression) -> Text {
  match expression.node {
    :constant(value) => value.exact_text()
    :column(column) => "c{column}"
    :formula(formula) => "f{formula}"
    :unary(unary, operand) => "({unary.symbol} {bracketed(operand)})"
    :binary(operator, left, right) => "({bracketed(left)} {operator.symbol} {bracketed(right)})"
    :choice(condition, yes, no) => "({bracketed(condition)} ? {bracketed(yes)} : {bracketed(no)})"
    :aggregate(Aggregate { function, value, each, filter }) => {
      "{function.name}({bracketed(value)}; {each else []}; {bracketed(filter)})"
    }
  }
}

// Returns the last formula's tree, or the mistake's message.
fn parsed(formulas: Str) -> Text {
  program = parse(header + formulas) catch e {
    return match e {
      Mistake(mistake) => mistake.message
      TooDeep(_) => "too deep"
    }
  }

  bracketed(program.formulas[program.formulas.size - 1].body)
}

test "operators bind as in arithmetic" {
  expect parsed("x = 1 - 2 - 3 * -a / 0.5") == "((1 - 2) - ((3 * (- c3)) / 1/2))"
  expect parsed("x = not a <= b and a > 1 or b != 2")
    == "(((not (c3 <= c4)) and (c3 > 1)) or (c4 != 2))"
  expect parsed(`x = if a == b then "São # Paulo" else abs(a - (b - 1))`)
    == "((c3 == c4) ? São # Paulo : (abs (c3 - (c4 - 1))))"
}

test "an aggregate may have a `for each` and a `where`" {
  expect parsed("x = count()") == "count(1; []; yes)"
  expect parsed("x = sum(a where b > 0)") == "sum(c3; []; (c4 > 0))"
  expect parsed("x = max(sum(a) for each candidate, town)")
    == "max(sum(c3; []; yes); [0, 1, 2]; yes)"
}

test "a formula ends where the next one starts" {
  expect parsed("let x = a  # a comment\norder = x\n  + origin") == "(f0 + c5)"
  expect parsed("eleição = 1 seção = eleição") == "f0"
}

test "a town is grouped with its state" {
  expect parse(header + "x per town = 1").formulas[0].grain == [0, 1]
  expect parse(header + "x per candidate, state = 1").formulas[0].grain == [0, 2]
}

test "mistakes are explained" {
  expect parsed("") == "expected a formula to show, as in `rows = count()`"
  expect parsed("x = x") == "`x` isn't declared above this"
  expect parsed("a = 1") == "`a` is already declared"
  expect parsed("per = 1") == "expected a name, but `per` is a keyword"
  expect parsed("x = 1 2") == "expected a name"
  expect parsed("x per city = 1") == "expected a declared column"
  expect parsed("x = 1 +") == "expected a value"
  expect parsed("x = 1.2.3") == "expected a number, such as 12 or 0.5"
  expect parsed("x = \"Ana\ny = \"") == "this quote is never closed"
  expect parsed("x = count(a)") == "`count` takes no value, only a `for each` or a `where`"
  expect parsed("x = count(where a = 1)") == "expected `)`. To compare values, write `==`"
  expect parsed("x = total(a)").starts_with("`total` isn't a function. They are sum, count, ")
  expect parsed("levels place") == "all of the levels go in the first declaration"
  expect parsed("x = " + "(".repeat(1000)) == "too deep"
  expect parse("x = 1") fails Mistake { at: 0, .. }
  expect parse("levels country, state") fails Mistake { at: 7, .. }
}

expect Mistake { at: 8, message: "oops" }.describe("a\n\tsão b") == "2:6: oops\n   são b\n       ^"
