const header = "levels state, town labels candidate counts a, b, origin\n"

fn bracketed(expression: Expression) -> Text {
  match expression.node {
    :constant(value) => value.exact_text()
    :column(column) => "c{column}"
    :formula(formula) => "f{formula}"
    :unary(unary, operand) => "({unary.symbol} {bracketed(operand)})"
    :binary(operator, left, right) => "({bracketed(left)} {operator.symbol} {bracketed(right)})"
    :choice(condition, yes, no) => "({bracketed(condition)} ? {bracketed(yes)} : {bracketed(no)})"
    :aggregate(Aggregate { function, value, each, filter }) => {
      "{function.name}({bracketed(value)}; {each else []}; {bracketed(filter)})"
    }
  }
}

// Returns the last formula's tree, or the mistake's message.
fn parsed(formulas: Str) -> Text {
  program = parse(header + formulas) catch e {
    return match e {
      Mistake(mistake) => mistake.message
      TooDeep(_) => "too deep"
    }
  }

  bracketed(program.formulas[program.formulas.size - 1].body)
}

test "operators bind as in arithmetic" {
  expect parsed("x = 1 - 2 - 3 * -a / 0.5") == "((1 - 2) - ((3 * (- c3)) / 1/2))"
  expect parsed("x = not a <= b and a > 1 or b != 2")
    == "(((not (c3 <= c4)) and (c3 > 1)) or (c4 != 2))"
  expect parsed(`x = if a == b then "São # Paulo" else abs(a - (b - 1))`)
    == "((c3 == c4) ? São # Paulo : (abs (c3 - (c4 - 1))))"
}

test "an aggregate may have a `for each` and a `where`" {
  expect parsed("x = count()") == "count(1; []; yes)"
  expect parsed("x = sum(a where b > 0)") == "sum(c3; []; (c4 > 0))"
  expect parsed("x = max(sum(a) for each candidate, town)")
    == "max(sum(c3; []; yes); [0, 1, 2]; yes)"
}

test "a formula ends where the next one starts" {
  expect parsed("let x = a  # a comment\norder = x\n  + origin") == "(f0 + c5)"
  expect parsed("eleição = 1 seção = eleição") == "f0"
}

test "a town is grouped with its state" {
  expect parse(header + "x per town = 1").formulas[0].grain == [0, 1]
  expect parse(header + "x per candidate, state = 1").formulas[0].grain == [0, 2]
}

test "mistakes are explained" {
  expect parsed("") == "expected a formula to show, as in `rows = count()`"
  expect parsed("x = x") == "`x` isn't declared above this"
  expect parsed("a = 1") == "`a` is already declared"
  expect parsed("per = 1") == "expected a name, but `per` is a keyword"
  expect parsed("x = 1 2") == "expected a name"
  expect parsed("x per city = 1") == "expected a declared column"
  expect parsed("x = 1 +") == "expected a value"
  expect parsed("x = 1.2.3") == "expected a number, such as 12 or 0.5"
  expect parsed("x = \"Ana\ny = \"") == "this quote is never closed"
  expect parsed("x = count(a)") == "`count` takes no value, only a `for each` or a `where`"
  expect parsed("x = count(where a = 1)") == "expected `)`. To compare values, write `==`"
  expect parsed("x = total(a)").starts_with("`total` isn't a function. They are sum, count, ")
  expect parsed("levels place") == "all of the levels go in the first declaration"
  expect parsed("x = " + "(".repeat(1000)) == "too deep"
  expect parse("x = 1") fails Mistake { at: 0, .. }
  expect parse("levels country, state") fails Mistake { at: 7, .. }
}

expect Mistake { at: 8, message: "oops" }.describe("a\n\tsão b") == "2:6: oops\n   são b\n       ^"

// Returns the `read` lines as "column: spellings > name", or else where the mistake is and what.
fn read_lines(source: Str) -> Text {
  whole = "{header}{source}\nx = 1"
  program = parse(whole) catch e {
    return match e {
      Mistake(mistake) => mistake.describe(whole).lines()[0]
      TooDeep(_) => "too deep"
    }
  }

  lines = program.schema.aliases.lines.map(line => {
    "{line.column}: {line.spellings.map(spelling => copy spelling.value).join("|")} > {line.name}"
  })

  lines.join("; ")
}

test "a read line has a column, its spellings and their name" {
  expect read_lines(`read candidate "Joao", "JOÃO" as "João"`) == "2: Joao|JOÃO > João"
  expect read_lines("read town \"# 1\" as\n\"a, b\" labels party read party\"p\"as\"P\"")
    == "1: # 1 > a, b; 6: p > P"
}

test "lines may share a name, and each column has its own spellings" {
  expect read_lines(`read town "a" as "b" read town "c" as "b"`) == "1: a > b; 1: c > b"
  expect read_lines(`read town "a" as "b" read state "a" as "c" read candidate "b" as "a"`)
    == "1: a > b; 0: a > c; 2: b > a"
}

test "`read` and `as` are still names" {
  expect parsed("read = 1 as = read") == "f0"
  expect parsed("read # of them\n per town = 1 let as = 2 x = read + as") == "(f0 + f1)"
  expect parsed("let read = 1 reader = read person = 2") == "2"
  expect parsed("counts read, as x = read as2 = as") == "c7"
  expect read_lines(`labels read, as read read "a" as "b" read as "as" as "read"`)
    == "6: a > b; 7: as > read"
}

test "a read line needs a level or a label, and comes before the formulas" {
  column = each("a", "country", "party", "Town")
  expect read_lines("read {column} \"1\" as \"2\" labels party")
    == "2:6: `{column}` isn't a level or a label that's declared above this"
  expect read_lines("{each("", "let ")}y = 1\nread town \"a\" as \"b\"")
    == "3:6: the `read` line for `town` has to come before the first formula"
}

test "a text has only one meaning in its column" {
  twice = "\"a\" is listed twice for `town`"
  expect read_lines(`read town "a", "b", "a" as "c"`) == "2:21: {twice}"
  expect read_lines("read town \"a\" as \"b\"\nread town \"a\" as \"{each("b", "c")}\"")
    == "3:11: {twice}"

  both = "\"a\" is both a spelling and a name after `as` for `town`"
  expect read_lines(`read town "b", "a" as "a"`) == "2:23: {both}"
  expect read_lines("read town \"a\" as \"b\"\nread town \"c\" as \"a\"") == "3:18: {both}"
  expect read_lines("read town \"b\" as \"a\"\nread town \"a\" as \"c\"") == "3:11: {both}"
}

test "a text in a read line isn't empty, and has no space at either end" {
  (line, at) = each(
    (`read town "?" as "b"`, 11),
    (`read town "a", "?" as "b"`, 16),
    (`read town "a" as "?"`, 18),
  )

  expect read_lines(line.replace("?", "")) == "2:{at}: a text for `town` can't be empty"
  text = each(" c", "c ", " ", "c\u{a0}", "\u{3000}c", "c\t")
  expect read_lines(line.replace("?", text))
    == "2:{at}: \"{text}\" has a space at one end, which no `town` can have"
}

test "a read line that's badly formed is explained" {
  expect read_lines(`read "a" as "b"`) == "2:6: expected a level or a label"
  expect read_lines(`read town as "b"`) == "2:11: expected a text in quotes for `town`"
  expect read_lines(`read town "a" "b"`) == "2:15: expected `as`"
  expect read_lines(`read town "a" as b`) == "2:18: expected a text in quotes for `town`"
  expect read_lines(`read town "a" as "b", "c"`) == "2:21: expected a name"
  expect read_lines(`read town "a" as "b`) == "2:18: this quote is never closed"
}
