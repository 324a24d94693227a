const header = """
  levels state, town
  labels candidate
  counts votes
  read candidate "branco", "em branco" as "blank"
  winner per town = leader(sum(votes) for each candidate)

  """

fn verdict(formulas: Str) -> Text {
  _ = read(header + formulas) catch e {
    return match e {
      Mistake(mistake) => mistake.message
      TooDeep(_) => "too deep"
    }
  }

  "accepted"
}

test "a name can be used wherever it has one value" {
  expect verdict(`x per town = state == "SP"`) == "accepted"
  expect verdict("x per candidate = count(for each town where winner == candidate)") == "accepted"
  expect verdict("x = sum(votes where candidate == winner)") == "accepted"
  expect verdict("x = count(where votes > mean(votes))") == "accepted"
}

test "a name with many values is refused" {
  expect verdict("x = votes") == "`votes` has many values here. Combine them, as in `sum(votes)`"
  expect verdict("x = defined(votes)").starts_with("`votes` has many values")
  expect verdict("x = sum(votes for each town)").starts_with("`votes` has many values")
  expect verdict("x per state = winner")
    == "`winner` has many values here. Add `per town` to the formula, or use it inside a `for each town`"
  expect verdict("x = sum(max(votes for each town))").starts_with("`votes` has many values")
}

test "types can't be mixed" {
  expect verdict("x = sum(candidate)") == "expected a number, but this is text"
  expect verdict("x = count(where votes)") == "expected a condition, but this is a number"
  expect verdict("x = count(where candidate == 13)") == "expected text, but this is a number"
  expect verdict("x = 1 < 2 < 3") == "expected a number, but this is a condition"
  expect verdict(each(`x = 1 + "a"`, `x = -"a"`, `x = abs("a")`))
    == "expected a number, but this is text"
  expect verdict("x = if 1 then 2 else 3") == "expected a condition, but this is a number"
  expect verdict("x = not 1") == "expected a condition, but this is a number"
  expect verdict(`x = if 1 < 2 then 1 else "a"`) == "expected a number, but this is text"
}

test "a leading town can't be mistaken for its namesake" {
  expect verdict("x = count(where town == leader(sum(votes) for each town))")
    == "expected text, but this is a name with several parts"
  expect verdict("x = count(where state == leader(sum(votes) for each state))") == "accepted"
}

test "a leader needs rivals" {
  expect verdict("x = leader(votes)") == "`leader` needs a `for each`, to say who is competing"
  expect verdict("x per candidate = leader(sum(votes) for each candidate)")
    == "this `for each` has only one group, since its columns are fixed here"
}

test "a column can't be compared with a spelling that's read as another name" {
  comparison = each(`candidate != "branco"`, `"branco" == candidate`, `(candidate) == ("branco")`)

  formula = each(
    "x = count(where ?)",
    "x = sum(if votes > 0 and not ? then 1 else 0)",
    "x = max(count() for each candidate where ?)",
    "let unused per candidate = ?",
  )

  expect verdict(formula.replace("?", comparison))
    == "`candidate` is never \"branco\", since that's read as \"blank\""
}

test "a column can be compared with a spelling's name, and anything else with the spelling" {
  comparison = each(`candidate != "blank"`, `town == "branco"`, `winner == "branco"`)
  expect verdict("x = count(where {comparison})") == "accepted"
}

expect verdict("x = 1" + " + 1".repeat(3000)) == "too deep"
