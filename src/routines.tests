import random
import ./checker
import ./compiler
import ./divisions
import ./explain
import ./fixtures { plan_of }
import ./follower
import ./generated
import ./one_list
import ./rows
import ./syntax { Program }

test "the routines for towns won" {
  plan = plan_of("""
    winner per town = leader(sum(votes) for each candidate where candidate != "blank")
    won per candidate = count(for each town where winner == candidate)
    """)

  expect summarize(plan) == """
    summarize(rows):
      for each row:
        sum1[state, town, candidate] += votes

    """
  expect merge(plan) == """
    merge(a, b):
      for each entry of b:
        a.sum1[state, town, candidate] += b.sum1[state, town, candidate]
        a.sum2[candidate] += b.sum2[candidate]

      +=        adds exactly, starting from 0
      top_two=  keeps the two highest scores, and the leader's name unless they tie

    """
  expect finish(plan) == """
    finish(summary):
      once all of one town's rows are merged:
        for each [state, town, candidate] in sum1:
          if candidate != "blank": podium1[state, town] top_two= sum1[state, town, candidate], named by [candidate]
        for each [state, town] in podium1:
          winner[state, town] = leader(podium1[state, town])
        for each [state, town, candidate] in sum1:
          if winner[state, town] == candidate: sum2[candidate] += 1
        publish winner
        drop sum1, podium1, winner
      once all rows are merged:
        for each [candidate] in sum2:
          won[candidate] = sum2[candidate]
        publish won

    """
}

test "rows that had to wait are gone through later" {
  expect finish(plan_of("x = max(votes where votes < max(votes))"))
    .contains("if votes < value1: greatest3 max= greatest2[votes]\n")
  expect finish(plan_of("x = median(votes - min(votes))"))
    .contains("bag1 pool= votes - value1, repeated sum1[votes] times\n")
}

test "a term is printed with just the parentheses that it needs" {
  written = each(
    "votes - (votes - 1) - 2",
    "(votes + 1) * -(votes / 2) / (1/2)",
    "(if not (votes < 1 or votes > 2) and defined(votes) then abs(votes) else 0) + 1",
    "(if (not votes < 1) == (votes < 2) then 1 else 0)",
  )

  expect summarize(plan_of("x = sum({written})")).ends_with("sum1 += {written}\n")
}

expect summarize(plan_of("x = 1")) == "summarize(rows):\n  nothing to do\n"
expect not summarize(plan_of("x = count(where town == \"\u{1b}[2J\")")).contains("\u{1b}")

test "the read lines come first in the local summary" {
  plan = plan_of("""
    read candidate "Joao","JOÃO"  as "João"
    read town "Sao\u{1b}Paulo" as "São Paulo"
    read candidate "Jota" as "João"
    total per candidate = sum(votes)
    """)

  expect summarize(plan) == """
    summarize(rows):
      for each row:
        read candidate "Joao", "JOÃO" as "João"
        read town "Sao\u{fffd}Paulo" as "São Paulo"
        read candidate "Jota" as "João"
        sum1[candidate] += votes

    """
}

test "a finished value is passed on as it is" {
  text = merge(plan_of("let all = min(votes) let v per town = sum(votes) x per town = v - all"))
  expect text.contains("a.v[state, town] = b.v[state, town]  # finished")
  expect text.contains("a.least1 min= b.least1\n")
}

// Has servers follow what `plan` prints, on each of the usual divisions.
fn expect_results_of_one_list(program: Program, csv: Str, seed: Int) {
  all_rows = rows.read(program.schema, csv).rows
  printed = explain.report(compiler.compile(program))
  expected = one_list.evaluate(program, all_rows)
  var rng = random.new(seed)
  for division in divisions.standard(program.schema, 1) {
    top = division.arrange(program.schema, all_rows, edit rng)
    expect follower.follow(printed, program, all_rows, top).published == expected
  }
}

test "following the printed routines gives the worked examples' results, even with no rows" {
  (formulas, _) = each(fixtures.worked_examples)
  csv = each(fixtures.election, fixtures.election.lines()[0])
  expect_results_of_one_list(fixtures.program_of(formulas), csv, 1)
}

test "following the printed routines gives one list's results, for made-up formulas and rows" {
  seed = each(0..300)
  program = fixtures.program_of(generated.formulas(seed))
  expect_results_of_one_list(program, generated.election(seed + 2000), seed)
}

test "following the printed read lines gives the results of rows that were edited by hand" {
  seed = each(0..100)
  program = fixtures.program_of(generated.read_lines + generated.formulas(seed))
  csv = generated.election(seed + 5000)
  edited = rows.read(program.schema, csv).rows
  written = rows.read(program.schema, generated.with_listed_spellings(csv, seed)).rows

  // A server can only be said to have a whole place by that place's name.
  var rng = random.new(seed)
  top = divisions.Division.cut(3).arrange(program.schema, edited, edit rng)
  printed = explain.report(compiler.compile(program))
  expect follower.follow(printed, program, written, top).published
    == one_list.evaluate(program, edited)
}

test "a referendum's columns aren't mistaken for constants" {
  formulas = each(
    "x = sum(yes where 1 > 2)",
    "x = sum(no) y = 1 < 2",
    "let undefined = sum(yes) x = undefined + 1 / 0",
  )

  program = checker.read("levels town counts yes, no {formulas}")
  expect_results_of_one_list(program, "town,yes,no\nItu,3,4\nPoá,5,0\n", 1)
}
