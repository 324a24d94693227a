import ./compiler
import ./explain
import ./fixtures
import ./generated
import ./one_list
import ./results { Results }
import ./rows
import ./summary { Memo }

fn towns(count: Int) -> Text {
  List.filled_by(count, at => "state == \"s{at}\" and town == \"t{at}\"").join(" or ")
}

// Names the columns of each lookup.
fn looked_up(formulas: Str) -> List<Text> {
  quick = added_to(fixtures.plan_of(formulas))
  quick.lookups.map(lookup => quick.schema.names(lookup.columns).join(" "))
}

test "a list of towns is looked up by town, whatever it's used with" {
  formulas = each(
    "x = sum(votes where listed) y per candidate = sum(votes where listed)",
    `x = sum(votes where votes > 0 and listed and candidate != "Ana" and place != "1")`,
    "x = variance(if listed then votes else 0)",
    "x = sum({"if listed then votes else ".repeat(9)}0)",
    "x per place = if listed then count() else 0",
  )

  expect looked_up("let listed per town = {towns(9)} {formulas}") == ["state town"]
}

expect looked_up("x = sum(votes where {towns(4)})").is_empty()
expect looked_up("x = count(where {towns(99).replace("state", "candidate")})") == ["candidate town"]

// With so low a limit, even the made-up formulas have many lookups.
test "lookups change no summary and no result, whichever rows the memo has seen" {
  (seed, most_steps) = (each(0..400), each(0, 1, 4))
  program = fixtures.program_of(generated.formulas(seed))
  compiled = compiler.compile(program)
  quick = added_to(compiled, most_steps)
  expect quick.schedule == compiled.schedule

  var memo = Memo(quick)
  for election in [seed, seed + 1] {
    all_rows = rows.read(program.schema, generated.election(election)).rows
    var held = summary.summarize(edit memo, all_rows), found = Results()
    expect held == summary.summary_of(compiled, all_rows)
    held.finish(quick, 0, edit found)
    expect found == one_list.evaluate(program, all_rows)
  }
}

test "a plan is printed the same with its lookups" {
  compiled = fixtures.plan_of(generated.formulas(each(0..400)))
  expect explain.report(added_to(compiled, each(1, 4))) == explain.report(compiled)
}

test "many of the made-up formulas have a lookup at so low a limit" {
  var with_lookups = 0
  for seed in 0..100 {
    compiled = fixtures.plan_of(generated.formulas(seed))
    if not added_to(compiled, 1).lookups.is_empty() { with_lookups += 1 }
  }

  expect with_lookups >= 50
}
