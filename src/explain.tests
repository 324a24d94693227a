import ./compiler
import ./fixtures

fn plan_of(formulas: Str) -> Plan { compiler.compile(fixtures.program_of(formulas)) }

const towns_won = """
  winner per town = leader(sum(votes) for each candidate)
  won per candidate = count(for each town where winner == candidate)
  """

expect formulas(plan_of(towns_won), []) == """
  formula  per        finished at
  winner   town       town
  won      candidate  country

  """

expect travel(plan_of(towns_won)) == """
  from a server that has finished nothing:
    sum1  one number for each town and candidate
  from a finished place to its town:
    sum1  one number for each candidate
  from a finished town to its state:
    sum2  one number for each candidate
  from a finished state to its country:
    sum2  one number for each candidate

  """

test "a town's value travels on only if something above needs it" {
  votes = "let v per town = sum(votes)"
  expect travel(plan_of("{votes} x per town = v")).ends_with("to its country:\n  nothing\n")
  expect travel(plan_of("{votes} let all = sum(votes) x per town = v / all"))
    .ends_with("to its country:\n  v     one finished value for each town\n  sum2  one number\n")
}

expect travel(plan_of("x = leader(sum(votes) for each town)"))
  .ends_with("  podium1  two scores and a name\n")
