import ./checker
import ./one_list
import ./rows

fn printed(formulas: Str, csv: Str) -> Text {
  program = checker.read("levels state numbers swing {formulas}")
  report(program, one_list.evaluate(program, rows.read(program.schema, csv).rows), :rounded(1))
}

test "groups are sorted by their names' bytes" {
  expect printed("x per state = 1 / sum(swing)", "state,swing\nrj,0\nba,4\nSP,1\n SP ,1\n") == """
    state          x
    SP           0.5
    ba           0.3
    rj     undefined

    """
}

test "groups of a number column are sorted by value, however the number is written" {
  expect printed("x per swing = count()", "state,swing\nSP,10\nSP,9\nSP,-1\nSP,9.0\nSP,-2\n") == """
    swing  x
    -2     1
    -1     1
    9      2
    10     1

    """
}
