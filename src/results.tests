import ./checker
import ./one_list
import ./rows

fn printed(formulas: Str, csv: Str) -> Text {
  program = checker.read("levels state numbers swing {formulas}")
  report(program, one_list.evaluate(program, rows.read(program.schema, csv).rows), :rounded(1))
}

test "groups are sorted by their names' bytes" {
  expect printed("x per state = 1 / sum(swing)", "state,swing\nrj,0\nba,4\nSP,1\n SP ,1\n") == """
    state          x
    SP           0.5
    ba           0.3
    rj     undefined

    """
}

test "groups of a number column are sorted by value, however the number is written" {
  expect printed("x per swing = count()", "state,swing\nSP,10\nSP,9\nSP,-1\nSP,9.0\nSP,-2\n") == """
    swing  x
    -2     1
    -1     1
    9      2
    10     1

    """
}

type Digit = Int where 0 <= it <= 9
type FewPlaces = Places where it <= 6

fn printed_group(written: Str, places: Places) -> Text {
  program = checker.read("levels state numbers swing x per swing = count()")
  found = one_list.evaluate(program, rows.read(program.schema, "state,swing\nSP,{written}\n").rows)
  report(program, found, :rounded(places)).lines()[1].cut(' ').0
}

// Every digit is kept, so different numbers can't be printed alike.
test "a group's number is printed as it's written, but for zeros at its end" (
  is_negative: Bool,
  whole: u64,
  digits: List<Digit>,
  places: FewPlaces,
) {
  decimals = digits.map(digit => "{digit}").join("")
  needed = decimals.trim_end_chars("0")
  sign = if is_negative and (whole > 0 or needed != "") { "-" } else { "" }
  expected = if needed == "" { "" } else { ".{needed.pad_end(places, '0')}" }
  expect printed_group("{sign}{whole}.{decimals}0", places) == "{sign}{whole}{expected}"
}

test "a group's number is printed exactly, even with more places than can be asked for" {
  written = each("0.0009765625", "0.0000001024", "0.{"0".repeat(66_000)}1")
  expect printed_group(written, 2) == written
}

test "a formula's value is rounded, even if it's the group's own number" {
  expect printed("x per swing = swing", "state,swing\nSP,0.25\n") == "swing    x\n0.25   0.3\n"
}

test "a value that isn't among the results has a blank cell" {
  program = checker.read("levels state x per state = 1 y per state = 2 z per state = 3")
  var found = one_list.evaluate(program, rows.read(program.schema, "state\nRJ\nSP\n").rows)
  for formula in [0, 2] { _ = found[formula].swap_remove([values.text("RJ")]) }
  expect report(program, found, :exact) == """
    state  x  y  z
    RJ        2
    SP     1  2  3

    """
}
