import ./fixtures
import ./generated
import ./parser

const source = """
  levels state, town
  labels candidate
  counts votes, registered
  read candidate "Joao", "JOÃO" as "João"
  read town "Poa" as "Poá"
  let all = sum(votes where candidate != "No # one")
  let unused = 1
  share per candidate = if all > 0 then 100 * sum(votes) / all else -1
  most = max(sum(votes) for each town)
  """

fn is_same_after(before: Str, after: Str) -> Bool {
  expect source.contains(before)
  of(parser.parse(source.replace(before, after))) == of(parser.parse(source))
}

test "comments, spacing and line endings don't change a fingerprint" {
  (before, after) = each(
    ("\n", "\r\n"),
    ("\n", " "),
    ("\n", "  # A \"comment\"\n\n\t"),
    (" * sum(votes) / ", "*sum ( votes )/"),
    (`, "JOÃO" as `, `,"JOÃO"as`),
  )

  expect is_same_after(before, after)
}

test "formulas that parse alike have the same fingerprint" {
  (before, after) = each(("100", "(100.0)"), ("each town", "each state, town"))
  expect is_same_after(before, after)
}

test "a change to what's parsed changes the fingerprint" {
  (before, after) = each(
    ("state", "region"),
    ("town\nlabels", "town,"),
    ("counts", "numbers"),
    ("votes, registered", "registered, votes"),
    ("registered", "registered, spoiled"),
    ("let all", "all"),
    ("most", "best"),
    ("No # one", "No #  one"),
    ("No # one", "No # two"),
    ("unused = 1", "unused = 2"),
    ("unused = 1", "unused = \"1\""),
    ("per candidate", "per state"),
    ("all > 0", "all >= 0"),
    ("all > 0", "unused > 0"),
    ("100 * sum(votes) / all", "100 * (sum(votes) / all)"),
    ("-1", "abs(1)"),
    ("-1", "-2"),
    ("max", "min"),
    ("each town", "each state"),
    (" for each town", ""),
    ("max(sum(votes)", "max(sum(registered)"),
  )

  expect not is_same_after(before, after)
}

test "any change to the read lines changes the fingerprint" {
  (before, after) = each(
    (`read town "Poa" as "Poá"`, ""),
    ("read town", "read state"),
    (`"Poa"`, `"POA"`),
    (`"Poá"`, `"Itu"`),
    (`"Poa" as "Poá"`, `"Poá" as "Poa"`),
    (`"Joao", "JOÃO"`, `"Joao"`),
    (`"Joao", "JOÃO"`, `"Joao JOÃO"`),
    (`"Joao", "JOÃO"`, `"JOÃO", "Joao"`),
  )

  expect not is_same_after(before, after)
}

test "a thousand made-up programs have a thousand fingerprints" {
  sources = Set.of(List.filled_by(1000, seed => generated.formulas(seed)))
  expect Set.of(sources.map(formulas => of(fixtures.program_of(formulas)))).size == sources.size
}
