import ./compiler
import ./fixtures
import ./generated
import ./results { Results }
import ./rows { Row }
import ./summary
import ./syntax { Depth, Program }

const helpers = """
  let all = sum(votes)
  let town_votes per town = sum(votes)
  let winner = leader(sum(votes) for each candidate)

  """

fn findings(formulas: Str) -> List<Finding> { find(fixtures.plan_of(helpers + formulas)) }

test "formulas that need every value are flagged" {
  formula = each(
    "x = median(votes)",
    "x per town = median(votes)",
    "x per place = median(votes)",
    "x per town = count(for each place where sum(votes) > town_votes / 2)",
    "x = median(town_votes for each town)",
    "x = count(where votes > mean(votes))",
    "x = count(for each registered)",
    "x = count(for each town where town_votes > all / 10)",
    "x = sum(votes where town_votes > all / 10)",
    "let middle = median(votes) x = middle + 1",
    "x = median(votes where candidate == winner)",
  )

  expect findings(formula).map(finding => finding.severity) == [:flag]
}

test "formulas with small summaries aren't flagged" {
  formula = each(
    "x = 100 * sum(votes) / sum(max(registered) for each place)",
    "x = variance(votes) + mean(votes / 2) + lead(votes)",
    "x = count(for each town where town_votes > 10)",
    "x = sum(votes where candidate == winner)",
    "x per candidate = sum(100 * votes / all)",
    "let limit = 5 x = count(where votes > limit)",
  )

  expect findings(formula).is_empty()
}

test "a `where` or a factor that waits is split off, for rows and for groups alike" {
  formula = each(
    "x = sum(votes / all)",
    "x = sum(sum(votes) / all for each town)",
    "x = sum(votes * town_votes / all)",
    "x = mean(votes / all)",
    "x = variance(100 * town_votes / all for each town)",
    "x = count(for each town where town_votes > 10 and all > 100)",
    "x = leader(sum(votes) for each town, candidate where candidate != winner)",
  )

  expect findings(formula).is_empty()
}

test "a formula is flagged if only more algebra would keep its summary small" {
  formula = each(
    "x = sum(votes - all)",
    "x = sum(town_votes - all for each town)",
    "x = max(votes / all)",
    "x = max(town_votes / all for each town)",
    "let share per town = town_votes / all x = sum(share for each town)",
  )

  expect findings(formula).any(finding => finding.severity is :flag)
}

test "a label is taken to have few values, except by a median" {
  expect findings("labels voter x = count(for each voter)").is_empty()
  expect findings("x = median(sum(votes) for each candidate)").map(each => each.severity) == [:flag]
}

test "a share for each place and candidate gets only a note" {
  expect findings("x per place, candidate = sum(votes) / all").map(each => each.severity) == [:note]
}

test "only the formula that needs the values is flagged" {
  expect findings("x = median(town_votes for each town) y = max(town_votes for each town)")
      .map(each => each.text())
    == [
      "FLAG: `x` needs every individual value: a median has no small summary, so bag1 keeps the value of every town.\n",
    ]
}

test "lesser costs get a note" {
  expect findings("x per town = town_votes / all").map(each => each.text())
    == ["note: `x`: each town's values travel to the country, to meet its totals.\n"]

  [note] =
    findings("x = mean(sum(votes) / max(registered) for each place)") else panic("one finding")
  expect note.severity == :note and note.reason.starts_with("sum2 adds up ratios")

  ratios = "let best per state = max(votes / registered where candidate == winner)"
  expect findings("{ratios} x = sum(best for each state)")
    .any(finding => finding.reason.contains("adds up ratios"))
}

test "counting towns isn't blamed for another formula's ratios" {
  found = findings("x per town = sum(votes / registered) y = count(for each town)")
  expect found.map(finding => copy finding.formula) == ["x"]
}

// Returns rows that all have different numbers, for `count` places of the depth `along` that lie in
// one larger place. At the rows' depth, there are that many for each candidate in one polling
// place.
fn spread_rows(program: Program, along: Depth, count: Int) -> List<Row> {
  var text = "state,town,place,candidate,votes,registered\n"
  for at in 0..count {
    place = [1, 2, 3].map(depth => if depth == along { "n{at}" } else { "n0" }).join(",")
    for candidate in 0..2 { text.add("{place},n{candidate},{7 * at + candidate},{at}\n") }
  }

  rows.read(program.schema, text).rows
}

fn message_size(plan: Plan, local_rows: [Row], finished_to: Depth) -> Int {
  var message = summary.summary_of(plan, local_rows), published = Results()
  message.finish(plan, finished_to, edit published)
  message.size()
}

// Returns the greatest depth whose places, or rows, make a message grow with their number even
// though the sender has finished them.
fn finest_growth(program: Program) -> Depth? {
  plan = compiler.compile(program)
  for along in reverse 1..=plan.schema.row_depth() {
    (few, many) = (spread_rows(program, along, 3), spread_rows(program, along, 9))
    for finished_to in 1..=along {
      if message_size(plan, few, finished_to) < message_size(plan, many, finished_to) {
        return along
      }
    }
  }

  none
}

fn showing_only(whole: Program, at: Size) -> Program {
  var alone = copy whole
  for other, edit formula in alone.formulas { formula.is_shown = other == at }
  alone
}

test "if a message on any hop grows with the values below it, that formula is flagged" {
  whole = fixtures.program_of(generated.formulas(each(0..1000)))
  found = find(compiler.compile(whole))
  for at, formula in whole.formulas {
    if not formula.is_shown { continue }
    alone = showing_only(whole, at)

    // The formulas beside it neither hide a flag nor add one.
    own = found.filter(finding => finding.formula == formula.name)
    is_flagged = own.any(finding => finding.severity is :flag)
    expect is_flagged == find(compiler.compile(alone)).any(finding => finding.severity is :flag)

    // A note will do only if the formula has to show a value for each of those places anyway.
    along = finest_growth(alone) else continue
    is_own_place = along <= whole.schema.depth_of(formula.grain)
    expect is_flagged or (is_own_place and own.any(note => note.reason.contains("values travel")))
  }
}

test "the growth of a message is seen on whichever hop it happens" {
  (formula, along): (Str, Depth?) = each(
    ("x = sum(town_votes for each town)", none),
    ("x = median(sum(votes) for each state)", 1),
    ("x per town = town_votes / all", 2),
    ("x per town = median(sum(votes) for each place)", 3),
    ("x per place = median(votes)", 4),
  )

  expect finest_growth(fixtures.program_of(helpers + formula)) == along
}

// Pieces are numbered as they're made, so their numbers are left out.
fn said_of(program: Program, formula: Str) -> Set<Text> {
  own = find(compiler.compile(program)).filter(finding => finding.formula == formula)
  Set.of(own.map(finding => finding.text().split_in(digits).list().join("")))
}

const digits = ascii_set("0123456789")

// These have a sum of ratios for every kind of group, which later formulas could share.
const neighbors = """
  a per state = sum(votes / registered)
  b per town = mean(votes / registered)
  c per place = variance(1 / votes)
  d per candidate = sum(votes / registered)

  """

test "what's said of a formula doesn't depend on the formulas beside it" {
  whole = fixtures.program_of(each("", neighbors) + generated.formulas(each(0..500)))
  for at, formula in whole.formulas {
    if formula.is_shown {
      expect said_of(whole, formula.name) == said_of(showing_only(whole, at), formula.name)
    }
  }
}
