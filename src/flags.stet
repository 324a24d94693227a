// Finds the formulas that can't be reduced to small summaries, and says why.
import ./plan { Plan, Term, Work }

// A flag means that every individual value has to travel. A note is about a lesser cost.
pub type Severity = flag | note

pub data Finding { formula: Text, severity: Severity, reason: Text }

pub fn find(plan: Plan) -> List<Finding> {
  fractional = fractional_pieces(plan)
  var findings = List<Finding>()
  for _, output in plan.outputs {
    formula = plan.pieces[output].name
    values_used = needed_by(plan, output, values_read)
    for at in needed_by(plan, output, work => work.inputs()) {
      for reason in flags_on(plan, at) {
        findings.push_unique(Finding { formula, severity: :flag, reason })
      }

      // A piece that only lists the groups may be another formula's, and so are its costs.
      if not values_used.has(at) { continue }
      for reason in notes_on(plan, at, fractional) {
        findings.push_unique(Finding { formula, severity: :note, reason })
      }
    }
  }

  findings
}

pub fn Finding.text(self) -> Text {
  match @severity {
    :flag => "FLAG: `{@formula}` needs every individual value: {@reason}.\n"
    :note => "note: `{@formula}`: {@reason}.\n"
  }
}

// Returns the output and all the pieces that `inputs_of` leads to from it, in order.
fn needed_by(plan: Plan, output: Size, inputs_of: fn(Work) -> List<Size>) -> List<Size> {
  var needed = Set.of([output])
  for at in reverse 0..output + 1 {
    if needed.has(at) { needed.extend(inputs_of(plan.pieces[at].work)) }
  }

  needed.keys().sorted()
}

// Returns the work's inputs, without one that it only takes its groups from.
fn values_read(work: Work) -> List<Size> {
  match work {
    :calculation(term, _) => term.pieces()
    :tally(tally) if tally.source is :groups(_) => tally.score.pieces() + tally.filter.pieces()
    :tally(_) => work.inputs()
  }
}

fn flags_on(plan: Plan, at: Size) -> List<Text> {
  (schema, piece, step) = (plan.schema, plan.pieces[at], plan.schedule.steps[at])
  :tally(tally) = piece.work else return []

  var reasons = List<Text>()
  items = if tally.source.piece() is some(source) {
    schema.describe(plan.pieces[source].grain)
  } else {
    "row"
  }

  if tally.kind is :bag and tally.source is not :cells(_) {
    reasons.push("a median has no small summary, so {piece.name} keeps the value of every {items}")
  }

  numeric = piece.grain.filter(column => schema.columns[column].role.is_numeric)
  if tally.source is :rows and not numeric.is_empty() {
    reasons.push(
      "rows can't be combined unless they're alike, so {piece.name} has an entry for every {schema.describe(numeric)}"
    )
  }

  if is_delayed(plan, at) and step.group_depth < step.item_depth {
    level = schema.level_name(step.computed_at)
    reasons.push(
      "{piece.name} has to wait for the {level}'s totals, so the value of every {items} travels there"
    )
  }

  reasons
}

fn notes_on(plan: Plan, at: Size, fractional: [Bool]) -> List<Text> {
  (schema, piece, step) = (plan.schema, plan.pieces[at], plan.schedule.steps[at])
  var reasons = List<Text>()
  if is_delayed(plan, at) and step.group_depth == step.item_depth {
    (own, level) = (schema.level_name(step.group_depth), schema.level_name(step.computed_at))
    reasons.push("each {own}'s values travel to the {level}, to meet its totals")
  }

  if piece.work is :tally(tally) and tally.kind is :sum and is_fractional(tally.score, fractional) {
    has_many_items =
      tally.source.piece().map(source => plan.pieces[source].grain != piece.grain) else true
    if has_many_items {
      reasons.push(
        "{piece.name} adds up ratios, so its digits grow with their number. For the percentage of a whole, divide one sum by another"
      )
    }
  }

  reasons
}

// Returns whether the piece goes through another's groups later than their own level.
fn is_delayed(plan: Plan, at: Size) -> Bool {
  step = plan.schedule.steps[at]
  plan.pieces[at].work.source() is not none and step.computed_at < step.item_depth
}

// Says of each piece whether its values may come from a division by something that varies.
fn fractional_pieces(plan: Plan) -> List<Bool> {
  var fractional = List<Bool>()
  for piece in plan.pieces {
    fractional.push(match piece.work {
      :tally(tally) if tally.source is :cells(source) => fractional[source]
      :tally(tally) => is_fractional(tally.score, fractional)
      :calculation(term, _) => is_fractional(term, fractional)
    })
  }

  fractional
}

fn is_fractional(term: Term, fractional: [Bool]) -> Bool {
  match term {
    :constant(_) | :column(_) => false
    :read(piece, _) => fractional[piece]
    :unary(_, operand) => is_fractional(operand, fractional)
    :lookup(_, looked_up) => is_fractional(looked_up, fractional)
    :binary(:divided_by, _, divisor) if divisor is not :constant(_) => true
    :binary(_, left, right) | :choice(_, left, right) => {
      is_fractional(left, fractional) or is_fractional(right, fractional)
    }
  }
}
