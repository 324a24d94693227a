// Prints a plan's three routines as pseudocode.
import printf
import unicode
import ./aliases { ReadLine }
import ./cells { Kind }
import ./plan { Piece, Plan, Tally, Term, always, one }
import ./syntax { Depth, Grain }
import ./values { Operator, Value }

table update(kind: Kind) -> Str {
  :sum      => "+="
  :least    => "min="
  :greatest => "max="
  :podium   => "top_two="
  :bag      => "pool="
}

table meaning(kind: Kind) -> Str {
  :sum      => "adds exactly, starting from 0"
  :least    => "keeps the lesser value"
  :greatest => "keeps the greater value"
  :podium   => "keeps the two highest scores, and the leader's name unless they tie"
  :bag      => "keeps every different value, and how often it was seen"
}

pub fn summarize(plan: Plan) -> Text {
  var lines = plan.schema.aliases.lines.map(line => renaming(plan, line))
  for piece in plan.pieces {
    if piece.work is :tally(tally) and tally.source is :rows {
      lines.push(addition(plan, piece, tally))
    }
  }

  "summarize(rows):\n" + block("for each row", lines)
}

pub fn merge(plan: Plan) -> Text {
  var lines = List<Text>(), kinds = List<Kind>()
  for at, piece in plan.pieces {
    if piece.work is :tally(tally) { kinds.push_unique(tally.kind) }
    step = plan.schedule.steps[at]
    if step.dropped_at == step.computed_at { continue }

    entry = entry_of(plan, piece)
    lines.push(match piece.work {
      :tally(tally) => "a.{entry} {update(tally.kind)} b.{entry}"
      :calculation(_, _) => "a.{entry} = b.{entry}  # finished, so it's only on one side"
    })
  }

  legend: List<List<Text>> = kinds.map(kind => ["  {update(kind)}", meaning(kind)])
  "merge(a, b):\n{block("for each entry of b", lines)}\n{unicode.format_table(legend, [])}"
}

pub fn finish(plan: Plan) -> Text {
  var text = "finish(summary):\n"
  for depth in reverse 0..plan.schema.row_depth() {
    level = plan.schema.level_name(depth)
    heading = if depth == 0 {
      "once all rows are merged"
    } else {
      "once all of one {level}'s rows are merged"
    }

    lines = stage(plan, depth)
    if not lines.is_empty() { text.add(block(heading, lines)) }
  }

  text
}

fn stage(plan: Plan, depth: Depth) -> List<Text> {
  var lines = List<Text>(), published = List<Text>(), dropped = List<Text>()
  for at, piece in plan.pieces {
    step = plan.schedule.steps[at]
    if step.finished_at == depth and plan.outputs.values().has(at) { published.push(piece.name) }
    if step.dropped_at == depth { dropped.push(piece.name) }
    if step.computed_at != depth { continue }

    statement = match piece.work {
      :tally(tally) => addition(plan, piece, tally)
      :calculation(term, _) => "{entry_of(plan, piece)} = {show(plan, term)}"
    }

    source = piece.work.source().map(index => copy plan.pieces[index])
    if source is some(listed) and not listed.grain.is_empty() {
      lines.push("for each {key_of(plan, listed.grain)} in {listed.name}:")
      lines.push("  {statement}")
    } else {
      lines.push(statement)
    }
  }

  if not published.is_empty() { lines.push("publish {published.join(", ")}") }
  if depth > 0 and not dropped.is_empty() { lines.push("drop {dropped.join(", ")}") }
  lines
}

fn block(heading: Str, lines: [Text]) -> Text {
  if lines.is_empty() { return "  nothing to do\n" }
  "  {heading}:\n" + lines.map(line => "    {line}\n").join("")
}

fn renaming(plan: Plan, line: ReadLine) -> Text {
  spellings = line.spellings.map(spelling => quoted(spelling.value)).join(", ")
  "read {plan.schema.columns[line.column].name} {spellings} as {quoted(line.name.value)}"
}

fn quoted(text: Str) -> Text { "\"{printf.replace_control_chars(text)}\"" }

fn addition(plan: Plan, piece: Piece, tally: Tally) -> Text {
  var item = show(plan, tally.score)
  match tally.source {
    :rows | :groups(_) => {}
    :counted_rows(source) => item.add(", repeated {entry_of(plan, plan.pieces[source])} times")
    :cells(source) => item = entry_of(plan, plan.pieces[source])
  }

  if not tally.named_by.is_empty() { item.add(", named by {key_of(plan, tally.named_by)}") }
  statement = "{entry_of(plan, piece)} {update(tally.kind)} {item}"
  if tally.filter == always() { statement } else { "if {show(plan, tally.filter)}: {statement}" }
}

fn entry_of(plan: Plan, piece: Piece) -> Text { piece.name + key_of(plan, piece.grain) }

fn key_of(plan: Plan, grain: Grain) -> Text {
  if grain.is_empty() { "" } else { "[{plan.schema.names(grain).join(", ")}]" }
}

// The term is put in parentheses if it binds less tightly than `min_binding`.
pub fn show(plan: Plan, term: Term, min_binding: Int = 0) -> Text {
  (text, binding): (Text, Int) = match term {
    :constant(:text(name)) => return quoted(name.value)
    :constant(:number(number)) if number.to_int() is none =>
      (number.exact_text(), Operator.divided_by.binding)
    :constant(value) => return show_constant(plan, value)
    :column(column) => return plan.schema.columns[column].name
    :read(piece, :value) => return entry_of(plan, plan.pieces[piece])
    :read(piece, reading) => return "{reading.name}({entry_of(plan, plan.pieces[piece])})"
    :lookup(_, looked_up) => return show(plan, looked_up, min_binding)
    :unary(unary, operand) => match unary {
      :negation => ("not {show(plan, operand, unary.binding)}", unary.binding)
      :negative => ("-{show(plan, operand, unary.binding + 1)}", unary.binding)
      :absolute | :is_defined => return "{unary.symbol}({show(plan, operand)})"
    }
    :binary(operator, left, right) => (
      "{show(plan, left, operator.binding)} {operator.symbol} {show(plan, right, operator.binding + 1)}",
      operator.binding,
    )
    :choice(condition, if_true, if_false) => (
      "(if {show(plan, condition)} then {show(plan, if_true)} else {show(plan, if_false)})",
      min_binding,
    )
  }

  if binding < min_binding { "({text})" } else { text }
}

// A referendum may have columns named yes and no. A constant of the same name is then written as a
// calculation that gives it.
fn show_constant(plan: Plan, value: Value) -> Text {
  word = value.exact_text()
  is_taken = plan.schema.columns.any(column => column.name == word)
    or plan.pieces.any(piece => piece.name == word)
  match value {
    :truth(true) if is_taken => "(0 == 0)"
    :truth(false) if is_taken => "(0 != 0)"
    :undefined if is_taken => "(0 / 0)"
    else => word
  }
}
