// Describes a plan: where each formula is finished, the routines, and what travels between servers.
import unicode
import ./flags { Finding }
import ./plan { Piece, Plan }
import ./routines
import ./syntax { Depth }

pub fn report(plan: Plan) -> Text {
  findings = flags.find(plan)
  sections: List<Text> = [
    "FORMULAS\n",
    formulas(plan, findings),
    warnings(findings),
    "1. LOCAL SUMMARY, on any server, for whichever rows it has\n",
    routines.summarize(plan),
    "An entry is made even if its `if` fails. An undefined value adds nothing.\n",
    "2. MERGING STEP, for any two summaries that are finished to the same level, in any order\n",
    routines.merge(plan),
    "3. FINAL CALCULATION, a level at a time. A server that has whole places needn't wait for the rest\n",
    routines.finish(plan),
    "WHAT TRAVELS\n",
    travel(plan),
  ]

  sections.join("\n")
}

fn warnings(findings: [Finding]) -> Text {
  text = findings.map(finding => finding.text()).join("")
  if findings.any(finding => finding.severity is :flag) { return text }
  "No formula needs every individual value.\n{text}"
}

fn formulas(plan: Plan, findings: [Finding]) -> Text {
  var lines: List<List<Text>> = [["formula", "per", "finished at"]]
  for _, at in plan.outputs {
    piece = plan.pieces[at]
    level = plan.schema.level_name(plan.schedule.steps[at].finished_at)
    var line: List<Text> = [piece.name, plan.schema.describe(piece.grain), level]
    if findings.any(finding => finding.formula == piece.name and finding.severity is :flag) {
      line.push("FLAGGED")
    }

    lines.push(line)
  }

  unicode.format_table(lines, [])
}

fn travel(plan: Plan) -> Text {
  var text = hop(plan, plan.schema.row_depth(), "from a server that has finished nothing", 0)
  for depth in reverse 1..plan.schema.row_depth() {
    (level, parent) = (plan.schema.level_name(depth), plan.schema.level_name(depth - 1))
    text.add(hop(plan, depth, "from a finished {level} to its {parent}", depth))
  }

  text
}

// The sender's rows all lie in one place of depth `within`.
fn hop(plan: Plan, finished_to: Depth, heading: Str, within: Depth) -> Text {
  var lines = List<List<Text>>()
  for at, piece in plan.pieces {
    if not plan.schedule.steps[at].travels_after(finished_to) { continue }
    varying = piece.grain.filter(column => column >= within)
    extent = if varying.is_empty() { "" } else { " for each {plan.schema.describe(varying)}" }
    lines.push(["  {piece.name}", "{contents(piece)}{extent}"])
  }

  if lines.is_empty() { lines.push(["  nothing"]) }
  "{heading}:\n{unicode.format_table(lines, [])}"
}

fn contents(piece: Piece) -> Str {
  :tally(tally) = piece.work else return "one finished value"
  match tally.kind {
    :sum | :least | :greatest => "one number"
    :podium => "two scores and a name"
    :bag => "ALL the different values and their counts"
  }
}
