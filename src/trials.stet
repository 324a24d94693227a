// Runs a plan on a tree of servers, measures what they send, and compares the results with those
// from one list.
import random
import unicode
import ./divisions { Division, Server }
import ./one_list
import ./plan { Plan }
import ./results { Results }
import ./rows { Row }
import ./summary { Memo, Summary }
import ./syntax { Depth, Program }
import ./values

// `traffic` is by the depth that the sender had finished.
pub data Outcome {
  published: Results = Map(),
  servers: Int = 0,
  traffic: Map<Depth, Traffic> = Map(),
}

// Sizes count numbers and names.
pub data Traffic { messages: Int = 0, total: Int = 0, largest: Int = 0 }

pub data Report { text: Text, all_agree: Bool }

pub fn run(plan: Plan, all_rows: [Row], top: Server) -> Outcome {
  var outcome = Outcome {}, memo = Memo(plan)
  _ = serve(edit memo, all_rows, top, edit outcome)
  outcome
}

fn serve(edit memo: Memo, all_rows: [Row], server: Server, edit outcome: Outcome) -> Summary {
  plan = memo.plan
  outcome.servers += 1
  var held = match server.job {
    :holds(members) => summary.summarize(edit memo, members.map(at => copy all_rows[at]))
    :merges([]) => Summary.empty(plan)
    :merges(senders) => {
      var merged = receive(edit memo, all_rows, senders[0], edit outcome)
      for sender in senders[1..] {
        merged.merge(receive(edit memo, all_rows, sender, edit outcome))
      }

      merged
    }
  }

  if server.finishes is some(depth) { held.finish(plan, depth, edit outcome.published) }
  held
}

fn receive(edit memo: Memo, all_rows: [Row], sender: Server, edit outcome: Outcome) -> Summary {
  message = serve(edit memo, all_rows, sender, edit outcome)
  size = message.size()
  edit traffic = outcome.traffic.get_or_insert(message.finished_to, Traffic {})
  traffic.messages += 1
  traffic.total += size
  traffic.largest = max(traffic.largest, size)
  message
}

pub fn try_divisions(
  program: Program,
  plan: Plan,
  all_rows: [Row],
  seed: Int,
  random_rounds: Size,
) -> Report {
  // One division that disagrees is enough, even if all the others agree.
  claim any one_list.evaluate returned expected {
    result.all_agree == every run returned outcome { outcome.published == expected }
  }

  expected = one_list.evaluate(program, all_rows)
  var rng = random.new(seed), differences = List<Text>(), hops = ""
  var lines: List<List<Text>> = [["division", "servers", "values sent", "results"]]
  for division in divisions.standard(plan.schema, random_rounds) {
    outcome = run(plan, all_rows, division.arrange(plan.schema, all_rows, edit rng))
    if division is :by_geography { hops = describe_hops(plan, outcome) }

    name = division.describe(plan.schema)
    is_same = outcome.published == expected
    if not is_same {
      differences.push("{name}: {first_difference(program, expected, outcome.published)}\n")
    }

    sent = outcome.traffic.values().sum(traffic => traffic.total)
    lines.push([
      name,
      outcome.servers.with_commas(),
      sent.with_commas(),
      if is_same { "same" } else { "DIFFERENT" },
    ])
  }

  verdict = if differences.is_empty() {
    "All {lines.size - 1} divisions give exactly the results of one list.\n"
  } else {
    differences.join("")
  }

  row_values = all_rows.size * plan.schema.columns.size
  sections: List<Text> = [
    "RESULTS, from one list of {all_rows.size.with_noun("row", "rows")} ({row_values.with_commas()} values)\n",
    results.report(program, expected, :rounded(results.usual_places)),
    "TRAFFIC, in values, with {Division.by_geography.describe(plan.schema)}\n",
    hops,
    "DIVISIONS, with seed {seed}\n",
    unicode.format_table(lines, [:left, :right, :right]),
    verdict,
  ]

  Report { text: sections.join("\n"), all_agree: differences.is_empty() }
}

fn describe_hops(plan: Plan, outcome: Outcome) -> Text {
  var lines: List<List<Text>> = [["hop", "messages", "largest", "in all"]]
  for depth in reverse 1..plan.schema.row_depth() {
    Traffic { messages, total, largest } = (outcome.traffic.get(depth) else Traffic {})
    hop = "{plan.schema.level_name(depth)} to {plan.schema.level_name(depth - 1)}"
    lines.push([hop, messages.with_commas(), largest.with_commas(), total.with_commas()])
  }

  unicode.format_table(lines, [:left, :right, :right, :right])
}

fn first_difference(program: Program, expected: Results, found: Results) -> Text {
  for formula, groups in expected {
    for key, value in groups {
      other = found.get(formula)?.get(key)
      if other == value { continue }

      group = if key.is_empty() { "" } else { " for {values.path(key).exact_text()}" }
      shown = other?.exact_text() else "missing"
      return "`{program.formulas[formula].name}`{group} is {shown}, but should be {value.exact_text()}"
    }
  }

  "there are results for groups that have no rows"
}
