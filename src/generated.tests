// Makes up valid formulas and small elections. Few names and small numbers make ties, namesakes,
// zeros and missing groups common.
import random { Rng }

// `fixed` has the columns that have one value where the expression stands.
type Scope { fixed: List<Text>, has_row: Bool }

type Declared { name: Text, columns: List<Text> }

type Writer { rng: Rng, declared: List<Declared> = [] }

// Each grouping, with all the columns that it fixes.
const groupings: List<(Text, List<Text>)> = [
  ("state", ["state"]),
  ("town", ["state", "town"]),
  ("place", ["state", "town", "place"]),
  ("candidate", ["candidate"]),
  ("town, candidate", ["state", "town", "candidate"]),
  ("registered", ["registered"]),
]

pub fn formulas(seed: Int) -> Text {
  var writer = Writer { rng: random.new(seed) }, text = ""
  for index in 0..4 {
    (grouping, columns) = if writer.rng.chance(0.4) { ("", []) } else { writer.grouping() }
    hidden = if index < 3 and writer.rng.chance(0.5) { "let " } else { "" }
    per = if grouping.is_empty() { "" } else { " per {grouping}" }
    body = writer.number(Scope { fixed: columns, has_row: false }, 4)
    text.add("{hidden}f{index}{per} = {body}\n")
    writer.declared.push(Declared { name: "f{index}", columns })
  }

  text + writer.leader()
}

pub fn election(seed: Int) -> Text {
  var rng = random.new(seed), text = "state,town,place,candidate,votes,registered\n"
  for _ in 0..rng.below(25) {
    names = [2, 2, 2, 3].map(count => "n{rng.below(count)}")
    text.add("{names.join(",")},{rng.below(5)},{rng.below(3)}\n")
  }

  text
}

// A spelling stands for another name in each column. The town "n2" is a real candidate's name.
pub const read_lines = """
  read state "a", "N0" as "n0"
  read town "a" as "n1"
  read town "n2", "b" as "n1"
  read place "b" as "n0"
  read candidate "a" as "n2"
  read candidate "b", "N0" as "n0"

  """

// The other ways in which `read_lines` lets a name be written, in each of the first four columns.
const other_spellings: List<(Size, Text, List<Text>)> = [
  (0, "n0", ["a", "N0"]),
  (1, "n1", ["a", "n2", "b"]),
  (2, "n0", ["b"]),
  (3, "n2", ["a"]),
  (3, "n0", ["b", "N0"]),
]

// Rewrites some names of an election, so that it needs `read_lines` to mean the same.
pub fn with_listed_spellings(csv: Str, seed: Int) -> Text {
  var writer = Writer { rng: random.new(seed) }, text = ""
  for line in csv.lines() {
    var cells = line.split(',').map(cell => Text(cell))
    for (column, name, spellings) in other_spellings {
      if cells[column] == name and writer.rng.chance(0.6) { cells[column] = writer.pick(spellings) }
    }

    text.add("{cells.join(",")}\n")
  }

  text
}

fn Writer.pick(edit self, choices: [Text]) -> Text {
  @rng.choice(choices) else panic("there's a choice")
}

fn Writer.grouping(edit self) -> (Text, List<Text>) { groupings[@rng.below(groupings.size)] }

// Returns a formula that shows a leader's name, which may have several parts.
fn Writer.leader(edit self) -> Text {
  (rivals, columns) = @grouping()
  (grouping, fixed) = @grouping()
  is_for_country = @rng.chance(0.4) or columns.all(column => fixed.has(column))
  per = if is_for_country { "" } else { " per {grouping}" }
  inner = Scope { fixed: if is_for_country { columns } else { fixed + columns }, has_row: false }
  filter = if @rng.chance(0.5) { " where {@condition(inner, 1)}" } else { "" }
  "best{per} = leader({@number(inner, 1)} for each {rivals}{filter})\n"
}

fn Writer.number(edit self, scope: Scope, size: Int) -> Text {
  if size <= 0 { return @leaf(scope) }
  match @rng.below(10) {
    0 | 1 => @leaf(scope)
    2 | 3 | 4 => {
      operator = @pick(["+", "-", "*", "/"])
      "({@number(scope, size - 1)} {operator} {@number(scope, size - 1)})"
    }
    5 =>
      "(if {@condition(scope, size - 1)} then {@number(scope, size - 1)} else abs({@leaf(scope)}))"
    else => @aggregate(scope, size - 1)
  }
}

fn Writer.leaf(edit self, scope: Scope) -> Text {
  var choices: List<Text> = ["2", "-0.5"]
  if scope.has_row {
    choices.extend(["votes", "votes", "votes"])
  } else {
    choices.extend(["sum(votes)", "count()"])
  }

  if scope.can_use(["registered"]) { choices.push("registered") }
  for formula in @declared {
    if scope.can_use(formula.columns) { choices.push(formula.name) }
  }

  @pick(choices)
}

fn Writer.aggregate(edit self, scope: Scope, size: Int) -> Text {
  function = @pick(["sum", "sum", "count", "mean", "variance", "min", "max", "median", "lead"])
  (grouping, columns) = @grouping()
  is_over_rows = @rng.chance(0.5) or columns.all(column => scope.fixed.has(column))
  inner = if is_over_rows {
    Scope { fixed: scope.fixed, has_row: true }
  } else {
    Scope { fixed: scope.fixed + columns, has_row: false }
  }

  value = if function == "count" { "" } else { @number(inner, size) }
  groups = if is_over_rows { "" } else { " for each {grouping}" }
  filter = if @rng.chance(0.5) { " where {@condition(inner, size)}" } else { "" }
  "{function}({value}{groups}{filter})"
}

fn Writer.condition(edit self, scope: Scope, size: Int) -> Text {
  label = @pick(["state", "candidate"])
  match @rng.below(8) {
    0 | 1 if size > 0 => {
      "({@condition(scope, size - 1)} {@pick(["and", "and", "or"])} {@condition(scope, size - 1)})"
    }
    2 => "(not defined({@number(scope, size - 1)}))"
    3 if scope.can_use([label]) => "{label} != \"n0\""
    4 if not scope.fixed.has(label) => {
      rival = if scope.has_row { label } else { "\"n1\"" }
      score = @number(Scope { fixed: scope.fixed + [label], has_row: false }, size - 1)
      "leader({score} for each {label}) == {rival}"
    }
    else => "{@number(scope, size - 1)} {@pick(["<", ">=", "!="])} {@number(scope, size - 1)}"
  }
}

fn Scope.can_use(self, columns: [Text]) -> Bool {
  @has_row or columns.all(column => @fixed.has(column))
}
