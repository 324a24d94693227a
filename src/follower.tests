// Servers that do just what the printed routines say. They use nothing of summary.stet or
// cells.stet, so a mistake in the printed text gives a wrong result here.
import ./divisions { Server }
import ./numbers { Number }
import ./pseudocode { Entry, Routines, Statement, Term, Update }
import ./results { Results }
import ./rows { GroupKey, Row }
import ./syntax { Depth, Program }
import ./values { Value }

type Item { score: Number, name: Value = :undefined }

// An entry holds the items that its updates have kept, or else a value that was assigned to it.
type Held = kept(List<Item>) | assigned(Value)

type Tables = Map<Text, Map<GroupKey, Held>>
type Summary { tables: Tables, finished_to: Depth, members: List<Size> }

// The value of each column that a row or a loop has fixed.
type Columns = Map<Text, Value>

// `finished_at` has the level where each formula was published.
pub data Outcome {
  published: Results = Map(),
  finished_at: Map<Text, Text> = Map(),
  messages: List<Message> = [],
}

// What one server sent to another. `members` are the rows that it stands for.
pub data Message { finished_to: Depth, members: List<Size>, tables: Map<Text, SentTable> }

// `size` counts numbers and names, with those of the keys.
pub data SentTable { update: Update, entries: Int, size: Int }

// Of the program, only the names of its columns and formulas are used.
type Follower { routines: Routines, program: read Program, rows: [Row], outcome: Outcome }

pub fn follow(printed: Str, program: Program, all_rows: [Row], top: Server) -> Outcome {
  var follower = Follower {
    routines: pseudocode.read(printed),
    program,
    rows: all_rows,
    outcome: Outcome {},
  }

  _ = follower.serve(top)
  take follower.outcome
}

fn Follower.serve(edit self, server: Server) -> Summary {
  var held = match server.job {
    :holds(members) => @summarize(members)
    :merges([]) => @summarize([])
    :merges(senders) => {
      var merged = @receive(senders[0])
      for sender in senders[1..] {
        other = @receive(sender)
        @merge(edit merged.tables, other.tables)
        merged.members.extend(other.members)
      }

      merged
    }
  }

  if server.finishes is some(depth) { @finish(edit held, depth) }
  held
}

fn Follower.receive(edit self, sender: Server) -> Summary {
  summary = @serve(sender)
  var tables = Map<Text, SentTable>()
  for name, entries in summary.tables {
    update = @merging_line(name).update
    size = entries.map((key, held) => key.size + held.size(update)).sum()
    tables[name] = SentTable { update, entries: entries.size, size }
  }

  Summary { finished_to, members, .. } = summary
  @outcome.messages.push(Message { finished_to, members, tables })
  summary
}

fn Follower.merging_line(self, name: Str) -> Statement {
  [line] = @routines.merge.filter(line => line.target.name == "a.{name}")
    else panic("one line says how to merge {name}")
  expect line.value == :entry(Entry { name: "b.{name}", key: line.target.key })
  line
}

fn Follower.summarize(self, members: [Size]) -> Summary {
  names = @program.schema.columns.map(column => copy column.name)
  var local_rows = members.map(at => columns_of(names, @rows[at]))
  for edit row in local_rows {
    for line in @routines.renamings {
      if line.spellings.has(row[line.column]) { row[line.column] = line.name }
    }
  }

  var tables = Tables()
  for statement in @routines.summarize { run(edit tables, statement, local_rows) }
  Summary { tables, finished_to: @program.schema.level_count() + 1, members }
}

fn Follower.merge(self, edit a: Tables, b: Tables) {
  for name, entries in b {
    line = @merging_line(name)
    edit table = a.get_or_insert(name, Map())
    for key, held in entries {
      expect key.size == line.target.key.size
      apply(edit table, key, line.update, held)
    }
  }
}

fn Follower.finish(edit self, edit held: Summary, depth: Depth) {
  for level in reverse depth..held.finished_to {
    stage = @routines.finish.get(@program.schema.level_name(level)) else continue
    for statement in stage.statements {
      groups: List<Columns> = match statement.for_each {
        some(source) => held.tables[source.name].keys().map(key => columns_of(source.key, key))
        none => [Columns()]
      }

      run(edit held.tables, statement, groups)
    }

    for name in stage.published {
      formula = @program.formulas.find_where(each => each.name == name) else panic("no {name}")
      @outcome.finished_at[name] = @program.schema.level_name(level)
      edit shown = @outcome.published.get_or_insert(formula, Map())
      for key, entry in held.tables[name] {
        expect not shown.has(key)
        shown[key] = entry.value()
      }
    }

    for name in stage.dropped { expect held.tables.swap_remove(name) is not none }
  }

  held.finished_to = depth
}

fn columns_of(names: [Text], found: [Value]) -> Columns {
  expect names.size == found.size
  var columns = Columns()
  for at, name in names { columns[name] = found[at] }
  columns
}

// Carries out a statement for each of these rows or groups.
fn run(edit tables: Tables, statement: Statement, groups: [Columns]) {
  Statement { condition, target, update, value, .. } = statement
  var table = Map<GroupKey, Held>()

  // The country is a group even if it has no rows.
  if target.key.is_empty() and update is not :assign { apply(edit table, [], update, :kept([])) }

  for columns in groups {
    applies =
      condition is none or (condition is some(test) and evaluate(tables, columns, test).is_true())
    held: Held = if update is :assign {
      :assigned(evaluate(tables, columns, value))
    } else {
      :kept(if applies { new_items(tables, columns, statement) } else { [] })
    }

    apply(edit table, look_up(columns, target.key), update, held)
  }

  expect not tables.has(target.name)
  tables[target.name] = table
}

fn new_items(tables: Tables, columns: Columns, statement: Statement) -> List<Item> {
  var items: List<Item> = []
  if statement.value is :entry(entry) and find(tables, columns, entry) is some(:kept(kept)) {
    items = kept
  } else if evaluate(tables, columns, statement.value) is :number(score) {
    items = [Item { score }]
  }

  if not statement.named_by.is_empty() {
    for edit item in items {
      item.name = values.path(look_up(columns, statement.named_by))
    }
  }

  repeated = statement.repeated else return items
  :number(times) = evaluate(tables, columns, repeated) else panic("it's repeated a number of times")
  List.filled(times.to_int() else panic("that number is whole"), items).flat_map(each => copy each)
}

fn apply(edit table: Map<GroupKey, Held>, key: GroupKey, update: Update, more: Held) {
  if update is :assign {
    expect not table.has(key)
    table[key] = more
    return
  }

  var items = (table.get(key)?.items() else []) + more.items()
  items.sort_with((a, b) => b.score.is_less_than(a.score))
  table[key] = :kept(match update {
    :add => {
      var total = Number(0)
      for item in items { total = total.add(item.score) }
      [Item { score: total }]
    }
    :keep_lesser => copy items.last_items(1)
    :keep_greater => copy items.first_items(1)
    :keep_two => copy items.first_items(2)
    :keep_all | :assign => items
  })
}

fn Held.items(self) -> List<Item> {
  :kept(items) = self else panic("a finished value isn't merged")
  items
}

fn Held.value(self) -> Value {
  match self {
    :assigned(value) => value
    :kept([]) => :undefined
    :kept([only]) => :number(only.score)
    else => panic("several scores aren't one value")
  }
}

fn Held.size(self, update: Update) -> Int {
  match update {
    :assign | :add | :keep_lesser | :keep_greater => 1
    :keep_two => 3
    :keep_all => 2 * Set.of(@items().map(item => copy item.score)).size
  }
}

fn look_up(columns: Columns, names: [Text]) -> GroupKey { names.map(name => copy columns[name]) }

fn find(tables: Tables, columns: Columns, entry: Entry) -> Held? {
  (try tables.get(entry.name))[look_up(columns, entry.key)]
}

fn evaluate(tables: Tables, columns: Columns, term: Term) -> Value {
  match term {
    :constant(value) => value
    :entry(entry) => {
      find(tables, columns, entry)?.value() else columns.get(entry.name) else literal(entry.name)
    }
    :reading(function, entry) => {
      held = find(tables, columns, entry) else panic("{entry.name} is still here")
      reading(function, held.items())
    }
    :unary(unary, operand) => unary.apply(evaluate(tables, columns, operand))
    :binary(operator, left, right) => {
      operator.apply(evaluate(tables, columns, left), evaluate(tables, columns, right))
    }
    :choice(condition, if_true, if_false) => {
      :truth(holds) = evaluate(tables, columns, condition) else return :undefined
      evaluate(tables, columns, if holds { if_true } else { if_false })
    }
  }
}

fn literal(word: Str) -> Value {
  match word {
    "yes" => :truth(true)
    "no" => :truth(false)
    "undefined" => :undefined
    else => panic("there's no {word} here")
  }
}

// The items are in order, from the highest score down.
fn reading(function: Str, items: [Item]) -> Value {
  match (function, items) {
    ("leader" | "lead" | "median", []) | ("lead", [_]) => :undefined
    ("leader", [only]) => only.name
    ("leader", [first, second]) => if first.score == second.score { :undefined } else { first.name }
    ("lead", [first, second]) => :number(first.score.subtract(second.score))
    ("median", _) => {
      (upper, lower) = (items[(items.size - 1) / 2], items[items.size / 2])
      values.of_number(upper.score.add(lower.score).divide(Number(2)))
    }
    else => panic("`{function}` can't be asked of {items.size} items")
  }
}
