// The three routines: summarize some rows, merge two summaries, and finish the places that a
// summary holds whole.
import ./cells { Cell, is_merge }
import ./plan { Piece, Plan, Tally, Term }
import ./results { Results }
import ./rows { GroupKey, Row }
import ./syntax { Depth, Grain }
import ./values { Value }

pub type Table = Map<GroupKey, Cell>

// All that travels between servers: a table for each of the plan's pieces. One that hasn't been
// computed yet, or has been dropped, is empty. The places of depth `finished_to` are finished.
pub type Summary { pub readonly tables: List<Table>, pub readonly finished_to: Depth }

pub fn summarize(plan: Plan, local_rows: [Row]) -> Summary {
  var summary = Summary {
    tables: List.filled(plan.pieces.size, Table()),
    finished_to: plan.row_depth(),
  }

  for at, piece in plan.pieces {
    :tally(tally) = piece.work else continue
    if tally.source is not :rows { continue }

    var table = new_table(piece, tally)
    for row in local_rows {
      add_item(edit table, piece, tally, row, summary.item(plan, tally, row, copies: 1))
    }

    summary.tables[at] = table
  }

  summary
}

pub fn Summary.merge(edit self, other: Summary) {
  require @finished_to == other.finished_to, @tables.size == other.tables.size

  claim @tables.size == other.tables.size
  claim every at in 0..@tables.size {
    is_table_merge(@tables[at], (old @tables)[at], other.tables[at])
  }

  for at in 0..@tables.size { merge_tables(edit @tables[at], other.tables[at]) }
}

// No group is lost, made up or mixed with another. One that's on both sides has its cells merged.
spec fn is_table_merge(merged: Table, left: Table, right: Table) -> Bool {
  every key: GroupKey {
    is_entry_merge(merged.get(key), left.get(key), right.get(key))
  }
}

spec fn is_entry_merge(merged: Cell?, left: Cell?, right: Cell?) -> Bool {
  a = left else return identical(merged, right)
  b = right else return identical(merged, left)
  merged is some(cell) and is_merge(cell, a, b)
}

fn merge_tables(edit table: Table, other: Table) {
  claim is_table_merge(table, old table, other)

  for key, cell in other {
    invariant every any_key: GroupKey {
      if _rest.has(any_key) {
        identical(table.get(any_key), (old table).get(any_key))
      } else {
        is_entry_merge(table.get(any_key), (old table).get(any_key), other.get(any_key))
      }
    }

    if edit table.get(key) is some(existing) { existing.merge(cell) } else { table[key] = cell }
  }
}

// Finishes every place of this depth and below, and adds their formulas' values to `published`. The
// summary has to hold all the rows of each place of this depth that it has any rows of.
pub fn Summary.finish(edit self, plan: Plan, depth: Depth, edit published: Results) {
  for stage in reverse depth..@finished_to {
    for at, step in plan.schedule.steps {
      if step.computed_at == stage { @tables[at] = @compute(plan, plan.pieces[at]) }
    }

    for formula, at in plan.outputs {
      if plan.schedule.steps[at].finished_at != stage { continue }
      edit shown = published.get_or_insert(formula, Map())
      for key, cell in @tables[at] {
        if shown.has(key) { panic("only one server finishes each place") }
        shown[key] = cell.read(:value)
      }
    }

    for at, step in plan.schedule.steps {
      if step.dropped_at == stage { @tables[at] = Table() }
    }

    @finished_to = stage
  }
}

// Returns how many numbers and names it takes to send the summary.
pub fn Summary.size(self) -> Int {
  var size = 0
  for table in @tables {
    for key, cell in table { size += key.size + cell.size() }
  }

  size
}

// Makes a piece's table from finished pieces.
fn Summary.compute(self, plan: Plan, piece: Piece) -> Table {
  match piece.work {
    :calculation(term, none) => Map.of_pairs([(GroupKey(), Cell.final(@evaluate(plan, term, [])))])
    :calculation(term, some(source)) => {
      var table = Table()
      for key, _ in @tables[source] {
        table[key] = :final(@evaluate(plan, term, as_row(plan, piece.grain, key)))
      }

      table
    }
    :tally(tally) => {
      source = tally.source.piece() else panic("rows are tallied by `summarize`")
      var table = new_table(piece, tally)
      for key, cell in @tables[source] {
        row = as_row(plan, plan.pieces[source].grain, key)
        item: Cell? = match tally.source {
          :cells(_) => if @evaluate(plan, tally.filter, row).is_true() { copy cell } else { none }
          :counted_rows(_) => @item(plan, tally, row, rows_counted(cell))
          :groups(_) | :rows => @item(plan, tally, row, copies: 1)
        }

        add_item(edit table, piece, tally, row, item)
      }

      table
    }
  }
}

// Returns what a row or a group adds to a tally, or none if it's left out.
fn Summary.item(self, plan: Plan, tally: Tally, row: [Value], copies: Int) -> Cell? {
  if copies == 0 or not @evaluate(plan, tally.filter, row).is_true() { return none }
  :number(score) = @evaluate(plan, tally.score, row) else return none
  name = if tally.named_by.is_empty() {
    Value.undefined
  } else {
    values.path(rows.key_of(row, tally.named_by))
  }

  tally.kind.holding(score, name, copies)
}

fn Summary.evaluate(self, plan: Plan, term: Term, row: [Value]) -> Value {
  match term {
    :constant(value) => value
    :column(column) => row[column]
    :read(piece, reading) =>
      @tables[piece][rows.key_of(row, plan.pieces[piece].grain)].read(reading)
    :unary(unary, operand) => unary.apply(@evaluate(plan, operand, row))
    :binary(operator, left, right) => {
      operator.apply(@evaluate(plan, left, row), @evaluate(plan, right, row))
    }
    :choice(condition, if_true, if_false) => {
      :truth(holds) = @evaluate(plan, condition, row) else return :undefined
      @evaluate(plan, if holds { if_true } else { if_false }, row)
    }
  }
}

// The whole country is a group even if it has no rows.
fn new_table(piece: Piece, tally: Tally) -> Table {
  if piece.grain.is_empty() { Map.of_pairs([(GroupKey(), tally.kind.empty())]) } else { Table() }
}

// The group gets a cell even if the item is left out.
fn add_item(edit table: Table, piece: Piece, tally: Tally, row: [Value], item: Cell?) {
  edit cell = table.get_or_insert_by(rows.key_of(row, piece.grain), () => tally.kind.empty())
  if item is some(added) { cell.merge(added) }
}

// Puts a group's key in the columns of a row, so that a term can be evaluated for either.
fn as_row(plan: Plan, grain: Grain, key: GroupKey) -> Row {
  var row = List.filled(plan.schema.columns.size, Value.undefined)
  for at, column in grain { row[column] = key[at] }
  row
}

fn rows_counted(cell: Cell) -> Int {
  :sum(count) = cell else panic("rows are counted by a sum")
  count.to_int() else panic("a count of rows fits in an Int")
}
