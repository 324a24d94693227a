// The three routines: summarize some rows, merge two summaries, and finish the places that a
// summary holds whole. The last is in finishing.stet.
import ./cells { Cell, Item, is_cell_of, is_merge }
import ./plan { Piece, Plan, Tally, Term }
import ./results { Results }
import ./rows { GroupKey, Row, is_in_group }
import ./syntax { Depth, Grain }
import ./values { Value }

part finishing, proofs/summary

pub type Table = Map<GroupKey, Cell>

// All that travels between servers: a table for each of the plan's pieces. One that hasn't been
// computed yet, or has been dropped, is empty. The places of depth `finished_to` are finished.
pub type Summary { pub readonly tables: List<Table>, pub readonly finished_to: Depth }

pub fn summarize(plan: Plan, local_rows: [Row]) -> Summary {
  claim result.is_summary_of(plan, local_rows)

  var tables = List<Table>()
  for at, piece in plan.pieces {
    invariant tables.size == at
    invariant every done in 0..at {
      is_table_of(tables[done], plan, plan.pieces[done], local_rows)
    }

    tables.push(tally_rows(plan, piece, local_rows))
  }

  Summary { tables, finished_to: plan.row_depth() }
}

// Says what a summary has to hold for these rows, before anything is finished. proofs/summary.stet
// shows that merging keeps this true, and that the order of the rows makes no difference.
pub spec fn Summary.is_summary_of(self, plan: Plan, all_rows: [Row]) -> Bool {
  @finished_to == plan.row_depth()
    and @tables.size == plan.pieces.size
    and every at, piece in plan.pieces { is_table_of(@tables[at], plan, piece, all_rows) }
}

spec fn is_table_of(table: Table, plan: Plan, piece: Piece, all_rows: [Row]) -> Bool {
  opaque
  every key: GroupKey { is_entry_of(table.get(key), plan, piece, key, all_rows) }
}

// There's a cell for each group that has a row, and for the country. It has the items of just that
// group's rows.
spec fn is_entry_of(
  entry: Cell?,
  plan: Plan,
  piece: Piece,
  key: GroupKey,
  all_rows: [Row],
) -> Bool {
  :tally(tally) = piece.work else return entry is none
  if tally.source is not :rows { return entry is none }

  exists = has_group(piece.grain, key, all_rows)
  cell = entry else return not exists
  exists and is_cell_of(cell, tally.kind, items_of(plan, tally, piece.grain, key, all_rows))
}

spec fn has_group(grain: Grain, key: GroupKey, all_rows: [Row]) -> Bool {
  (grain.is_empty() and key.is_empty()) or any row in all_rows { is_in_group(row, grain, key) }
}

spec fn items_of(plan: Plan, tally: Tally, grain: Grain, key: GroupKey, all_rows: [Row]) -> [Item] {
  present(all_rows.map(row => item_in_group(plan, tally, grain, key, row)))
}

spec fn item_in_group(plan: Plan, tally: Tally, grain: Grain, key: GroupKey, row: Row) -> Item? {
  if is_in_group(row, grain, key) { item([], plan, tally, row) } else { none }
}

spec fn present(items: [Item?]) -> [Item] {
  items.flat_map(each => if each is some(found) { [found] } else { [] })
}

// Returns an empty table for a piece that isn't made from rows.
fn tally_rows(plan: Plan, piece: Piece, local_rows: [Row]) -> Table {
  claim is_table_of(result, plan, piece, local_rows)

  :tally(tally) = piece.work else return Table()
  if tally.source is not :rows { return Table() }

  var table = new_table(piece, tally)
  for at, row in local_rows {
    invariant is_table_of(table, plan, piece, local_rows[..at])

    spec before = table
    added = cell_for(tally, item([], plan, tally, row), copies: 1)
    add_to_group(edit table, piece, tally, row, added)
    prove every key: GroupKey {
      is_entry_of(table.get(key), plan, piece, key, local_rows[..at] + [row])
    } by {
      one_more_row(
        table.get(key),
        before.get(key),
        added,
        plan,
        piece,
        tally,
        key,
        local_rows[..at],
        row,
      )
    }
  }

  table
}

pub fn Summary.merge(edit self, other: Summary) {
  require @finished_to == other.finished_to, @tables.size == other.tables.size

  claim @is_merge_of(old self, other)

  for at in 0..@tables.size { merge_tables(edit @tables[at], other.tables[at]) }
}

pub spec fn Summary.is_merge_of(self, left: Summary, right: Summary) -> Bool {
  @finished_to == left.finished_to
    and @tables.size == left.tables.size == right.tables.size
    and every at, table in @tables { is_table_merge(table, left.tables[at], right.tables[at]) }
}

// No group is lost, made up or mixed with another. One that's on both sides has its cells merged.
spec fn is_table_merge(merged: Table, left: Table, right: Table) -> Bool {
  every key: GroupKey {
    is_entry_merge(merged.get(key), left.get(key), right.get(key))
  }
}

spec fn is_entry_merge(merged: Cell?, left: Cell?, right: Cell?) -> Bool {
  a = left else return identical(merged, right)
  b = right else return identical(merged, left)
  merged is some(cell) and is_merge(cell, a, b)
}

fn merge_tables(edit table: Table, other: Table) {
  claim is_table_merge(table, old table, other)

  for key, cell in other {
    invariant every any_key: GroupKey {
      if _rest.has(any_key) {
        identical(table.get(any_key), (old table).get(any_key))
      } else {
        is_entry_merge(table.get(any_key), (old table).get(any_key), other.get(any_key))
      }
    }

    if edit table.get(key) is some(existing) { existing.merge(cell) } else { table[key] = cell }
  }
}

// Returns how many numbers and names it takes to send the summary.
pub fn Summary.size(self) -> Int {
  var size = 0
  for table in @tables {
    for key, cell in table { size += key.size + cell.size() }
  }

  size
}

// Makes a piece's table from those of the pieces before it.
fn compute(earlier: [Table], plan: Plan, piece: Piece) -> Table {
  claim before table_of(piece: input) { piece.work.reads(input) }

  match piece.work {
    :calculation(term, none) =>
      Map.of_pairs([(GroupKey(), Cell.final(evaluate(earlier, plan, term, [])))])
    :calculation(term, some(source)) => {
      var table = Table()
      for key, _ in table_of(earlier, source) {
        table[key] = :final(evaluate(earlier, plan, term, as_row(plan, piece.grain, key)))
      }

      table
    }
    :tally(tally) => {
      source = tally.source.piece() else panic("rows are tallied by `summarize`")
      var table = new_table(piece, tally)
      for key, cell in table_of(earlier, source) {
        row = as_row(plan, plan.pieces[source].grain, key)
        added: Cell? = match tally.source {
          :cells(_) => if evaluate(earlier, plan, tally.filter, row).is_true() {
            copy cell
          } else {
            none
          }
          :counted_rows(_) => cell_for(tally, item(earlier, plan, tally, row), rows_counted(cell))
          :groups(_) | :rows => cell_for(tally, item(earlier, plan, tally, row), copies: 1)
        }

        add_to_group(edit table, piece, tally, row, added)
      }

      table
    }
  }
}

// Returns what a row or a group adds to a tally, or none if it's left out.
fn item(earlier: [Table], plan: Plan, tally: Tally, row: [Value]) -> Item? {
  if not evaluate(earlier, plan, tally.filter, row).is_true() { return none }
  :number(score) = evaluate(earlier, plan, tally.score, row) else return none
  name = if tally.named_by.is_empty() {
    Value.undefined
  } else {
    values.path(rows.key_of(row, tally.named_by))
  }

  Item { score, name }
}

fn cell_for(tally: Tally, added: Item?, copies: Int) -> Cell? {
  Item { score, name } = try added
  if copies == 0 { none } else { tally.kind.holding(score, name, copies) }
}

fn evaluate(earlier: [Table], plan: Plan, term: Term, row: [Value]) -> Value {
  claim before table_of(piece: input) { term.reads(input) }

  match term {
    :constant(value) => value
    :column(column) => row[column]
    :read(piece, reading) =>
      table_of(earlier, piece)[rows.key_of(row, plan.pieces[piece].grain)].read(reading)
    :unary(unary, operand) => unary.apply(evaluate(earlier, plan, operand, row))
    :binary(operator, left, right) => {
      operator.apply(evaluate(earlier, plan, left, row), evaluate(earlier, plan, right, row))
    }
    :choice(condition, if_true, if_false) => {
      :truth(holds) = evaluate(earlier, plan, condition, row) else return :undefined
      evaluate(earlier, plan, if holds { if_true } else { if_false }, row)
    }
  }
}

// Every read of another piece goes through here, so that claims can say when it may happen.
fn table_of(earlier: [Table], piece: Size) -> read Table { earlier[piece] }

// The whole country is a group even if it has no rows.
fn new_table(piece: Piece, tally: Tally) -> Table {
  if piece.grain.is_empty() { Map.of_pairs([(GroupKey(), tally.kind.empty())]) } else { Table() }
}

// The group gets a cell even if nothing is added.
fn add_to_group(edit table: Table, piece: Piece, tally: Tally, row: [Value], added: Cell?) {
  claim every key: GroupKey {
    is_added(table.get(key), (old table).get(key), added, tally, is_in_group(row, piece.grain, key))
  }

  edit cell = table.get_or_insert_by(rows.key_of(row, piece.grain), () => tally.kind.empty())
  if added is some(more) { cell.merge(more) }
}

// Puts a group's key in the columns of a row, so that a term can be evaluated for either.
fn as_row(plan: Plan, grain: Grain, key: GroupKey) -> Row {
  var row = List.filled(plan.schema.columns.size, Value.undefined)
  for at, column in grain { row[column] = key[at] }
  row
}

fn rows_counted(cell: Cell) -> Int {
  :sum(count) = cell else panic("rows are counted by a sum")
  count.to_int() else panic("a count of rows fits in an Int")
}
