// The three routines: summarize some rows, merge two summaries, and finish the places that a
// summary holds whole. The last is in finishing.stet.
import bytes { Bytes }
import ./cells { Cell, Item }
import ./plan { Lookup, Piece, Plan, Tally, Term }
import ./results { Results }
import ./rows { GroupKey, Row }
import ./syntax { Depth, Grain }
import ./tables { Contribution, Table, is_table_merge, is_table_of }
import ./values { Value }

part finishing, memo, proofs/summary

// All that travels between servers: a table for each of the plan's pieces. One that hasn't been
// computed yet, or has been dropped, is empty. The places of depth `finished_to` are finished.
pub type Summary { pub readonly tables: List<Table>, pub readonly finished_to: Depth }

pub Summary is Bytes

pub fn Summary.empty(plan: Plan) -> Summary {
  claim result.is_summary_of(plan, [])

  var memo = Memo(plan)
  summarize(edit memo, [])
}

// The memo has the plan. One memo can serve several lots of rows.
pub fn summarize(edit memo: Memo, local_rows: [Row]) -> Summary {
  claim identical(memo.plan, old memo.plan) and result.is_summary_of(memo.plan, local_rows)

  plan = memo.plan
  var made = List<Table>()
  for piece in plan.pieces {
    if piece.work is :tally(tally) and tally.source is :rows {
      made.push(tally_each([], edit memo, piece, tally, local_rows))
    } else {
      made.push(Table())
    }
  }

  Summary { tables: made, finished_to: plan.schema.row_depth() }
}

// Says what a summary has to hold for these rows, before anything is finished. proofs/summary.stet
// shows that merging keeps this true, and that the order of the rows makes no difference.
pub spec fn Summary.is_summary_of(self, plan: Plan, all_rows: [Row]) -> Bool {
  @finished_to == plan.schema.row_depth()
    and @tables.size == plan.pieces.size
    and every at, piece in plan.pieces { is_local_table(@tables[at], plan, piece, all_rows) }
}

// A piece that isn't made from rows has nothing yet.
spec fn is_local_table(table: Table, plan: Plan, piece: Piece, all_rows: [Row]) -> Bool {
  if piece.work is :tally(tally) and tally.source is :rows {
    is_table_of(table, tally.kind, piece.grain, contributions([], plan, piece, tally, all_rows))
  } else {
    table.is_empty()
  }
}

spec fn contributions(
  earlier: [Table],
  plan: Plan,
  piece: Piece,
  tally: Tally,
  members: [Row],
) -> [Contribution] {
  members.map(row => {
    looked_up = fresh_values(plan, piece.lookups, row)
    Contribution { row, item: Scope { earlier, plan, row, looked_up }.item(tally) }
  })
}

// Each of `members` is a row, or a group that's been put in the columns of one.
fn tally_each(
  earlier: [Table],
  edit memo: Memo,
  piece: Piece,
  tally: Tally,
  members: [Row],
) -> Table {
  claim identical(memo.plan, old memo.plan)
  claim is_table_of(
    result,
    tally.kind,
    piece.grain,
    contributions(earlier, memo.plan, piece, tally, members),
  )
  claim before table_of(piece: input) { tally.score.reads(input) or tally.filter.reads(input) }

  plan = memo.plan
  grain = piece.grain
  spec all = contributions(earlier, plan, piece, tally, members)
  var table = tables.new(tally.kind, grain)
  for at, row in members {
    // The table is always that of the members so far.
    invariant is_table_of(table, tally.kind, grain, all[..at])

    spec before = table

    // Most pieces have no lookups, and even an empty list for each row slows a count by about 5%.
    found = if piece.lookups.is_empty() {
      Scope { earlier, plan, row, looked_up: [] }.item(tally)
    } else {
      Scope { earlier, plan, row, looked_up: memo.values_for(piece.lookups, row) }.item(tally)
    }

    added = cell_for(tally, found, copies: 1)
    tables.add(edit table, tally.kind, grain, row, added)
    proof tables.adding_joins_one(table, before, added, tally.kind, grain, all[..at], all[at])
  }

  table
}

pub fn Summary.merge(edit self, other: Summary) {
  require @finished_to == other.finished_to, @tables.size == other.tables.size

  claim @is_merge_of(old self, other)

  for at in 0..@tables.size { tables.merge(edit @tables[at], other.tables[at]) }
}

pub spec fn Summary.is_merge_of(self, left: Summary, right: Summary) -> Bool {
  @finished_to == left.finished_to
    and @tables.size == left.tables.size == right.tables.size
    and every at, table in @tables { is_table_merge(table, left.tables[at], right.tables[at]) }
}

// Returns how many numbers and names it takes to send the summary.
pub fn Summary.size(self) -> Int {
  var size = 0
  for table in @tables {
    for key, cell in table { size += key.size + cell.size() }
  }

  size
}

// Makes a piece's table from those of the pieces before it.
fn compute(earlier: [Table], plan: Plan, piece: Piece) -> Table {
  claim before table_of(piece: input) { piece.work.reads(input) }

  // A tally of groups, such as a town's candidates, has one item for each, whatever their order.
  claim if piece.work is :tally(tally) and tally.source is :groups(source) {
    source < earlier.size
      and source < plan.pieces.size
      and is_table_of(
        result,
        tally.kind,
        piece.grain,
        contributions(earlier, plan, piece, tally, as_rows(plan, source, earlier[source])),
      )
  }

  var memo = Memo(plan)
  match piece.work {
    :calculation(term, none) => {
      country = Scope { earlier, plan, row: [], looked_up: [] }
      Map.of_pairs([(GroupKey(), Cell.final(country.evaluate(term)))])
    }
    :calculation(term, some(source)) => {
      var table = Table()
      for key, _ in table_of(earlier, source) {
        row = as_row(plan, piece.grain, key)
        looked_up = memo.values_for(piece.lookups, row)
        table[key] = :final(Scope { earlier, plan, row, looked_up }.evaluate(term))
      }

      table
    }
    :tally(tally) if tally.source is :groups(source) => {
      groups = as_rows(plan, source, table_of(earlier, source))
      tally_each(earlier, edit memo, piece, tally, groups)
    }
    :tally(tally) => {
      source = tally.source.piece() else panic("rows are tallied by `summarize`")
      var table = tables.new(tally.kind, piece.grain)
      for key, cell in table_of(earlier, source) {
        row = as_row(plan, plan.pieces[source].grain, key)
        looked_up = memo.values_for(piece.lookups, row)
        group = Scope { earlier, plan, row, looked_up }
        added: Cell? = if tally.source is :counted_rows(_) {
          cell_for(tally, group.item(tally), rows_counted(cell))
        } else if group.evaluate(tally.filter).is_true() {
          copy cell
        } else {
          none
        }

        tables.add(edit table, tally.kind, piece.grain, row, added)
      }

      table
    }
  }
}

// All that a term can see of one row or group. `looked_up` has its value for each lookup's slot.
type Scope { earlier: [Table], plan: read Plan, row: [Value], looked_up: [Value] }

// Returns what the row or the group adds to a tally, or none if it's left out.
fn Scope.item(self, tally: Tally) -> Item? {
  if not @evaluate(tally.filter).is_true() { return none }
  :number(score) = @evaluate(tally.score) else return none
  name = if tally.named_by.is_empty() {
    Value.undefined
  } else {
    values.path(rows.key_of(@row, tally.named_by))
  }

  Item { score, name }
}

fn cell_for(tally: Tally, added: Item?, copies: Int) -> Cell? {
  Item { score, name } = try added
  if copies == 0 { none } else { tally.kind.holding(score, name, copies) }
}

fn Scope.evaluate(self, term: Term) -> Value {
  claim before table_of(piece: input) { term.reads(input) }

  match term {
    :constant(value) => value
    :column(column) => @row[column]
    :lookup(slot, _) => @looked_up[slot]
    :read(piece, reading) =>
      table_of(@earlier, piece)[rows.key_of(@row, @plan.pieces[piece].grain)].read(reading)
    :unary(unary, operand) => unary.apply(@evaluate(operand))
    :binary(operator, left, right) => operator.apply(@evaluate(left), @evaluate(right))
    :choice(condition, if_true, if_false) => {
      :truth(holds) = @evaluate(condition) else return :undefined
      @evaluate(if holds { if_true } else { if_false })
    }
  }
}

// Every read of another piece goes through here, so that claims can say when it may happen.
fn table_of(earlier: [Table], piece: Size) -> read Table { earlier[piece] }

fn as_rows(plan: Plan, piece: Size, table: Table) -> List<Row> {
  grain = plan.pieces[piece].grain
  table.map((key, _) => as_row(plan, grain, key))
}

// Puts a group's key in the columns of a row, so that a term can be evaluated for either.
fn as_row(plan: Plan, grain: Grain, key: GroupKey) -> Row {
  var row = List.filled(plan.schema.columns.size, Value.undefined)
  for at, column in grain { row[column] = key[at] }
  row
}

fn rows_counted(cell: Cell) -> Int {
  :sum(count) = cell else panic("rows are counted by a sum")
  count.to_int() else panic("a count of rows fits in an Int")
}
