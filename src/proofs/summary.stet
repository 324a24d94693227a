// However rows are divided, and in whatever order their summaries are merged, the outcome is the
// summary of them all.
part of summary

// Summarizing two lots of rows and merging them equals summarizing them together, in any order.
pub fn dividing_changes_nothing(
  plan: Plan,
  a: [Row],
  b: [Row],
  together: [Row],
) -> ProofOnly<Bool> {
  claim if is_permutation(a + b, together) { result }

  var merged = summarize(plan, a)
  spec first = merged
  second = summarize(plan, b)
  merged.merge(second)
  whole = summarize(plan, together)
  proof merging_joins_rows(plan, merged, first, second, a, b)
  prove if is_permutation(a + b, together) { is_same_summary(merged, whole) } by {
    rows_decide_the_summary(plan, merged, whole, a + b, together)
  }

  proof_only(is_same_summary(merged, whole))
}

// Either side may itself have come from merging, so this covers any tree of servers.
pub proof fn merging_joins_rows(
  plan: Plan,
  merged: Summary,
  left: Summary,
  right: Summary,
  a: [Row],
  b: [Row],
) {
  require left.is_summary_of(plan, a), right.is_summary_of(plan, b), merged.is_merge_of(left, right)
  claim merged.is_summary_of(plan, a + b)

  prove every at, piece in plan.pieces { is_table_of(merged.tables[at], plan, piece, a + b) } by {
    tables_join(merged.tables[at], left.tables[at], right.tables[at], plan, piece, a, b)
  }
}

// Two summaries of the same rows have the same groups, with the same values.
pub proof fn rows_decide_the_summary(
  plan: Plan,
  left: Summary,
  right: Summary,
  a: [Row],
  b: [Row],
) {
  require left.is_summary_of(plan, a), right.is_summary_of(plan, b), is_permutation(a, b)
  claim is_same_summary(left, right)

  prove every at, piece in plan.pieces { is_same_table(left.tables[at], right.tables[at]) } by {
    rows_decide_the_table(left.tables[at], right.tables[at], plan, piece, a, b)
  }
}

spec fn is_same_summary(left: Summary, right: Summary) -> Bool {
  left.finished_to == right.finished_to
    and left.tables.size == right.tables.size
    and every at, table in left.tables { is_same_table(table, right.tables[at]) }
}

spec fn is_same_table(left: Table, right: Table) -> Bool {
  every key: GroupKey { is_same_entry(left.get(key), right.get(key)) }
}

spec fn is_same_entry(left: Cell?, right: Cell?) -> Bool {
  a = left else return right is none
  right is some(b) and cells.is_same(a, b)
}

proof fn tables_join(
  merged: Table,
  left: Table,
  right: Table,
  plan: Plan,
  piece: Piece,
  a: [Row],
  b: [Row],
) {
  require is_table_of(left, plan, piece, a), is_table_of(right, plan, piece, b)
  require is_table_merge(merged, left, right)
  claim is_table_of(merged, plan, piece, a + b)

  prove every key: GroupKey { is_entry_of(merged.get(key), plan, piece, key, a + b) } by {
    entries_join(merged.get(key), left.get(key), right.get(key), plan, piece, key, a, b)
  }
}

proof fn entries_join(
  merged: Cell?,
  left: Cell?,
  right: Cell?,
  plan: Plan,
  piece: Piece,
  key: GroupKey,
  a: [Row],
  b: [Row],
) {
  require is_entry_of(left, plan, piece, key, a), is_entry_of(right, plan, piece, key, b)
  require is_entry_merge(merged, left, right)
  claim is_entry_of(merged, plan, piece, key, a + b)

  if piece.work is :tally(tally) {
    spec first = items_of(plan, tally, piece.grain, key, a)
    spec second = items_of(plan, tally, piece.grain, key, b)
    items_join(plan, tally, piece.grain, key, a, b)
    if merged is some(cell) and left is some(x) and right is some(y) {
      cells.merging_joins_items(tally.kind, cell, x, y, first, second)
    }
  }
}

proof fn items_join(plan: Plan, tally: Tally, grain: Grain, key: GroupKey, a: [Row], b: [Row]) {
  claim has_group(grain, key, a + b) == (has_group(grain, key, a) or has_group(grain, key, b))
  claim identical(
    items_of(plan, tally, grain, key, a + b),
    items_of(plan, tally, grain, key, a) + items_of(plan, tally, grain, key, b),
  )
  claim has_group(grain, key, a) or items_of(plan, tally, grain, key, a).is_empty()
  claim has_group(grain, key, b) or items_of(plan, tally, grain, key, b).is_empty()

  map_join(a, b, row => item_in_group(plan, tally, grain, key, row))
}

proof fn rows_decide_the_table(
  left: Table,
  right: Table,
  plan: Plan,
  piece: Piece,
  a: [Row],
  b: [Row],
) {
  require is_table_of(left, plan, piece, a),
    is_table_of(right, plan, piece, b),
    is_permutation(a, b)
  claim is_same_table(left, right)

  prove every key: GroupKey { is_same_entry(left.get(key), right.get(key)) } by {
    rows_decide_the_entry(left.get(key), right.get(key), plan, piece, key, a, b)
  }
}

proof fn rows_decide_the_entry(
  left: Cell?,
  right: Cell?,
  plan: Plan,
  piece: Piece,
  key: GroupKey,
  a: [Row],
  b: [Row],
) {
  require is_entry_of(left, plan, piece, key, a),
    is_entry_of(right, plan, piece, key, b),
    is_permutation(a, b)
  claim is_same_entry(left, right)

  permutation_has_same_items(a, b)
  if piece.work is :tally(tally) and left is some(x) and right is some(y) {
    spec first = a.map(row => item_in_group(plan, tally, piece.grain, key, row))
    spec second = b.map(row => item_in_group(plan, tally, piece.grain, key, row))
    permutation_map(a, b, row => item_in_group(plan, tally, piece.grain, key, row))
    present_ignores_order(first, second)
    cells.items_decide_the_cell(
      tally.kind,
      x,
      y,
      items_of(plan, tally, piece.grain, key, a),
      items_of(plan, tally, piece.grain, key, b),
    )
  }
}

proof fn present_ignores_order(a: [Item?], b: [Item?]) {
  require is_permutation(a, b)
  claim is_permutation(present(a), present(b))

  prove every x in present(a) + present(b) { present(a).count_of(x) == present(b).count_of(x) } by {
    permutation_count_of(a, b, some(x))
    present_keeps_counts(a, x)
    present_keeps_counts(b, x)
  }
}

proof fn present_keeps_counts(items: [Item?], x: Item) {
  claim present(items).count_of(x) == items.count_of(some(x))
}

proof fn one_more_row(
  after: Cell?,
  before: Cell?,
  added: Cell?,
  plan: Plan,
  piece: Piece,
  tally: Tally,
  key: GroupKey,
  done: [Row],
  row: Row,
) {
  require piece.work == :tally(tally), tally.source is :rows
  require is_entry_of(before, plan, piece, key, done)
  require is_cell_for(added, tally, item([], plan, tally, row))
  require is_added(after, before, added, tally, is_in_group(row, piece.grain, key))
  claim is_entry_of(after, plan, piece, key, done + [row])

  spec earlier = items_of(plan, tally, piece.grain, key, done)
  spec latest = items_of(plan, tally, piece.grain, key, [row])
  items_join(plan, tally, piece.grain, key, done, [row])
  prove identical(latest, present([item_in_group(plan, tally, piece.grain, key, row)]))
  if is_in_group(row, piece.grain, key) and after is some(cell) and added is some(more) {
    cells.merging_joins_items(
      tally.kind,
      cell,
      before else tally.kind.empty(),
      more,
      earlier,
      latest,
    )
  }
}

spec fn is_cell_for(cell: Cell?, tally: Tally, added: Item?) -> Bool {
  only = added else return cell is none
  cell is some(single) and is_cell_of(single, tally.kind, [only])
}

spec fn is_added(
  after: Cell?,
  before: Cell?,
  added: Cell?,
  tally: Tally,
  is_own_group: Bool,
) -> Bool {
  if not is_own_group { return identical(after, before) }
  is_entry_merge(after, before else tally.kind.empty(), added)
}
