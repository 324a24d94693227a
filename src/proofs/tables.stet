// A table depends only on what was added to it, and not on the order or on where it was merged.
part of tables

pub proof fn adding_joins_one(
  table: Table,
  before: Table,
  added: Cell?,
  kind: Kind,
  grain: Grain,
  done: [Contribution],
  next: Contribution,
) {
  require is_table_of(before, kind, grain, done),
    is_added(table, before, added, kind, grain, next.row)
  require if next.item is some(only) {
    added is some(cell) and is_cell_of(cell, kind, [only])
  } else {
    added is none
  }

  claim is_table_of(table, kind, grain, done + [next])

  prove every key: GroupKey { is_entry_of(table.get(key), kind, grain, key, done + [next]) } by {
    spec earlier = items_of(grain, key, done)
    spec latest = items_of(grain, key, [next])
    items_join(grain, key, done, [next])
    if is_in_group(next.row, grain, key) and table.get(key) is some(cell) and added is some(more) {
      cells.merging_joins_items(
        kind,
        cell,
        before.get(key) else kind.empty(),
        more,
        earlier,
        latest,
      )
    }
  }
}

pub proof fn merging_joins_all(
  merged: Table,
  left: Table,
  right: Table,
  kind: Kind,
  grain: Grain,
  a: [Contribution],
  b: [Contribution],
) {
  require is_table_of(left, kind, grain, a), is_table_of(right, kind, grain, b)
  require is_table_merge(merged, left, right)
  claim is_table_of(merged, kind, grain, a + b)

  prove every key: GroupKey { is_entry_of(merged.get(key), kind, grain, key, a + b) } by {
    items_join(grain, key, a, b)
    if merged.get(key) is some(cell) and left.get(key) is some(x) and right.get(key) is some(y) {
      cells.merging_joins_items(kind, cell, x, y, items_of(grain, key, a), items_of(grain, key, b))
    }
  }
}

pub proof fn order_is_ignored(
  left: Table,
  right: Table,
  kind: Kind,
  grain: Grain,
  a: [Contribution],
  b: [Contribution],
) {
  require is_table_of(left, kind, grain, a), is_table_of(right, kind, grain, b)
  require is_permutation(a, b)
  claim is_same_table(left, right)

  prove every key: GroupKey { is_same_entry(left.get(key), right.get(key)) } by {
    items_ignore_order(grain, key, a, b)
    if left.get(key) is some(x) and right.get(key) is some(y) {
      cells.items_decide_the_cell(kind, x, y, items_of(grain, key, a), items_of(grain, key, b))
    }
  }
}

// Says that two tables have the same groups, with equal values.
pub spec fn is_same_table(left: Table, right: Table) -> Bool {
  every key: GroupKey { is_same_entry(left.get(key), right.get(key)) }
}

spec fn is_same_entry(left: Cell?, right: Cell?) -> Bool {
  a = left else return right is none
  right is some(b) and cells.is_same(a, b)
}

proof fn items_join(grain: Grain, key: GroupKey, a: [Contribution], b: [Contribution]) {
  claim has_group(grain, key, a + b) == (has_group(grain, key, a) or has_group(grain, key, b))
  claim identical(items_of(grain, key, a + b), items_of(grain, key, a) + items_of(grain, key, b))
  claim has_group(grain, key, a) or items_of(grain, key, a).is_empty()
  claim has_group(grain, key, b) or items_of(grain, key, b).is_empty()

  map_join(a, b, each => item_in_group(grain, key, each))
}

proof fn items_ignore_order(grain: Grain, key: GroupKey, a: [Contribution], b: [Contribution]) {
  require is_permutation(a, b)
  claim has_group(grain, key, a) == has_group(grain, key, b)
  claim is_permutation(items_of(grain, key, a), items_of(grain, key, b))

  present_ignores_order(
    a.map(each => item_in_group(grain, key, each)),
    b.map(each => item_in_group(grain, key, each)),
  )
}

proof fn present_ignores_order(a: [Item?], b: [Item?]) {
  require is_permutation(a, b)
  claim is_permutation(present(a), present(b))

  // An item is there as many times on each side.
  prove every x in present(a) + present(b) { present(a).count_of(x) == present(b).count_of(x) } by {
    present_keeps_counts(a, x)

    // The prover can do without this, but the argument takes both sides.
    present_keeps_counts(b, x)
  }
}

proof fn present_keeps_counts(items: [Item?], x: Item) {
  claim present(items).count_of(x) == items.count_of(some(x))
}
