// A table has a cell for each group of rows.
import ./cells { Cell, Item, Kind, is_cell_of, is_merge }
import ./rows { GroupKey, Row, is_in_group }
import ./syntax { Grain }
import ./values { Value }

part proofs/tables

pub type Table = Map<GroupKey, Cell>

// A row, and what it adds to a tally unless it's left out.
pub spec data Contribution { row: Row, item: Item? }

// Says what a table has to hold, with no word of merging or of order. proofs/tables.stet shows that
// adding and merging keep this true.
pub spec fn is_table_of(table: Table, kind: Kind, grain: Grain, from: [Contribution]) -> Bool {
  opaque
  every key: GroupKey { is_entry_of(table.get(key), kind, grain, key, from) }
}

// There's a cell for each group that has a row, and for the country. It has the items of just that
// group's rows.
spec fn is_entry_of(
  entry: Cell?,
  kind: Kind,
  grain: Grain,
  key: GroupKey,
  from: [Contribution],
) -> Bool {
  cell = entry else return not has_group(grain, key, from)
  has_group(grain, key, from) and is_cell_of(cell, kind, items_of(grain, key, from))
}

spec fn has_group(grain: Grain, key: GroupKey, from: [Contribution]) -> Bool {
  (grain.is_empty() and key.is_empty()) or any each in from { is_in_group(each.row, grain, key) }
}

spec fn items_of(grain: Grain, key: GroupKey, from: [Contribution]) -> [Item] {
  present(from.map(each => item_in_group(grain, key, each)))
}

spec fn item_in_group(grain: Grain, key: GroupKey, each: Contribution) -> Item? {
  if is_in_group(each.row, grain, key) { each.item } else { none }
}

spec fn present(items: [Item?]) -> [Item] {
  items.flat_map(each => if each is some(found) { [found] } else { [] })
}

// The whole country is a group even if it has no rows.
pub fn new(kind: Kind, grain: Grain) -> Table {
  claim is_table_of(result, kind, grain, [])

  if grain.is_empty() { Map.of_pairs([(GroupKey(), kind.empty())]) } else { Table() }
}

// The row's group gets a cell even if nothing is added.
pub fn add(edit table: Table, kind: Kind, grain: Grain, row: [Value], added: Cell?) {
  claim is_added(table, old table, added, kind, grain, row)

  edit cell = table.get_or_insert_by(rows.key_of(row, grain), () => kind.empty())
  if added is some(more) { cell.merge(more) }
}

pub spec fn is_added(
  table: Table,
  before: Table,
  added: Cell?,
  kind: Kind,
  grain: Grain,
  row: [Value],
) -> Bool {
  every key: GroupKey {
    if is_in_group(row, grain, key) {
      is_entry_merge(table.get(key), before.get(key) else kind.empty(), added)
    } else {
      identical(table.get(key), before.get(key))
    }
  }
}

// No group is lost, made up or mixed with another. One that's on both sides has its cells merged.
pub spec fn is_table_merge(merged: Table, left: Table, right: Table) -> Bool {
  every key: GroupKey {
    is_entry_merge(merged.get(key), left.get(key), right.get(key))
  }
}

spec fn is_entry_merge(merged: Cell?, left: Cell?, right: Cell?) -> Bool {
  a = left else return identical(merged, right)
  b = right else return identical(merged, left)
  merged is some(cell) and is_merge(cell, a, b)
}

pub fn merge(edit table: Table, other: Table) {
  claim is_table_merge(table, old table, other)

  for key, cell in other {
    invariant every any_key: GroupKey {
      if _rest.has(any_key) {
        identical(table.get(any_key), (old table).get(any_key))
      } else {
        is_entry_merge(table.get(any_key), (old table).get(any_key), other.get(any_key))
      }
    }

    if edit table.get(key) is some(existing) { existing.merge(cell) } else { table[key] = cell }
  }
}
