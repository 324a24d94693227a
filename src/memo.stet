// Remembers the values of a plan's lookups, from row to row and from file to file.
part of summary

// A lookup by a column of numbers may have another group for every row.
const most_remembered = 250_000

// `known` is by the lookup's position in the plan, and the group.
pub type Memo { pub readonly plan: read Plan, known: Map<(Size, GroupKey), Value> = Map() }
  claim every key, value in @known { value == work_out(@plan, key.0, key.1) }

pub fn Memo.new(plan: Plan) -> Memo { Memo { plan } }

// Returns a row's value for each of a piece's lookups, in the order of their slots.
fn Memo.values_for(edit self, lookups: [Size], row: [Value]) -> List<Value> {
  claim identical(@plan, old @plan) and result == fresh_values(@plan, lookups, row)

  var found = List<Value>()
  for lookup in lookups { found.push(@look_up(lookup, group_in(@plan, lookup, row))) }
  found
}

// What `values_for` has to return, whichever rows came before.
spec fn fresh_values(plan: Plan, lookups: [Size], row: [Value]) -> [Value] {
  claim result.size == lookups.size

  lookup = lookups.last() else return []
  fresh_values(plan, lookups[..lookups.size - 1], row)
    + [work_out(plan, lookup, group_in(plan, lookup, row))]
}

fn Memo.look_up(edit self, lookup: Size, take group: GroupKey) -> Value {
  claim identical(@plan, old @plan) and result == work_out(@plan, lookup, old group)

  key = (lookup, group)
  if @known.get(key) is some(value) { return value }

  if @known.size >= most_remembered { @known.clear() }
  value = work_out(@plan, lookup, key.1)
  @known[key] = value
  value
}

fn group_in(plan: Plan, lookup: Size, row: [Value]) -> GroupKey {
  rows.key_of(row, plan.lookups[lookup].columns)
}

fn work_out(plan: Plan, lookup: Size, group: GroupKey) -> Value {
  Lookup { columns, term } = plan.lookups[lookup]
  Scope { earlier: [], plan, row: as_row(plan, columns, group), looked_up: [] }.evaluate(term)
}
