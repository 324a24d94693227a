// The final calculation, which follows the plan's schedule a level at a time.
part of summary

// Finishes every place of this depth and below, and adds their formulas' values to `published`. The
// summary has to hold all the rows of each place of this depth that it has any rows of.
pub fn Summary.finish(edit self, plan: Plan, depth: Depth, edit published: Results) {
  require @tables.size == plan.pieces.size

  claim @finished_to == min(depth, old @finished_to) and @tables.size == plan.pieces.size

  // Nothing is read unless these places hold its groups whole.
  claim before table_of(piece: input) {
    input < plan.pieces.size and depth <= plan.schedule.steps[input].finished_at
  }

  // A formula is published when its places are finished, and at no other time.
  claim every formula, at in plan.outputs {
    if at < plan.pieces.size and depth <= plan.schedule.steps[at].finished_at < old @finished_to {
      published.has(formula)
    } else {
      identical(published.get(formula), (old published).get(formula))
    }
  }

  while @finished_to > depth {
    invariant @finished_to >= min(depth, old @finished_to), @finished_to <= old @finished_to

    @finish_level(plan, edit published)
  }
}

// Finishes the places one level up.
fn Summary.finish_level(edit self, plan: Plan, edit published: Results) {
  require @finished_to > 0, @tables.size == plan.pieces.size

  spec stage = (old @finished_to) - 1
  claim @finished_to == stage and @tables.size == plan.pieces.size
  claim before table_of(piece: input) { is_readable(plan, input, stage) }

  // It works out what's due, then publishes, and only then drops.
  claim any complete: List<Table> {
    is_computed(complete, old @tables, plan, stage)
      and is_published(published, old published, complete, plan, stage)
      and is_dropped(@tables, complete, plan, stage)
  }

  @finished_to -= 1
  compute_due(edit @tables, plan, @finished_to)
  publish_due(@tables, plan, @finished_to, edit published)
  drop_due(edit @tables, plan, @finished_to)
}

// The piece is finished, and hasn't been dropped.
spec fn is_readable(plan: Plan, piece: Size, stage: Int) -> Bool {
  piece < plan.pieces.size
    and plan.schedule.steps[piece].dropped_at <= stage <= plan.schedule.steps[piece].finished_at
}

// Just the pieces that are due have been worked out, each from the tables before it.
spec fn is_computed(held: [Table], before: [Table], plan: Plan, stage: Int) -> Bool {
  held.size == before.size == plan.pieces.size and every at, step in plan.schedule.steps {
    if step.computed_at == stage {
      identical(held[at], compute(held[..at], plan, plan.pieces[at]))
    } else {
      identical(held[at], before[at])
    }
  }
}

// Just the formulas that are due have been added, each with all of its groups.
spec fn is_published(
  published: Results,
  before: Results,
  held: [Table],
  plan: Plan,
  stage: Int,
) -> Bool {
  every formula: Size {
    if is_due(plan, formula, stage) and plan.outputs.get(formula) is some(at) {
      at < held.size
        and published.get(formula) is some(shown)
        and has_groups_added(shown, before.get(formula), held[at])
    } else {
      identical(published.get(formula), before.get(formula))
    }
  }
}

spec fn is_due(plan: Plan, formula: Size, stage: Int) -> Bool {
  plan.outputs.get(formula) is some(at)
    and at < plan.pieces.size
    and plan.schedule.steps[at].finished_at == stage
}

// No group that was published before is changed or lost.
spec fn has_groups_added(
  shown: Map<GroupKey, Value>,
  before: Map<GroupKey, Value>?,
  table: Table,
) -> Bool {
  every key: GroupKey {
    if table.get(key) is some(cell) {
      before?.get(key) is none and cell is :final(value) and shown.get(key) == value
    } else {
      shown.get(key) == before?.get(key)
    }
  }
}

spec fn is_dropped(held: [Table], before: [Table], plan: Plan, stage: Int) -> Bool {
  held.size == before.size == plan.pieces.size and every at, step in plan.schedule.steps {
    if step.dropped_at == stage { held[at].is_empty() } else { identical(held[at], before[at]) }
  }
}

fn compute_due(edit held: List<Table>, plan: Plan, stage: Depth) {
  require held.size == plan.pieces.size
  claim before table_of(piece: input) { is_readable(plan, input, stage) }
  claim is_computed(held, old held, plan, stage)

  for at, step in plan.schedule.steps {
    invariant every other, each in plan.schedule.steps {
      if other < at and each.computed_at == stage {
        identical(held[other], compute(held[..other], plan, plan.pieces[other]))
      } else {
        identical(held[other], (old held)[other])
      }
    }

    if step.computed_at == stage { held[at] = compute(held[..at], plan, plan.pieces[at]) }
  }
}

fn publish_due(held: [Table], plan: Plan, stage: Depth, edit published: Results) {
  claim is_published(published, old published, held, plan, stage)

  for formula, at in plan.outputs {
    invariant every other: Size {
      if not _rest.has(other)
          and is_due(plan, other, stage)
          and plan.outputs.get(other) is some(piece) {
        piece < held.size
          and published.get(other) is some(shown)
          and has_groups_added(shown, (old published).get(other), held[piece])
      } else {
        identical(published.get(other), (old published).get(other))
      }
    }

    if plan.schedule.steps[at].finished_at == stage {
      publish(held[at], edit published.get_or_insert(formula, Map()))
    }
  }
}

fn publish(table: Table, edit shown: Map<GroupKey, Value>) {
  claim has_groups_added(shown, old shown, table)

  for key, cell in table {
    invariant every other: GroupKey {
      if not _rest.has(other) and table.get(other) is some(done) {
        not (old shown).has(other) and done is :final(value) and shown.get(other) == value
      } else {
        shown.get(other) == (old shown).get(other)
      }
    }

    if shown.has(key) { panic("only one server finishes each place") }
    :final(value) = cell else panic("a formula is a calculation")
    shown[key] = value
  }
}

fn drop_due(edit held: List<Table>, plan: Plan, stage: Depth) {
  require held.size == plan.pieces.size
  claim is_dropped(held, old held, plan, stage)

  for at, step in plan.schedule.steps {
    if step.dropped_at == stage { held[at] = Table() }
  }
}
