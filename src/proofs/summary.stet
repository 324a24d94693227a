// However rows are divided, and in whatever order their summaries are merged, the outcome is the
// summary of them all.
part of summary

// Summarizing two lots of rows and merging them equals summarizing them together, in any order.
pub fn dividing_changes_nothing(
  plan: Plan,
  a: [Row],
  b: [Row],
  together: [Row],
) -> ProofOnly<Bool> {
  claim if is_permutation(a + b, together) { result }

  var memo = Memo(plan)
  var merged = summarize(edit memo, a)
  spec first = merged
  second = summarize(edit memo, b)
  merged.merge(second)
  whole = summarize(edit memo, together)
  proof merging_joins_rows(plan, merged, first, second, a, b)
  prove if is_permutation(a + b, together) { is_same_summary(merged, whole) } by {
    rows_decide_the_summary(plan, merged, whole, a + b, together)
  }

  proof_only(is_same_summary(merged, whole))
}

// Either side may itself have come from merging, so this covers any tree of servers.
pub proof fn merging_joins_rows(
  plan: Plan,
  merged: Summary,
  left: Summary,
  right: Summary,
  a: [Row],
  b: [Row],
) {
  require left.is_summary_of(plan, a), right.is_summary_of(plan, b), merged.is_merge_of(left, right)
  claim merged.is_summary_of(plan, a + b)

  prove every at, piece in plan.pieces {
    is_local_table(merged.tables[at], plan, piece, a + b)
  } by {
    if piece.work is :tally(tally) and tally.source is :rows {
      spec first = contributions([], plan, piece, tally, a)
      spec second = contributions([], plan, piece, tally, b)
      prove identical(contributions([], plan, piece, tally, a + b), first + second)
      tables.merging_joins_all(
        merged.tables[at],
        left.tables[at],
        right.tables[at],
        tally.kind,
        piece.grain,
        first,
        second,
      )
    }
  }
}

// Two summaries of the same rows have the same groups, with the same values.
pub proof fn rows_decide_the_summary(
  plan: Plan,
  left: Summary,
  right: Summary,
  a: [Row],
  b: [Row],
) {
  require left.is_summary_of(plan, a), right.is_summary_of(plan, b), is_permutation(a, b)
  claim is_same_summary(left, right)

  prove every at, piece in plan.pieces {
    tables.is_same_table(left.tables[at], right.tables[at])
  } by {
    if piece.work is :tally(tally) and tally.source is :rows {
      tables.order_is_ignored(
        left.tables[at],
        right.tables[at],
        tally.kind,
        piece.grain,
        contributions([], plan, piece, tally, a),
        contributions([], plan, piece, tally, b),
      )
    }
  }
}

spec fn is_same_summary(left: Summary, right: Summary) -> Bool {
  left.finished_to == right.finished_to
    and left.tables.size == right.tables.size
    and every at, table in left.tables { tables.is_same_table(table, right.tables[at]) }
}
