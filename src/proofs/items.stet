// However many cells are merged, and in whatever order, the outcome is the cell of all their items.
part of cells

pub proof fn merging_joins_items(
  kind: Kind,
  merged: Cell,
  left: Cell,
  right: Cell,
  a: [Item],
  b: [Item],
) {
  require is_cell_of(left, kind, a), is_cell_of(right, kind, b), is_merge(merged, left, right)
  claim is_cell_of(merged, kind, a + b)

  match (merged, left, right) {
    (:sum(sum), :sum(x), :sum(y)) => sums_join(sum, x, y, a, b)
    (:least(least), :least(x), :least(y)) => least_joins(least, x, y, a, b)
    (:greatest(greatest), :greatest(x), :greatest(y)) => greatest_joins(greatest, x, y, a, b)
    (:podium(podium), :podium(x), :podium(y)) => podiums_join(podium, x, y, a, b)
    else => {}
  }
}

// The same items in another order give a cell with the same values.
pub proof fn items_decide_the_cell(kind: Kind, left: Cell, right: Cell, a: [Item], b: [Item]) {
  require is_cell_of(left, kind, a), is_cell_of(right, kind, b), is_permutation(a, b)
  claim is_same(left, right)

  // A total doesn't depend on the order, and nor does the score at any rank.
  match (left, right) {
    (:sum(_), :sum(_)) => totals_ignore_order(a, b)
    (:least(x), :least(y)) => rank_decides_score(x, y, a, b, a.size)
    (:greatest(x), :greatest(y)) => rank_decides_score(x, y, a, b, 1)
    (:podium(some(x)), :podium(some(y))) => items_decide_the_podium(x, y, a, b)
    else => {}
  }
}

// A leader is named only if every other item has a lower score, and is then always named.
pub proof fn only_an_outright_winner_leads(cell: Cell, items: [Item], best: Size, other: Size) {
  require is_cell_of(cell, :podium, items), best < items.size, other < items.size
  require every item in items { not items[best].score.is_below(item.score) }
  claim if other != best and not items[other].score.is_below(items[best].score) {
    cell.read(:leader) is :undefined
  }

  claim if every at, item in items { at == best or item.score.is_below(items[best].score) } {
    cell.read(:leader) == items[best].name
  }

  if cell is :podium(some(podium)) {
    counts_fall(items, podium.first, items[best].score)
    counts_fall(items, items[best].score, podium.first)
  }
}

proof fn totals_join(a: [Item], b: [Item]) {
  claim total_bottom(a + b) == total_bottom(a) * total_bottom(b)
  claim total_top(a + b) == total_top(a) * total_bottom(b) + total_top(b) * total_bottom(a)

  if not b.is_empty() {
    totals_join(a, b[..b.size - 1])
    prove identical((a + b)[..(a + b).size - 1], a + b[..b.size - 1])
  }
}

proof fn sums_join(sum: Number, x: Number, y: Number, a: [Item], b: [Item]) {
  require x.stands_for(total_top(a), total_bottom(a)), y.stands_for(total_top(b), total_bottom(b))
  require is_sum(sum, x, y)
  claim sum.stands_for(total_top(a + b), total_bottom(a + b))

  totals_join(a, b)
  fractions_add(sum, x, y, total_top(a), total_bottom(a), total_top(b), total_bottom(b))
}

proof fn fractions_add(sum: Number, x: Number, y: Number, p: Int, q: Int, r: Int, s: Int) {
  require x.stands_for(p, q), y.stands_for(r, s), is_sum(sum, x, y)
  claim sum.stands_for(p * s + r * q, q * s)

  spec bottoms = x.bottom() * y.bottom()
  spec tops = x.top() * y.bottom() + y.top() * x.bottom()
  same_ratio(sum, tops, bottoms, p * s + r * q, q * s)
}

proof fn same_ratio(number: Number, p: Int, q: Int, r: Int, s: Int) {
  require q > 0, number.stands_for(p, q), p * s == r * q
  claim number.stands_for(r, s)

  prove number.top() * q * s == p * number.bottom() * s
}

// Any item can be moved to the end.
proof fn totals_without(items: [Item], at: Int) {
  require 0 <= at < items.size
  claim total_bottom(items) == total_bottom(items.without(at)) * items[at].score.bottom()
  claim total_top(items)
    == total_top(items.without(at)) * items[at].score.bottom()
      + items[at].score.top() * total_bottom(items.without(at))

  totals_join(items[..at + 1], items[at + 1..])
  totals_join(items[..at], items[at + 1..])
  prove identical(items[..at + 1] + items[at + 1..], items)
  prove identical(items[..at] + items[at + 1..], items.without(at))
}

proof fn totals_ignore_order(a: [Item], b: [Item]) {
  require is_permutation(a, b)
  claim total_top(a) == total_top(b) and total_bottom(a) == total_bottom(b)
  decreases a.size

  if a.last() is some(last) and b.find_where(item => identical(item, last)) is some(at) {
    totals_ignore_order(a[..a.size - 1], b.without(at))
    totals_without(b, at)
  }
}

// The higher the score, the fewer items reach it.
proof fn counts_fall(items: [Item], low: Number, high: Number) {
  claim 0 <= count_above(items, low) <= count_from(items, low) <= items.size
  claim 0 <= count_above(items, high) <= count_from(items, high) <= items.size
  claim if low.is_below(high) { count_from(items, high) <= count_above(items, low) }
  claim if not high.is_below(low) {
    count_above(items, high) <= count_above(items, low)
      and count_from(items, high) <= count_from(items, low)
  }
}

proof fn counts_join(a: [Item], b: [Item], score: Number) {
  claim count_above(a + b, score) == count_above(a, score) + count_above(b, score)
  claim count_from(a + b, score) == count_from(a, score) + count_from(b, score)
}

proof fn least_joins(least: Number?, x: Number?, y: Number?, a: [Item], b: [Item]) {
  require is_ranked(x, a, a.size), is_ranked(y, b, b.size), is_least(least, x, y)
  claim is_ranked(least, a + b, a.size + b.size)

  if least is some(kept) {
    counts_join(a, b, kept)
    counts_fall(a, kept, x else kept)
    counts_fall(b, kept, y else kept)
  }
}

proof fn greatest_joins(greatest: Number?, x: Number?, y: Number?, a: [Item], b: [Item]) {
  require is_ranked(x, a, 1), is_ranked(y, b, 1), is_greatest(greatest, x, y)
  claim is_ranked(greatest, a + b, 1)

  if greatest is some(kept) {
    counts_join(a, b, kept)
    counts_fall(a, x else kept, kept)
    counts_fall(b, y else kept, kept)
  }
}

proof fn podiums_join(podium: Podium?, x: Podium?, y: Podium?, a: [Item], b: [Item]) {
  require is_podium_of(x, a), is_podium_of(y, b), is_top_two(podium, x, y)
  claim is_podium_of(podium, a + b)

  if podium is some(kept) and x is some(left) and y is some(right) {
    counts_join(a, b, kept.first)
    counts_join(a, b, kept.second else kept.first)
    if is_same_number(left.first, right.first) {
      counts_fall(b, left.first, right.first)
      counts_fall(b, right.first, left.first)
    } else if right.first.is_below(left.first) {
      one_side_is_ahead(kept, left, right, a, b)
    } else {
      one_side_is_ahead(kept, right, left, b, a)
    }
  }
}

proof fn one_side_is_ahead(kept: Podium, ahead: Podium, behind: Podium, a: [Item], b: [Item]) {
  require is_podium_of(ahead, a), is_podium_of(behind, b), behind.first.is_below(ahead.first)
  require is_greatest(kept.second, ahead.second, behind.first)
  claim count_above(b, ahead.first) == 0 and count_from(b, ahead.first) == 0
  claim every item in b { item.score.is_below(ahead.first) }
  claim kept.second is some(second)
    and count_above(a, second) + count_above(b, second) < 2
    and count_from(a, second) + count_from(b, second) >= 2

  counts_fall(b, behind.first, ahead.first)
  if kept.second is some(second) {
    counts_fall(b, behind.first, second)
    counts_fall(a, ahead.second else second, second)
    counts_fall(a, second, ahead.first)
  }
}

proof fn rank_decides_score(x: Number?, y: Number?, a: [Item], b: [Item], rank: Int) {
  require is_ranked(x, a, rank), is_ranked(y, b, rank), is_permutation(a, b)
  claim is_same_score(x, y)

  if y is some(right) {
    counts_fall(a, x else right, right)
    counts_fall(a, right, x else right)
  }
}

proof fn items_decide_the_podium(x: Podium, y: Podium, a: [Item], b: [Item]) {
  require is_podium_of(x, a), is_podium_of(y, b), is_permutation(a, b)
  claim is_same_podium(x, y)

  rank_decides_score(x.first, y.first, a, b, 1)

  // The prover can do without the first of these, but the argument goes both ways.
  counts_fall(a, x.first, y.first)
  counts_fall(a, y.first, x.first)
}
