// The small summaries that servers keep, and how two of them combine. An item is added to a cell by
// merging in a cell that holds only that item, so `merge` is all that has to ignore order.
import ./numbers { Number }
import ./values { Value }

part proofs/cells, proofs/items

pub type Kind = sum | least | greatest | podium | bag

pub type Cell =
  | sum(Number)
  | least(Number?)
  | greatest(Number?)
  | podium(Podium?)
  | bag(Map<Number, Int>)  // How many times each value was seen.
  | final(Value)           // A calculation's result, which can be sent on but not merged.

// The two highest scores. If they're equal, the leader is undefined.
pub data Podium { first: Number, second: Number?, leader: Value }

// What a row or a group adds to a tally.
pub data Item { score: Number, name: Value }

// Says what a cell has to hold for these items, with no word of merging or of their order.
// proofs/items.stet shows that merging keeps this true.
pub spec fn is_cell_of(cell: Cell, kind: Kind, items: [Item]) -> Bool {
  opaque
  match (kind, cell) {
    (:sum, :sum(sum)) => sum.stands_for(total_top(items), total_bottom(items))
    (:least, :least(least)) => is_ranked(least, items, items.size)
    (:greatest, :greatest(greatest)) => is_ranked(greatest, items, 1)
    (:podium, :podium(podium)) => is_podium_of(podium, items)
    (:bag, :bag(bag)) => every value: Number {
      times_seen(bag, value) == items.count(item => item.score == value)
    }
    else => false
  }
}

// The scores add up to total_top(items) / total_bottom(items).
spec fn total_top(items: [Item]) -> Int {
  last = items.last() else return 0
  rest = items[..items.size - 1]
  total_top(rest) * last.score.bottom() + last.score.top() * total_bottom(rest)
}

spec fn total_bottom(items: [Item]) -> Int {
  claim result > 0

  last = items.last() else return 1
  total_bottom(items[..items.size - 1]) * last.score.bottom()
}

// The highest score has the rank 1. If no item has this rank, the score has to be none.
spec fn is_ranked(score: Number?, items: [Item], rank: Int) -> Bool {
  found = score else return not (1 <= rank <= items.size)
  count_above(items, found) < rank <= count_from(items, found)
}

spec fn count_above(items: [Item], score: Number) -> Int {
  items.count(item => score.is_below(item.score))
}

spec fn count_from(items: [Item], score: Number) -> Int {
  items.count(item => not item.score.is_below(score))
}

spec fn is_podium_of(podium: Podium?, items: [Item]) -> Bool {
  Podium { first, second, leader } = podium else return items.is_empty()
  is_leader_right = if count_from(items, first) >= 2 {
    leader is :undefined
  } else {
    every item in items { item.score.is_below(first) or item.name == leader }
  }

  is_ranked(first, items, 1) and is_ranked(second, items, 2) and is_leader_right
}

pub fn Kind.empty(self) -> Cell {
  claim is_cell_of(result, self, [])

  match self {
    :sum => :sum(Number(0))
    :least => :least(none)
    :greatest => :greatest(none)
    :podium => :podium(none)
    :bag => :bag(Map())
  }
}

// Returns the cell for `copies` items that all have this score and name.
pub fn Kind.holding(self, score: Number, name: Value, copies: Int) -> Cell {
  require copies >= 1
  claim if copies == 1 { is_cell_of(result, self, [Item { score, name }]) }

  match self {
    :sum => :sum(score.multiply(Number(copies)))
    :least => :least(score)
    :greatest => :greatest(score)
    :podium if copies == 1 => :podium(Podium { first: score, second: none, leader: name })
    :podium => :podium(Podium { first: score, second: score, leader: :undefined })
    :bag => :bag(Map.of_pairs([(score, copies)]))
  }
}

// Says that `merged` is what `left` and `right` merge into. proofs/cells.stet has its laws.
pub spec fn is_merge(merged: Cell, left: Cell, right: Cell) -> Bool {
  match (merged, left, right) {
    (:sum(sum), :sum(a), :sum(b)) => is_sum(sum, a, b)
    (:least(least), :least(a), :least(b)) => is_least(least, a, b)
    (:greatest(greatest), :greatest(a), :greatest(b)) => is_greatest(greatest, a, b)
    (:podium(podium), :podium(a), :podium(b)) => is_top_two(podium, a, b)
    (:bag(bag), :bag(a), :bag(b)) => every value: Number {
      times_seen(bag, value) == times_seen(a, value) + times_seen(b, value)
    }
    else => false
  }
}

spec fn is_sum(sum: Number, a: Number, b: Number) -> Bool {
  sum.stands_for(a.top() * b.bottom() + b.top() * a.bottom(), a.bottom() * b.bottom())
}

spec fn is_least(least: Number?, left: Number?, right: Number?) -> Bool {
  a = left else return least == right
  b = right else return least == left
  least is some(kept) and (kept == a or kept == b) and not a.is_below(kept) and not b.is_below(kept)
}

spec fn is_greatest(greatest: Number?, left: Number?, right: Number?) -> Bool {
  a = left else return greatest == right
  b = right else return greatest == left
  greatest is some(kept)
    and (kept == a or kept == b)
    and not kept.is_below(a)
    and not kept.is_below(b)
}

spec fn is_top_two(podium: Podium?, left: Podium?, right: Podium?) -> Bool {
  a = left else return podium == right
  b = right else return podium == left
  kept = podium else return false
  if is_same_number(a.first, b.first) {
    return kept.first == a.first and kept.second == a.first and kept.leader is :undefined
  }

  (ahead, behind) = if b.first.is_below(a.first) { (a, b) } else { (b, a) }
  kept.first == ahead.first
    and kept.leader == ahead.leader
    and is_greatest(kept.second, ahead.second, behind.first)
}

spec fn is_same_number(a: Number, b: Number) -> Bool { not a.is_below(b) and not b.is_below(a) }

spec fn times_seen(counts: Map<Number, Int>, value: Number) -> Int { counts.get(value) else 0 }

pub fn Cell.merge(edit self, other: Cell) {
  claim is_merge(self, old self, other)

  match edit self {
    :sum(total) if other is :sum(more) => total = total.add(more)
    :least(least) if other is :least(rival) => least = lesser(least, rival)
    :greatest(greatest) if other is :greatest(rival) => greatest = greater(greatest, rival)
    :podium(podium) if other is :podium(rival) => podium = merge_podiums(podium, rival)
    :bag(counts) if other is :bag(more) => merge_bags(edit counts, more)
    :final(_) => panic("only one server finishes each place")
    else => panic("only cells of the same tally are merged")
  }
}

fn lesser(left: Number?, right: Number?) -> Number? {
  a = left else return right
  b = right else return left
  if b.is_less_than(a) { b } else { a }
}

fn greater(left: Number?, right: Number?) -> Number? {
  a = left else return right
  b = right else return left
  if a.is_less_than(b) { b } else { a }
}

fn merge_podiums(left: Podium?, right: Podium?) -> Podium? {
  a = left else return right
  b = right else return left
  if b.first.is_less_than(a.first) { return Podium { ..a, second: greater(a.second, b.first) } }
  if a.first.is_less_than(b.first) { return Podium { ..b, second: greater(b.second, a.first) } }
  Podium { first: a.first, second: a.first, leader: :undefined }
}

fn merge_bags(edit counts: Map<Number, Int>, more: Map<Number, Int>) {
  claim every value: Number {
    times_seen(counts, value) == times_seen(old counts, value) + times_seen(more, value)
  }

  for value, count in more { counts.get_or_insert(value, 0) += count }
}

// What a formula can ask of a complete cell.
pub type Reading = value | leader | lead | median

pub fn Cell.read(self, reading: Reading) -> Value {
  match (reading, self) {
    (:value, :final(value)) => value
    (:value, :sum(total)) => :number(total)
    (:value, :least(extreme) | :greatest(extreme)) => values.of_number(extreme)
    (:leader, :podium(podium)) => podium?.leader else :undefined
    (:lead, :podium(podium)) => values.of_number(lead(podium))
    (:median, :bag(counts)) => values.of_number(median(counts))
    else => panic("a cell is only asked for what its kind keeps")
  }
}

fn lead(podium: Podium?) -> Number? {
  Podium { first, second, .. } = try podium
  first.subtract(try second)
}

fn median(counts: Map<Number, Int>) -> Number? {
  total = counts.values().sum()
  if total == 0 { return none }

  var sorted = counts.keys()
  sorted.sort_with((a, b) => a.is_less_than(b))
  lower = value_at_rank(sorted, counts, (total - 1) / 2)
  upper = value_at_rank(sorted, counts, total / 2)
  lower.add(upper).divide(Number(2))
}

fn value_at_rank(sorted: [Number], counts: Map<Number, Int>, rank: Int) -> Number {
  var seen = 0
  for value in sorted {
    seen += counts[value]
    if seen > rank { return value }
  }

  panic("the rank is less than the number of values")
}

// Returns how many numbers and names it takes to send the cell.
pub fn Cell.size(self) -> Int {
  match self {
    :sum(_) | :least(_) | :greatest(_) | :final(_) => 1
    :podium(_) => 3
    :bag(counts) => 2 * counts.size
  }
}
