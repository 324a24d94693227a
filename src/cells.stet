// The small summaries that servers keep, and how two of them combine. An item is added to a cell by
// merging in a cell that holds only that item, so `merge` is all that has to ignore order.
import ./numbers { Number }
import ./values { Value }

pub type Kind = sum | least | greatest | podium | bag

pub type Cell =
  | sum(Number)
  | least(Number?)
  | greatest(Number?)
  | podium(Podium?)
  | bag(Map<Number, Int>)  // How many times each value was seen.

// The two highest scores. If they're equal, the leader is undefined.
pub data Podium { first: Number, second: Number?, leader: Value }

pub fn Kind.empty(self) -> Cell {
  match self {
    :sum => :sum(Number(0))
    :least => :least(none)
    :greatest => :greatest(none)
    :podium => :podium(none)
    :bag => :bag(Map())
  }
}

// Returns the cell for `copies` items that all have this score and name.
pub fn Kind.holding(self, score: Number, name: Value, copies: Int) -> Cell {
  require copies >= 1

  match self {
    :sum => :sum(score.multiply(Number(copies)))
    :least => :least(score)
    :greatest => :greatest(score)
    :podium if copies == 1 => :podium(Podium { first: score, second: none, leader: name })
    :podium => :podium(Podium { first: score, second: score, leader: :undefined })
    :bag => :bag(Map.of_pairs([(score, copies)]))
  }
}

pub fn Cell.merge(edit self, other: Cell) {
  match edit self {
    :sum(total) if other is :sum(more) => total = total.add(more)
    :least(least) if other is :least(rival) => least = lesser(least, rival)
    :greatest(greatest) if other is :greatest(rival) => greatest = greater(greatest, rival)
    :podium(podium) if other is :podium(rival) => podium = merge_podiums(podium, rival)
    :bag(counts) if other is :bag(more) => merge_bags(edit counts, more)
    else => panic("only cells of the same tally are merged")
  }
}

fn lesser(left: Number?, right: Number?) -> Number? {
  a = left else return right
  b = right else return left
  if b.is_less_than(a) { b } else { a }
}

fn greater(left: Number?, right: Number?) -> Number? {
  a = left else return right
  b = right else return left
  if a.is_less_than(b) { b } else { a }
}

fn merge_podiums(left: Podium?, right: Podium?) -> Podium? {
  a = left else return right
  b = right else return left
  if b.first.is_less_than(a.first) { return Podium { ..a, second: greater(a.second, b.first) } }
  if a.first.is_less_than(b.first) { return Podium { ..b, second: greater(b.second, a.first) } }
  Podium { first: a.first, second: a.first, leader: :undefined }
}

fn merge_bags(edit counts: Map<Number, Int>, more: Map<Number, Int>) {
  for value, count in more { counts.get_or_insert(value, 0) += count }
}

// What a formula can ask of a complete cell.
pub type Reading = value | leader | lead | median

pub fn Cell.read(self, reading: Reading) -> Value {
  match (reading, self) {
    (:value, :sum(total)) => :number(total)
    (:value, :least(extreme) | :greatest(extreme)) => values.of_number(extreme)
    (:leader, :podium(podium)) => podium?.leader else :undefined
    (:lead, :podium(podium)) => values.of_number(lead(podium))
    (:median, :bag(counts)) => values.of_number(median(counts))
    else => panic("a cell is only asked for what its kind keeps")
  }
}

fn lead(podium: Podium?) -> Number? {
  Podium { first, second, .. } = try podium
  first.subtract(try second)
}

fn median(counts: Map<Number, Int>) -> Number? {
  total = counts.values().sum()
  if total == 0 { return none }

  var sorted = counts.keys()
  sorted.sort_with((a, b) => a.is_less_than(b))
  lower = value_at_rank(sorted, counts, (total - 1) / 2)
  upper = value_at_rank(sorted, counts, total / 2)
  lower.add(upper).divide(Number(2))
}

fn value_at_rank(sorted: [Number], counts: Map<Number, Int>, rank: Int) -> Number {
  var seen = 0
  for value in sorted {
    seen += counts[value]
    if seen > rank { return value }
  }

  panic("the rank is less than the number of values")
}

// Returns how many numbers and names it takes to send the cell.
pub fn Cell.size(self) -> Int {
  match self {
    :sum(_) | :least(_) | :greatest(_) => 1
    :podium(_) => 3
    :bag(counts) => 2 * counts.size
  }
}
