// Scores are sixths in a small range, so that ties and fractions are both common.
type Sixths = Int where -9 <= it <= 9
type Copies = Int where 1 <= it <= 3

fn score(sixths: Int) -> Number { Number(sixths).divide(Number(6)) else panic("6 isn't zero") }

// Each item is named by its position.
fn cell_of(kind: Kind, scores: [Int]) -> Cell {
  var cell = kind.empty()
  for at, each in scores { cell.merge(kind.holding(Number(each), values.whole(at), 1)) }
  cell
}

test "any grouping and order of merges gives the same cell" (
  kind: Kind,
  scores: List<Sixths>,
  picks: List<(u8, u8)>,
) {
  var pool = List<Cell>(), expected = kind.empty()
  for at, sixths in scores {
    pool.push(kind.holding(score(sixths), values.whole(at), 1))
    expected.merge(pool[at])
  }

  for (from, to) in picks {
    pool.push(kind.empty())
    moved = pool.swap_remove(Int(from) % pool.size)
    if pool.is_empty() { pool.push(moved) } else { pool[Int(to) % pool.size].merge(moved) }
  }

  var merged = kind.empty()
  for _, cell in reverse pool { merged.merge(cell) }
  expect merged == expected
}

test "copies count as separate items" (kind: Kind, sixths: Sixths, copies: Copies) {
  var expected = kind.empty()
  for _ in 0..copies {
    expected.merge(kind.holding(score(sixths), values.text("Ana"), 1))
  }

  expect kind.holding(score(sixths), values.text("Ana"), copies) == expected
}

test "readings agree with a sorted list" (scores: List<Sixths>) {
  items = scores.map(each => Int(each))
  sorted = items.sorted()
  size = sorted.size
  if size < 2 { return }

  (first, second) = (sorted[size - 1], sorted[size - 2])
  leader = if first == second { Value.undefined } else { values.whole(items.find(first) else -1) }
  middle = Number(sorted[(size - 1) / 2] + sorted[size / 2]).divide(Number(2))
  expect cell_of(:sum, items).read(:value) == values.whole(sorted.sum())
  expect cell_of(:least, items).read(:value) == values.whole(sorted[0])
  expect cell_of(:greatest, items).read(:value) == values.whole(first)
  expect cell_of(:podium, items).read(:lead) == values.whole(first - second)
  expect cell_of(:podium, items).read(:leader) == leader
  expect cell_of(:bag, items).read(:median) == values.of_number(middle)
}

test "with no items only a sum is defined, and with one there's no lead" {
  expect cell_of(:sum, []).read(:value) == values.whole(0)
  expect cell_of(each(:least, :greatest), []).read(:value) == :undefined
  expect cell_of(:podium, []).read(each(:leader, :lead)) == :undefined
  expect cell_of(:bag, []).read(:median) == :undefined
  expect cell_of(:podium, [7]).read(:leader) == values.whole(0)
  expect cell_of(:podium, [7]).read(:lead) == :undefined
}
