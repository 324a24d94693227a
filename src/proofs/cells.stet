// The laws that let cells be merged in any order and any grouping. Those in items.stet only apply
// to cells that are known to hold some list of items. These apply to any cells, so they also cover
// the ones for which that isn't proved: a cell for several copies of an item, one that's made from
// other cells as a place is finished, and one that's read from a summary's file.
part of cells

// Neither cell has to come first.
pub proof fn merging_is_commutative(a: Cell, b: Cell, ab: Cell, ba: Cell) {
  require is_merge(ab, a, b), is_merge(ba, b, a)
  claim is_same(ab, ba)
}

// It doesn't matter which two of three cells meet first.
pub proof fn merging_is_associative(
  a: Cell,
  b: Cell,
  c: Cell,
  ab: Cell,
  bc: Cell,
  left: Cell,
  right: Cell,
) {
  require is_merge(ab, a, b), is_merge(left, ab, c)
  require is_merge(bc, b, c), is_merge(right, a, bc)
  claim is_same(left, right)

  // Only sums and podiums make new values as they merge, so each has a lemma.
  match (a, b, c, ab, bc, left, right) {
    (:sum(x), :sum(y), :sum(z), :sum(xy), :sum(yz), :sum(l), :sum(r)) =>
      sums_associate(x, y, z, xy, yz, l, r)
    (:podium(x), :podium(y), :podium(z), :podium(xy), :podium(yz), :podium(l), :podium(r)) =>
      podiums_associate(x, y, z, xy, yz, l, r)
    else => {}
  }
}

proof fn sums_associate(
  a: Number,
  b: Number,
  c: Number,
  ab: Number,
  bc: Number,
  left: Number,
  right: Number,
) {
  require is_sum(ab, a, b), is_sum(left, ab, c), is_sum(bc, b, c), is_sum(right, a, bc)
  claim is_same_number(left, right)

  spec top = a.top() * b.bottom() * c.bottom()
    + b.top() * a.bottom() * c.bottom()
    + c.top() * a.bottom() * b.bottom()
  spec bottom = a.bottom() * b.bottom() * c.bottom()
  prove left.top() * bottom * ab.bottom() == top * left.bottom() * ab.bottom()
  prove right.top() * bottom * bc.bottom() == top * right.bottom() * bc.bottom()
  both_stand_for(left, right, top, bottom)
}

proof fn both_stand_for(a: Number, b: Number, top: Int, bottom: Int) {
  require bottom > 0, a.stands_for(top, bottom), b.stands_for(top, bottom)
  claim is_same_number(a, b)
}

proof fn podiums_associate(
  a: Podium?,
  b: Podium?,
  c: Podium?,
  ab: Podium?,
  bc: Podium?,
  left: Podium?,
  right: Podium?,
) {
  require is_top_two(ab, a, b), is_top_two(left, ab, c)
  require is_top_two(bc, b, c), is_top_two(right, a, bc)
  claim is_same_podium(left, right)
}

// Says that two cells hold equal values.
pub spec fn is_same(left: Cell, right: Cell) -> Bool {
  match (left, right) {
    (:sum(a), :sum(b)) => is_same_number(a, b)
    (:least(a), :least(b)) => is_same_score(a, b)
    (:greatest(a), :greatest(b)) => is_same_score(a, b)
    (:podium(a), :podium(b)) => is_same_podium(a, b)
    (:bag(a), :bag(b)) => every value: Number { times_seen(a, value) == times_seen(b, value) }
    else => false
  }
}

spec fn is_same_score(left: Number?, right: Number?) -> Bool {
  a = left else return right is none
  right is some(b) and is_same_number(a, b)
}

spec fn is_same_podium(left: Podium?, right: Podium?) -> Bool {
  a = left else return right is none
  b = right else return false
  is_same_number(a.first, b.first) and is_same_score(a.second, b.second) and a.leader == b.leader
}
