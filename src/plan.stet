// What the compiler makes of a program: pieces, each of which is a table with a cell for each
// group. summary.stet runs a plan, and explain.stet prints one.
import ./cells { Kind, Reading }
import ./rows { GroupKey, Row, is_in_group }
import ./schedule { Schedule }
import ./syntax { Depth, Grain, Schema, fixes_place }
import ./values { Operator, Unary, Value }

// A piece only reads earlier ones, and has the step at its own position in the schedule. `outputs`
// has the piece for each formula that's shown. `lookups` has those of all the pieces, once each.
pub type Plan {
  pub readonly schema: Schema,
  pub readonly pieces: List<Piece> = [],
  pub readonly schedule: Schedule = Schedule(),
  pub outputs: Map<Size, Size> = Map(),
  pub lookups: List<Lookup> = [],
}
  claim @schedule.steps.size == @pieces.size

  // The schedule knows of everything that a piece reads.
  claim every at, piece in @pieces {
    every input: Size {
      if piece.work.reads(input) { @schedule.steps[at].inputs.has(input) }
    }
  }

  // A place only finishes a piece whose groups can't reach outside it.
  claim every at, piece in @pieces { fixes_place(piece.grain, @schedule.steps[at].finished_at) }

  // The same goes for the groups that it takes as items.
  claim every at, piece in @pieces {
    if piece.work.source() is some(source) {
      source < at and fixes_place(@pieces[source].grain, @schedule.steps[at].computed_at)
    }
  }

// Every group that has a row has a cell, even if no item passed the filter. So any piece can list
// the groups of its grain. `lookups` are the ones that its terms use, as positions among the
// plan's.
pub data Piece { name: Text, grain: Grain, work: Work, lookups: List<Size> = [] }

// A term that has one value for all the rows that are alike in these columns.
pub type Lookup { pub readonly columns: List<Size>, pub readonly term: Frozen<Term> }
  claim every piece: Size { not @term.reads(piece) }

// A tally can be merged. A calculation is made once for each group, from finished pieces, and takes
// its groups from another piece unless it's for the whole country.
pub type Work = tally(Tally) | calculation(Term, groups_from: Size?)

// `named_by` has the columns that name an item on a podium.
pub data Tally { kind: Kind, source: Source, score: Term, filter: Term, named_by: Grain = [] }

// Where a tally's items come from.
pub type Source =
  | rows
  | groups(Size)  // One for each of that piece's groups.
  | counted_rows(Size)  // As many for each group as that piece counted.
  | cells(Size)  // Those already in that piece's cells, which are merged. The score isn't used.

// An expression whose aggregates have been replaced by pieces.
pub type Term =
  | constant(Value)
  | column(Size)
  | read(Size, Reading)
  | unary(Unary, Term)
  | binary(Operator, Term, Term)
  | choice(condition: Term, if_true: Term, if_false: Term)
  // This means the same as its term, and is printed as that. But a plan that's run takes its value
  // from the piece's lookup in this slot. lookups.stet puts these in.
  | lookup(slot: Size, term: Frozen<Term>)

pub fn always() -> Term { :constant(:truth(true)) }

pub fn one() -> Term { :constant(values.whole(1)) }

pub fn Plan.new(take schema: Schema) -> Plan { Plan { schema } }

pub fn Lookup.new(take term: Term) -> Lookup {
  if not term.is_local() { panic("only a row's own columns are looked up") }
  Lookup { columns: term.columns(), term: Frozen.of(term) }
}

// Schedules the piece, and returns its position.
pub fn Plan.add(edit self, take piece: Piece) -> Size {
  claim result == (old @pieces).size and @pieces == old @pieces + [old piece]

  @schedule.add(piece.work.inputs(), @schema.depth_of(piece.grain), @item_depth(piece.work))
  @pieces.push(piece)
  @pieces.size - 1
}

// Returns the depth of the smallest place that's sure to hold each of this work's items whole.
pub fn Plan.item_depth(self, work: Work) -> Depth {
  if work.source() is some(source) { return @schema.depth_of(@pieces[source].grain) }
  if work is :tally(_) { @schema.row_depth() } else { 0 }
}

// Once a piece counts as finished in the places of some depth, any two rows of one of its groups
// are in the same place of that depth. So a server that has the whole place has the whole group.
pub proof fn finished_groups_are_whole(
  plan: Plan,
  at: Size,
  depth: Depth,
  key: GroupKey,
  a: Row,
  b: Row,
) {
  require at < plan.pieces.size, depth <= plan.schedule.steps[at].finished_at
  require is_in_group(a, plan.pieces[at].grain, key), is_in_group(b, plan.pieces[at].grain, key)
  claim every level in 0..depth { a.get(level) == b.get(level) }
}

pub fn Source.piece(self) -> Size? {
  match self {
    :rows => none
    :groups(piece) | :counted_rows(piece) | :cells(piece) => piece
  }
}

// Returns the piece whose groups this work goes through, or none for rows or the whole country.
pub fn Work.source(self) -> Size? {
  match self {
    :tally(tally) => tally.source.piece()
    :calculation(_, groups_from) => groups_from
  }
}

pub spec fn Work.reads(self, piece: Size) -> Bool {
  @source() == piece or match self {
    :tally(tally) => tally.score.reads(piece) or tally.filter.reads(piece)
    :calculation(term, _) => term.reads(piece)
  }
}

pub spec fn Term.reads(self, piece: Size) -> Bool {
  match self {
    :constant(_) | :column(_) => false
    :read(input, _) => input == piece
    :unary(_, operand) => operand.reads(piece)
    :lookup(_, term) => term.reads(piece)
    :binary(_, left, right) => left.reads(piece) or right.reads(piece)
    :choice(condition, if_true, if_false) => {
      condition.reads(piece) or if_true.reads(piece) or if_false.reads(piece)
    }
  }
}

pub fn Work.inputs(self) -> List<Size> {
  claim every piece: Size { result.has(piece) == @reads(piece) }

  var inputs = match self {
    :tally(tally) => tally.score.pieces() + tally.filter.pieces()
    :calculation(term, _) => term.pieces()
  }

  if @source() is some(source) { inputs.push(source) }
  inputs
}

pub fn Term.pieces(self) -> List<Size> {
  claim every piece: Size { result.has(piece) == @reads(piece) }

  var found = List<Size>()
  @add_pieces(edit found)
  found
}

fn Term.add_pieces(self, edit found: List<Size>) {
  claim every piece: Size {
    found.has(piece) == ((old found).has(piece) or @reads(piece))
  }

  match self {
    :constant(_) | :column(_) => {}
    :read(piece, _) => found.push_unique(piece)
    :unary(_, operand) => operand.add_pieces(edit found)
    :lookup(_, term) => term.add_pieces(edit found)
    :binary(_, left, right) => {
      left.add_pieces(edit found)
      right.add_pieces(edit found)
    }
    :choice(condition, if_true, if_false) => {
      condition.add_pieces(edit found)
      if_true.add_pieces(edit found)
      if_false.add_pieces(edit found)
    }
  }
}

pub fn Term.columns(self) -> List<Size> {
  var found = List<Size>()
  @visit(part => if part is :column(column) { found.push_unique(column) })
  found
}

pub fn Term.size(self) -> Int {
  var size = 0
  @visit(_ => size += 1)
  size
}

// Returns whether one row is enough to work the term out.
pub fn Term.is_local(self) -> Bool { @pieces().is_empty() }

// Calls `look` on the term and on everything inside it.
pub fn Term.visit(self, look: fn(Term)) {
  look(self)
  match self {
    :constant(_) | :column(_) | :read(_, _) => {}
    :unary(_, operand) => operand.visit(look)
    :lookup(_, term) => term.visit(look)
    :binary(_, left, right) => {
      left.visit(look)
      right.visit(look)
    }
    :choice(condition, if_true, if_false) => {
      condition.visit(look)
      if_true.visit(look)
      if_false.visit(look)
    }
  }
}

// This and `binary` work out an operator on constants at once.
pub fn unary(operator: Unary, take operand: Term) -> Term {
  if operand is :constant(value) {
    :constant(operator.apply(value))
  } else {
    :unary(operator, operand)
  }
}

pub fn binary(operator: Operator, take left: Term, take right: Term) -> Term {
  if left is :constant(a) and right is :constant(b) { return :constant(operator.apply(a, b)) }
  :binary(operator, left, right)
}

pub fn both(take left: Term, take right: Term) -> Term {
  if left == always() { return right }
  if right == always() { return left }
  binary(:both, left, right)
}

pub fn product(take left: Term, take right: Term) -> Term {
  if left == one() { return right }
  if right == one() { return left }
  binary(:times, left, right)
}

pub fn quotient(take left: Term, take right: Term) -> Term {
  if right == one() { left } else { binary(:divided_by, left, right) }
}
