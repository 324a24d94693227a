// Finds the long parts of a plan's terms that only depend on a few columns, such as a list of
// towns. Those are worked out once for each group, and then looked up for its other rows.
import ./plan { Lookup, Piece, Plan, Tally, Term, Work }
import ./syntax { Grain, Schema }

// A step is one part of a term. Looking a value up takes about this many.
const steps_to_look_up = 8

// A lookup only pays if its term takes a good deal longer, since each group still has to work that
// out once, and store it.
const usual_most_steps = 4 * steps_to_look_up

// A place has many rows, but with other columns each row may be a group by itself, and then looking
// up is pure cost. So such a term has to be this many times as long, which keeps that cost small.
const margin_for_small_groups = 4

// `lookups` has the plan's so far, and `slots` has the positions there of one piece's.
type Finder {
  schema: read Schema,
  most_steps: Int,
  lookups: List<Lookup> = [],
  slots: List<Size> = [],
}

// What a term takes to work out for a row. `steps` is its `size`, less what its lookups save.
type Weight {
  parts: List<Weight>,
  columns: Grain,
  is_local: Bool,
  size: Int,
  steps: Int,
  is_looked_up: Bool,
}

// Returns a plan that means the same, and makes its tables sooner. A part of a term is looked up if
// it takes more than `most_steps`.
pub fn added_to(compiled: Plan, most_steps: Int = usual_most_steps) -> Plan {
  var quick = Plan(compiled.schema), finder = Finder { schema: compiled.schema, most_steps }
  for piece in compiled.pieces {
    work: Work = match piece.work {
      :tally(tally) => :tally(finder.shorten_tally(tally))
      :calculation(term, some(source)) => :calculation(finder.shorten(term), source)
      :calculation(_, none) => piece.work
    }

    _ = quick.add(Piece { ..piece, work, lookups: replace(edit finder.slots, []) })
  }

  quick.lookups = take finder.lookups
  quick.outputs = compiled.outputs
  quick
}

// Adds the item if it's new.
fn position_in<T: Equal>(edit known: List<T>, take item: T) -> Size {
  if known.find(item) is some(at) { return at }
  known.push(item)
  known.size - 1
}

fn Finder.shorten_tally(edit self, tally: Tally) -> Tally {
  Tally { ..tally, score: @shorten(tally.score), filter: @shorten(tally.filter) }
}

fn Finder.shorten(edit self, term: Term) -> Term { @replace_parts(term, @weigh(term)) }

fn Finder.replace_parts(edit self, term: Term, weight: Weight) -> Term {
  if weight.is_looked_up {
    at = position_in(edit @lookups, Lookup(term))
    return :lookup(position_in(edit @slots, at), @lookups[at].term)
  }

  parts = weight.parts
  match term {
    :constant(_) | :column(_) | :read(_, _) | :lookup(_, _) => term
    :unary(unary, operand) => :unary(unary, @replace_parts(operand, parts[0]))
    :binary(operator, left, right) => {
      :binary(operator, @replace_parts(left, parts[0]), @replace_parts(right, parts[1]))
    }
    :choice(condition, if_true, if_false) => :choice(
      @replace_parts(condition, parts[0]),
      @replace_parts(if_true, parts[1]),
      @replace_parts(if_false, parts[2]),
    )
  }
}

fn Finder.weigh(self, term: Term) -> Weight {
  parts: List<Weight> = match term {
    :constant(_) | :column(_) | :read(_, _) => []
    :unary(_, operand) => [@weigh(operand)]
    :binary(_, left, right) => [@weigh(left), @weigh(right)]
    :choice(condition, if_true, if_false) => [@weigh(condition), @weigh(if_true), @weigh(if_false)]
    :lookup(_, _) => panic("lookups are only added to a plan once")
  }

  var columns: Grain = if term is :column(column) { [column] } else { [] }
  for inner in parts { columns = syntax.union(columns, inner.columns) }
  is_local = term is not :read(_, _) and parts.all(inner => inner.is_local)
  (size, steps) = (1 + parts.sum(inner => inner.size), 1 + parts.sum(inner => inner.steps))

  // A lookup grows for as long as that takes no more columns.
  extends_one = parts.any(inner => inner.is_looked_up and inner.columns == columns)
  is_looked_up = is_local and (extends_one or @is_worth_a_lookup(columns, size, steps))
  Weight {
    parts,
    columns,
    is_local,
    size,
    steps: if is_looked_up { steps_to_look_up } else { steps },
    is_looked_up,
  }
}

fn Finder.is_worth_a_lookup(self, columns: Grain, size: Int, steps: Int) -> Bool {
  if columns.all(column => @schema.columns[column].role is :level) { return steps > @most_steps }

  // Nor may the term owe most of its size to the lookups inside it, which would be worked out again
  // for each of its groups.
  steps > margin_for_small_groups * @most_steps and 2 * steps > size
}
