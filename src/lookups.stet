// Finds the long parts of a plan's terms that only depend on a few columns, such as a list of
// towns. Those are worked out once for each group, and then looked up for its other rows.
import ./plan { Lookup, Piece, Plan, Tally, Term, Work }
import ./syntax { Grain, Schema }

// A step is one part of a term. Looking a value up takes about this many.
const steps_to_look_up = 8

// `found` has the lookups of one piece.
type Finder { schema: read Schema, most_steps: Int, found: List<Lookup> = [] }

// What a term takes to work out for a row. `steps` is its `size`, less what its lookups save.
type Weight {
  parts: List<Weight>,
  columns: Grain,
  is_local: Bool,
  size: Int,
  steps: Int,
  is_looked_up: Bool,
}

// Returns a plan that makes the same tables sooner. It's only for running, and can't be printed.
pub fn added_to(compiled: Plan, most_steps: Int = 32) -> Plan {
  var quick = Plan(compiled.schema)
  for piece in compiled.pieces {
    var finder = Finder { schema: compiled.schema, most_steps }
    work: Work = match piece.work {
      :tally(tally) => :tally(finder.shorten_tally(tally))
      :calculation(term, some(source)) => :calculation(finder.shorten(term), source)
      :calculation(_, none) => piece.work
    }

    lookups = finder.found.map(lookup => position_in(edit quick.lookups, lookup))
    _ = quick.add(Piece { ..piece, work, lookups })
  }

  quick.outputs = compiled.outputs
  quick
}

// Adds the lookup if it's new.
fn position_in(edit known: List<Lookup>, lookup: Lookup) -> Size {
  if known.find(lookup) is some(at) { return at }
  known.push(lookup)
  known.size - 1
}

fn Finder.shorten_tally(edit self, tally: Tally) -> Tally {
  Tally { ..tally, score: @shorten(tally.score), filter: @shorten(tally.filter) }
}

fn Finder.shorten(edit self, term: Term) -> Term { @replace_parts(term, @weigh(term)) }

fn Finder.replace_parts(edit self, term: Term, weight: Weight) -> Term {
  if weight.is_looked_up {
    at = position_in(edit @found, Lookup(term))
    return :column(@schema.columns.size + at)
  }

  parts = weight.parts
  match term {
    :constant(_) | :column(_) | :read(_, _) => term
    :unary(unary, operand) => :unary(unary, @replace_parts(operand, parts[0]))
    :binary(operator, left, right) => {
      :binary(operator, @replace_parts(left, parts[0]), @replace_parts(right, parts[1]))
    }
    :choice(condition, if_true, if_false) => :choice(
      @replace_parts(condition, parts[0]),
      @replace_parts(if_true, parts[1]),
      @replace_parts(if_false, parts[2]),
    )
  }
}

fn Finder.weigh(self, term: Term) -> Weight {
  parts: List<Weight> = match term {
    :constant(_) | :column(_) | :read(_, _) => []
    :unary(_, operand) => [@weigh(operand)]
    :binary(_, left, right) => [@weigh(left), @weigh(right)]
    :choice(condition, if_true, if_false) => [@weigh(condition), @weigh(if_true), @weigh(if_false)]
  }

  var columns: Grain = if term is :column(column) { [column] } else { [] }
  for inner in parts { columns = syntax.union(columns, inner.columns) }
  is_local = term is not :read(_, _) and parts.all(inner => inner.is_local)
  (size, steps) = (1 + parts.sum(inner => inner.size), 1 + parts.sum(inner => inner.steps))

  // A lookup grows for as long as that takes no more columns. With other columns than levels, each
  // row may be a group by itself. So such a term has to be longer, and not owe most of its length
  // to the lookups inside it, which would be worked out again for every group.
  extends_one = parts.any(inner => inner.is_looked_up and inner.columns == columns)
  is_geographic = columns.all(column => @schema.columns[column].role is :level)
  is_worth_one = if is_geographic {
    steps > @most_steps
  } else {
    steps > 4 * @most_steps and 2 * steps > size
  }

  is_looked_up = is_local and (extends_one or is_worth_one)
  Weight {
    parts,
    columns,
    is_local,
    size,
    steps: if is_looked_up { steps_to_look_up } else { steps },
    is_looked_up,
  }
}
