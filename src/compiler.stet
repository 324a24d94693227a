// Turns a checked program into a plan. Each aggregate becomes one or more tallies that can be
// merged, and everything else, such as a percentage's division, waits until those are finished.
import ./cells { Kind, Reading }
import ./plan { Piece, Plan, Tally, Term, Work, always, both, one, product, quotient }
import ./syntax { Aggregate, Depth, Expression, Grain, Program }

// `formulas` has the term that stands for each formula that's been compiled.
type Compiler { program: read Program, plan: Plan, formulas: Map<Size, Term> }

// What an aggregate ranges over, in each group of `grain`: smaller groups if it has an `each`, and
// otherwise rows.
type Items { grain: Grain, each: Grain?, score: Term, filter: Term }

// A term in two parts: one that's known where the items are, and one that waits for larger places.
type Parts { early: Term, late: Term }

// Without this, helpers that each use the last one twice would double in size at every step. A
// larger one becomes a piece, which gives the same results.
const largest_copied_term = 10_000

// A `let` that no shown formula needs is left out.
pub fn compile(program: Program) -> Plan {
  var compiler = Compiler { program, plan: Plan(program.schema), formulas: Map() }
  for index, formula in program.formulas {
    if not formula.is_shown { continue }
    output = match compiler.formula(index) {
      :read(piece, _) => piece
      local => compiler.add_calculation(formula.name, formula.grain, local)
    }

    compiler.plan.outputs[index] = output
  }

  take compiler.plan
}

// A formula with no aggregate in it is copied to where it's used, so that no row has to wait for
// it.
fn Compiler.formula(edit self, index: Size) -> Term {
  if @formulas.get(index) is some(known) { return known }

  formula = @program.formulas[index]
  var term = @term(formula.body, formula.grain, has_row: false)
  if not term.is_local() or term.size() > largest_copied_term {
    term = :read(@add_calculation(formula.name, formula.grain, term), :value)
  }

  @formulas[index] = term
  term
}

fn Compiler.term(edit self, expression: Expression, grain: Grain, has_row: Bool) -> Term {
  match expression.node {
    :constant(value) => :constant(value)
    :column(column) => :column(column)
    :formula(index) => @formula(index)
    :unary(unary, operand) => plan.unary(unary, @term(operand, grain, has_row))
    :binary(operator, left, right) => {
      plan.binary(operator, @term(left, grain, has_row), @term(right, grain, has_row))
    }
    :choice(condition, if_true, if_false) => :choice(
      @term(condition, grain, has_row),
      @term(if_true, grain, has_row),
      @term(if_false, grain, has_row),
    )
    :aggregate(aggregate) => {
      term = @aggregate(aggregate, grain)
      if not has_row { return term }

      // Otherwise a median would be found again for every row that's compared with it.
      :read(@add_unnamed("value", grain, @calculation(grain, term)), :value)
    }
  }
}

fn Compiler.aggregate(edit self, aggregate: Aggregate, grain: Grain) -> Term {
  inner = syntax.union(grain, aggregate.each else [])
  has_row = aggregate.each is none
  items = Items {
    grain,
    each: aggregate.each,
    score: @term(aggregate.value, inner, has_row),
    filter: @term(aggregate.filter, inner, has_row),
  }

  match aggregate.function {
    :sum | :count => @read(:sum, items, :value)
    :min => @read(:least, items, :value)
    :max => @read(:greatest, items, :value)
    :median => @read(:bag, items, :median)
    :leader => @read(:podium, items, :leader)
    :lead => @read(:podium, items, :lead)
    :mean => quotient(@read(:sum, items, :value), @count_defined(items))
    :variance => {
      total = @read(:sum, items, :value)
      squares = @read(:sum, Items { ..items, score: product(items.score, items.score) }, :value)
      count = @count_defined(items)
      mean = quotient(total, count)
      plan.binary(:minus, quotient(squares, count), product(mean, mean))
    }
  }
}

// A tally skips an undefined score, so a mean mustn't count it either.
fn Compiler.count_defined(edit self, items: Items) -> Term {
  is_defined = if items.score is :column(_) {
    always()
  } else {
    plan.unary(:is_defined, items.score)
  }

  @read(:sum, Items { ..items, score: one(), filter: both(items.filter, is_defined) }, :value)
}

fn Compiler.read(edit self, kind: Kind, items: Items, reading: Reading) -> Term {
  Items { grain, each, score, filter } = items
  tally = if each is some(columns) {
    source = @list_groups(syntax.union(grain, columns), score.pieces() + filter.pieces())
    named_by: Grain = if kind is :podium { columns } else { [] }
    Tally { kind, source: :groups(source), score, filter, named_by }
  } else {
    Tally { kind, source: :rows, score, filter }
  }

  :read(@add_tally(grain, @split_tally(grain, tally)), reading)
}

// Some items can't be tallied until a larger place's total is known, and would have to travel to
// meet it. So tally as much as possible at once, in groups of items that look alike to what's left,
// and return a tally that goes through those later. `sum(votes where candidate == winner)` thus
// only keeps a sum for each candidate.
fn Compiler.split_tally(edit self, grain: Grain, tally: Tally) -> Tally {
  depth = @plan.item_depth(:tally(tally))
  is_score_known = @is_known(tally.score, depth)
  if is_score_known and @is_known(tally.filter, depth) { return tally }

  // Only a sum can have a factor taken out.
  kind = tally.kind
  filter = @split_filter(tally.filter, depth)
  score = if kind is :sum or is_score_known {
    @split_product(tally.score, depth)
  } else {
    Parts { early: one(), late: tally.score }
  }

  // Nothing is gained if each place still has to be kept apart.
  alike = @grain_fixing(grain, [score.late, filter.late])
  if @plan.schema.depth_of(alike) == depth { return tally }

  early = Tally { ..tally, score: score.early, filter: filter.early }
  late = if is_score_known {
    Tally { kind, source: :cells(@add_tally(alike, early)), score: one(), filter: filter.late }
  } else if kind is :sum {
    sums = @add_tally(alike, early)
    scaled = product(:read(sums, :value), score.late)
    Tally { kind, source: :groups(sums), score: scaled, filter: filter.late }
  } else if tally.source is :rows {
    counts = @add_tally(alike, Tally { ..early, kind: :sum })
    Tally { kind, source: :counted_rows(counts), score: score.late, filter: filter.late }
  } else {
    return tally
  }

  // What's left may wait for a still larger place.
  @split_tally(grain, late)
}

// Returns whether a place of this depth can work the term out by itself.
fn Compiler.is_known(self, term: Term, depth: Depth) -> Bool {
  term.pieces().all(piece => @plan.schedule.steps[piece].finished_at >= depth)
}

// The filter holds exactly when both parts do.
fn Compiler.split_filter(self, filter: Term, depth: Depth) -> Parts {
  if @is_known(filter, depth) { return Parts { early: filter, late: always() } }
  match filter {
    :binary(:both, left, right) => {
      (a, b) = (@split_filter(left, depth), @split_filter(right, depth))
      Parts { early: both(a.early, b.early), late: both(a.late, b.late) }
    }
    :unary(:is_defined, score) => {
      Parts { early, late } = @split_product(score, depth)
      Parts { early: plan.unary(:is_defined, early), late: plan.unary(:is_defined, late) }
    }
    else => Parts { early: always(), late: filter }
  }
}

// The score is the product of the parts, and is undefined exactly when one of them is.
fn Compiler.split_product(self, score: Term, depth: Depth) -> Parts {
  if @is_known(score, depth) { return Parts { early: score, late: one() } }
  match score {
    :binary(:times, left, right) => {
      (a, b) = (@split_product(left, depth), @split_product(right, depth))
      Parts { early: product(a.early, b.early), late: product(a.late, b.late) }
    }
    :binary(:divided_by, left, right) => {
      (a, b) = (@split_product(left, depth), @split_product(right, depth))
      Parts { early: quotient(a.early, b.early), late: quotient(a.late, b.late) }
    }
    else => Parts { early: one(), late: score }
  }
}

// Splits `grain` until each of these terms has one value in each group.
fn Compiler.grain_fixing(self, grain: Grain, terms: [Term]) -> Grain {
  var columns = copy grain
  for term in terms {
    columns.extend(term.columns())
    for piece in term.pieces() { columns.extend(@plan.pieces[piece].grain) }
  }

  @plan.schema.grain_of(columns)
}

// Returns a piece with this grain, choosing one that has to be there anyway if it can.
fn Compiler.list_groups(edit self, grain: Grain, inputs: [Size]) -> Size {
  if inputs.first_where(piece => @plan.pieces[piece].grain == grain) is some(input) { return input }

  row_sum = @plan.pieces.find_where(piece => {
    piece.grain == grain and piece.work is :tally(Tally { kind: :sum, source: :rows, .. })
  })

  row_sum
    else @add_tally(grain, Tally { kind: :sum, source: :rows, score: one(), filter: always() })
}

fn Compiler.calculation(edit self, grain: Grain, term: Term) -> Work {
  if grain.is_empty() { return :calculation(term, none) }
  :calculation(term, @list_groups(grain, term.pieces()))
}

fn Compiler.add_calculation(edit self, name: Str, grain: Grain, term: Term) -> Size {
  @plan.add(Piece { name, grain, work: @calculation(grain, term) })
}

fn Compiler.add_tally(edit self, grain: Grain, tally: Tally) -> Size {
  @add_unnamed(tally.kind.name, grain, :tally(tally))
}

// Formulas that need the same piece share it. A new one gets a name such as sum3.
fn Compiler.add_unnamed(edit self, prefix: Str, grain: Grain, work: Work) -> Size {
  existing = @plan.pieces.find_where(piece => piece.grain == grain and piece.work == work)
  if existing is some(piece) { return piece }

  var number = 1
  while @is_taken("{prefix}{number}") { number += 1 }
  @plan.add(Piece { name: "{prefix}{number}", grain, work })
}

fn Compiler.is_taken(self, name: Str) -> Bool {
  @plan.pieces.any(piece => piece.name == name)
    or @program.formulas.any(formula => formula.name == name)
    or @program.schema.columns.any(column => column.name == name)
}
