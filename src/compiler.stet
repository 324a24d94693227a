// Turns a checked program into a plan. Each aggregate becomes one or more tallies that can be
// merged, and everything else, such as a percentage's division, waits until those are finished.
import ./cells { Kind, Reading }
import ./plan { Piece, Plan, Tally, Term, Work, always, both, one, product, quotient }
import ./schedule { Schedule }
import ./syntax { Aggregate, Expression, Grain, Program }

// `formulas` has the term that stands for each formula that's been compiled.
type Compiler { program: read Program, plan: Plan, formulas: Map<Size, Term> }

// What an aggregate ranges over, in each group of `grain`: smaller groups if it has an `each`, and
// otherwise rows.
type Items { grain: Grain, each: Grain?, score: Term, filter: Term }

// A term in two parts: one that a row settles by itself, and one that waits for finished pieces.
type Parts { early: Term, late: Term }

// Without this, helpers that each use the last one twice would double in size at every step. A
// larger one becomes a piece, which gives the same results.
const largest_copied_term = 10_000

// A `let` that no shown formula needs is left out.
pub fn compile(program: Program) -> Plan {
  var compiler = Compiler {
    program,
    plan: Plan { schema: program.schema, pieces: [], schedule: Schedule(), outputs: Map() },
    formulas: Map(),
  }

  for index, formula in program.formulas {
    if not formula.is_shown { continue }
    output = match compiler.formula(index) {
      :read(piece, _) => piece
      local => compiler.add_calculation(formula.name, formula.grain, local)
    }

    compiler.plan.outputs[index] = output
  }

  take compiler.plan
}

// A formula with no aggregate in it is copied to where it's used, so that no row has to wait for
// it.
fn Compiler.formula(edit self, index: Size) -> Term {
  if @formulas.get(index) is some(known) { return known }

  formula = @program.formulas[index]
  var term = @term(formula.body, formula.grain, has_row: false)
  if not term.is_local() or term.size() > largest_copied_term {
    term = :read(@add_calculation(formula.name, formula.grain, term), :value)
  }

  @formulas[index] = term
  term
}

fn Compiler.term(edit self, expression: Expression, grain: Grain, has_row: Bool) -> Term {
  match expression.node {
    :constant(value) => :constant(value)
    :column(column) => :column(column)
    :formula(index) => @formula(index)
    :unary(unary, operand) => plan.unary(unary, @term(operand, grain, has_row))
    :binary(operator, left, right) => {
      plan.binary(operator, @term(left, grain, has_row), @term(right, grain, has_row))
    }
    :choice(condition, if_true, if_false) => :choice(
      @term(condition, grain, has_row),
      @term(if_true, grain, has_row),
      @term(if_false, grain, has_row),
    )
    :aggregate(aggregate) => {
      term = @aggregate(aggregate, grain)
      if not has_row { return term }

      // Otherwise a median would be found again for every row that's compared with it.
      :read(@add_unnamed("value", grain, @calculation(grain, term)), :value)
    }
  }
}

fn Compiler.aggregate(edit self, aggregate: Aggregate, grain: Grain) -> Term {
  inner = syntax.union(grain, aggregate.each else [])
  has_row = aggregate.each is none
  items = Items {
    grain,
    each: aggregate.each,
    score: @term(aggregate.value, inner, has_row),
    filter: @term(aggregate.filter, inner, has_row),
  }

  match aggregate.function {
    :sum | :count => @read(:sum, items, :value)
    :min => @read(:least, items, :value)
    :max => @read(:greatest, items, :value)
    :median => @read(:bag, items, :median)
    :leader => @read(:podium, items, :leader)
    :lead => @read(:podium, items, :lead)
    :mean => quotient(@read(:sum, items, :value), @count_defined(items))
    :variance => {
      total = @read(:sum, items, :value)
      squares = @read(:sum, Items { ..items, score: product(items.score, items.score) }, :value)
      count = @count_defined(items)
      mean = quotient(total, count)
      plan.binary(:minus, quotient(squares, count), product(mean, mean))
    }
  }
}

// A tally skips an undefined score, so a mean mustn't count it either.
fn Compiler.count_defined(edit self, items: Items) -> Term {
  is_defined = if items.score is :column(_) {
    always()
  } else {
    plan.unary(:is_defined, items.score)
  }

  @read(:sum, Items { ..items, score: one(), filter: both(items.filter, is_defined) }, :value)
}

fn Compiler.read(edit self, kind: Kind, items: Items, reading: Reading) -> Term {
  Items { grain, each, score, filter } = items
  tally = if each is some(columns) {
    source = @list_groups(syntax.union(grain, columns), score.pieces() + filter.pieces())
    named_by: Grain = if kind is :podium { columns } else { [] }
    Tally { kind, source: :groups(source), score, filter, named_by }
  } else if score.is_local() and filter.is_local() {
    Tally { kind, source: :rows, score, filter }
  } else {
    @waiting_tally(kind, items)
  }

  :read(@add_tally(grain, tally), reading)
}

// These rows can't be tallied until some total is known, and by then they're gone. So do as much as
// possible at once, in groups of rows that look alike to what's left, and go through those later.
// `sum(votes where candidate == winner)` thus only keeps a sum for each candidate.
fn Compiler.waiting_tally(edit self, kind: Kind, items: Items) -> Tally {
  filter = split_filter(items.filter)
  early = Tally { kind, source: :rows, score: items.score, filter: filter.early }
  if items.score.is_local() {
    cells = @add_tally(@grain_fixing(items.grain, [filter.late]), early)
    return Tally { kind, source: :cells(cells), score: one(), filter: filter.late }
  }

  if kind is :sum {
    factors = split_product(items.score)
    alike = @grain_fixing(items.grain, [factors.late, filter.late])
    sums = @add_tally(alike, Tally { ..early, score: factors.early })
    score = product(:read(sums, :value), factors.late)
    return Tally { kind, source: :groups(sums), score, filter: filter.late }
  }

  alike = @grain_fixing(items.grain, [items.score, filter.late])
  counts = @add_tally(alike, Tally { ..early, kind: :sum, score: one() })
  Tally { kind, source: :counted_rows(counts), score: items.score, filter: filter.late }
}

// The filter holds exactly when both parts do.
fn split_filter(filter: Term) -> Parts {
  if filter.is_local() { return Parts { early: filter, late: always() } }
  :binary(:both, left, right) = filter else return Parts { early: always(), late: filter }
  (a, b) = (split_filter(left), split_filter(right))
  Parts { early: both(a.early, b.early), late: both(a.late, b.late) }
}

// The score is the product of the parts, and is undefined exactly when one of them is.
fn split_product(score: Term) -> Parts {
  if score.is_local() { return Parts { early: score, late: one() } }
  match score {
    :binary(:times, left, right) => {
      (a, b) = (split_product(left), split_product(right))
      Parts { early: product(a.early, b.early), late: product(a.late, b.late) }
    }
    :binary(:divided_by, left, right) => {
      (a, b) = (split_product(left), split_product(right))
      Parts { early: quotient(a.early, b.early), late: quotient(a.late, b.late) }
    }
    else => Parts { early: one(), late: score }
  }
}

// Splits `grain` until each of these terms has one value in each group.
fn Compiler.grain_fixing(self, grain: Grain, terms: [Term]) -> Grain {
  var columns = copy grain
  for term in terms {
    columns.extend(term.columns())
    for piece in term.pieces() { columns.extend(@plan.pieces[piece].grain) }
  }

  @plan.schema.grain_of(columns)
}

// Returns a piece with this grain, choosing one that has to be there anyway if it can.
fn Compiler.list_groups(edit self, grain: Grain, inputs: [Size]) -> Size {
  if inputs.first_where(piece => @plan.pieces[piece].grain == grain) is some(input) { return input }

  row_sum = @plan.pieces.find_where(piece => {
    piece.grain == grain and piece.work is :tally(Tally { kind: :sum, source: :rows, .. })
  })

  row_sum
    else @add_tally(grain, Tally { kind: :sum, source: :rows, score: one(), filter: always() })
}

fn Compiler.calculation(edit self, grain: Grain, term: Term) -> Work {
  if grain.is_empty() { return :calculation(term, none) }
  :calculation(term, @list_groups(grain, term.pieces()))
}

fn Compiler.add_calculation(edit self, name: Str, grain: Grain, term: Term) -> Size {
  @add(Piece { name, grain, work: @calculation(grain, term) })
}

fn Compiler.add_tally(edit self, grain: Grain, tally: Tally) -> Size {
  @add_unnamed(tally.kind.name, grain, :tally(tally))
}

// Formulas that need the same piece share it. A new one gets a name such as sum3.
fn Compiler.add_unnamed(edit self, prefix: Str, grain: Grain, work: Work) -> Size {
  existing = @plan.pieces.find_where(piece => piece.grain == grain and piece.work == work)
  if existing is some(piece) { return piece }

  var number = 1
  while @is_taken("{prefix}{number}") { number += 1 }
  @add(Piece { name: "{prefix}{number}", grain, work })
}

fn Compiler.is_taken(self, name: Str) -> Bool {
  @plan.pieces.any(piece => piece.name == name)
    or @program.formulas.any(formula => formula.name == name)
    or @program.schema.columns.any(column => column.name == name)
}

fn Compiler.add(edit self, take piece: Piece) -> Size {
  item_depth = if piece.work.source() is some(source) {
    @plan.schema.depth_of(@plan.pieces[source].grain)
  } else if piece.work is :tally(_) {
    @plan.row_depth()
  } else {
    0
  }

  @plan.schedule.add(piece.work.inputs(), @plan.schema.depth_of(piece.grain), item_depth)
  @plan.pieces.push(piece)
  @plan.pieces.size - 1
}
