// Evaluates formulas as they're written, on one list of all the rows. This is what they mean, and
// what the compiled routines are compared with, so it must use nothing of the compiler or its
// cells.
import ./numbers { Number }
import ./results { Results }
import ./rows { GroupKey, Row }
import ./syntax { Aggregate, Expression, Function, Grain, Program }
import ./values { Value }

type Evaluator { program: read Program, rows: [Row], formulas: List<Map<GroupKey, Value>> }

// `members` are positions in the list. `known` has the aggregates that have been worked out for
// this group, by their offsets in the file, since one inside another is asked for at every row.
type Group { members: List<Size>, known: Map<Size, Value> = Map() }

type Item { score: Number, name: Value }

pub fn evaluate(program: Program, all_rows: [Row]) -> Results {
  var evaluator = Evaluator { program, rows: all_rows, formulas: [] }, shown = Results()
  everything: List<Size> = List.filled_by(all_rows.size, at => at)
  for index, formula in program.formulas {
    var table = Map<GroupKey, Value>()
    for key, members in evaluator.split(everything, formula.grain) {
      table[key] = evaluator.value_for_group(formula.body, members)
    }

    if formula.is_shown { shown[index] = table }
    evaluator.formulas.push(table)
  }

  shown
}

// The whole country is a group even if it has no rows.
fn Evaluator.split(self, members: [Size], grain: Grain) -> Map<GroupKey, List<Size>> {
  if grain.is_empty() { return Map.of_pairs([(GroupKey(), copy members)]) }
  members.group_by(member => rows.key_of(@rows[member], grain))
}

fn Evaluator.value_for_group(self, expression: Expression, take members: List<Size>) -> Value {
  // Any row will do, since only columns that are the same in all of them can be named.
  row: [Value] = if members.first() is some(first) { @rows[first] } else { [] }
  var group = Group { members }
  @value(expression, row, edit group)
}

fn Evaluator.value(self, expression: Expression, row: [Value], edit group: Group) -> Value {
  match expression.node {
    :constant(value) => value
    :column(column) => row[column]
    :formula(index) => @formulas[index][rows.key_of(row, @program.formulas[index].grain)]
    :unary(unary, operand) => unary.apply(@value(operand, row, edit group))
    :binary(operator, left, right) => {
      operator.apply(@value(left, row, edit group), @value(right, row, edit group))
    }
    :choice(condition, if_true, if_false) => {
      :truth(holds) = @value(condition, row, edit group) else return :undefined
      @value(if holds { if_true } else { if_false }, row, edit group)
    }
    :aggregate(aggregate) => {
      if group.known.get(expression.at) is some(value) { return value }
      value = combine(aggregate.function, @items(aggregate, edit group))
      group.known[expression.at] = value
      value
    }
  }
}

// Returns the rows or groups that pass the filter and have a defined value.
fn Evaluator.items(self, aggregate: Aggregate, edit group: Group) -> List<Item> {
  var items = List<Item>()
  if aggregate.each is some(each) {
    for key, members in @split(group.members, each) {
      if not @value_for_group(aggregate.filter, members).is_true() { continue }
      :number(score) = @value_for_group(aggregate.value, members) else continue
      items.push(Item { score, name: values.path(key) })
    }

    return items
  }

  for member in copy group.members {
    if not @value(aggregate.filter, @rows[member], edit group).is_true() { continue }
    :number(score) = @value(aggregate.value, @rows[member], edit group) else continue
    items.push(Item { score, name: :undefined })
  }

  items
}

fn combine(function: Function, items: [Item]) -> Value {
  scores = items.map(item => copy item.score)
  match function {
    :sum => :number(total(scores))
    :count => values.whole(scores.size)
    :mean => values.of_number(mean(scores))
    :variance => values.of_number(variance(scores))
    :min => values.of_number(highest_first(scores).last())
    :max => values.of_number(highest_first(scores).first())
    :median => values.of_number(median(scores))
    :lead => {
      [first, second, ..] = highest_first(scores) else return :undefined
      :number(first.subtract(second))
    }
    :leader => {
      [best, ..] = highest_first(scores) else return :undefined
      [winner] = items.filter(item => item.score == best) else return :undefined
      winner.name
    }
  }
}

fn total(scores: [Number]) -> Number {
  var sum = Number(0)
  for score in scores { sum = sum.add(score) }
  sum
}

fn mean(scores: [Number]) -> Number? { total(scores).divide(Number(scores.size)) }

fn variance(scores: [Number]) -> Number? {
  center = try mean(scores)
  (try mean(scores.map(score => score.multiply(score)))).subtract(center.multiply(center))
}

fn median(scores: [Number]) -> Number? {
  if scores.is_empty() { return none }
  mean(highest_first(scores)[(scores.size - 1) / 2..=scores.size / 2])
}

fn highest_first(scores: [Number]) -> List<Number> {
  var sorted = copy scores
  sorted.sort_with((a, b) => b.is_less_than(a))
  sorted
}
