// Refuses a formula that mixes up types, or that names something with no single value where it
// stands. What comes after this can't fail.
import ./parser
import ./syntax { Aggregate, Expression, Grain, Mistake, Program }
import ./values { Operator }

// A path, such as "PI / Bom Jesus", isn't text, since it would never equal a town's bare name.
table Type | description: Str {
  number   | "a number"
  truth    | "a condition"
  text     | "text"
  path     | "a name with several parts"
}

// Where an expression stands: in one group of `grain`, and perhaps at one of that group's rows.
type Scope { grain: Grain, has_row: Bool }

type Checker { program: read Program, formula_types: List<Type> }

// Parses and checks a formula file.
pub fn read(source: Str) -> Program {
  program = parser.parse(source)
  var checker = Checker { program, formula_types: [] }
  for formula in program.formulas {
    found = checker.type_of(formula.body, Scope { grain: formula.grain, has_row: false })
    checker.formula_types.push(found)
  }

  program
}

fn Checker.type_of(self, expression: Expression, scope: Scope) -> Type {
  max_depth 2000

  match expression.node {
    :constant(:number(_)) => :number
    :constant(:text(_)) => :text
    :constant(:path(_)) => :path
    :constant(:truth(_) | :undefined) => :truth
    :column(column) => {
      @require_fixed(@program.schema.columns[column].name, [column], expression.at, scope)
      @column_type(column)
    }
    :formula(index) => {
      formula = @program.formulas[index]
      @require_fixed(formula.name, formula.grain, expression.at, scope)
      @formula_types[index]
    }
    :unary(:negation, operand) => @require_type(:truth, operand, scope)
    :unary(:negative | :absolute, operand) => @require_type(:number, operand, scope)
    :unary(:is_defined, operand) => {
      _ = @type_of(operand, scope)
      :truth
    }
    :binary(operator, left, right) => @binary_type(operator, left, right, scope)
    :choice(condition, if_true, if_false) => {
      _ = @require_type(:truth, condition, scope)
      @require_type(@type_of(if_true, scope), if_false, scope)
    }
    :aggregate(aggregate) => @aggregate_type(aggregate, expression.at, scope)
  }
}

fn Checker.binary_type(
  self,
  operator: Operator,
  left: Expression,
  right: Expression,
  scope: Scope,
) -> Type {
  (operands, outcome): (Type, Type) = match operator {
    :equal | :unequal => {
      _ = @require_type(@type_of(left, scope), right, scope)
      @refuse_listed(left, right)
      @refuse_listed(right, left)
      return :truth
    }
    :either | :both => (:truth, :truth)
    :at_most | :at_least | :less | :greater => (:number, :truth)
    :plus | :minus | :times | :divided_by => (:number, :number)
  }

  _ = @require_type(operands, left, scope)
  _ = @require_type(operands, right, scope)
  outcome
}

// Formulas only see the name that a listed spelling stands for, so no row could match the spelling.
fn Checker.refuse_listed(self, one: Expression, other: Expression) {
  (:column(column), :constant(:text(quoted))) = (one.node, other.node) else return
  schema = @program.schema
  if not schema.aliases.is_listed(column, quoted) { return }

  (title, name) = (schema.columns[column].name, schema.aliases.name_for(column, quoted))
  fail Mistake {
    at: other.at,
    message: "`{title}` is never \"{quoted}\", since that's read as \"{name}\"",
  }
}

fn Checker.aggregate_type(self, aggregate: Aggregate, at: Size, scope: Scope) -> Type {
  inner = Scope {
    grain: syntax.union(scope.grain, aggregate.each else []),
    has_row: aggregate.each is none,
  }

  if not inner.has_row and inner.grain == scope.grain {
    fail Mistake {
      at,
      message: "this `for each` has only one group, since its columns are fixed here",
    }
  }

  _ = @require_type(:number, aggregate.value, inner)
  _ = @require_type(:truth, aggregate.filter, inner)
  if aggregate.function is not :leader { return :number }

  each = aggregate.each
    else fail Mistake { at, message: "`leader` needs a `for each`, to say who is competing" }
  if each is [column] { @column_type(column) } else { :path }
}

fn Checker.column_type(self, column: Size) -> Type {
  if @program.schema.columns[column].role.is_numeric { :number } else { :text }
}

fn Checker.require_type(self, wanted: Type, expression: Expression, scope: Scope) -> Type {
  found = @type_of(expression, scope)
  if found != wanted {
    message = "expected {wanted.description}, but this is {found.description}"
    fail Mistake { at: expression.at, message }
  }

  found
}

// Fails unless something that varies with `columns` has a single value in this scope.
fn Checker.require_fixed(self, name: Str, columns: [Size], at: Size, scope: Scope) {
  loose = columns.filter(column => not scope.grain.has(column))
  if scope.has_row or loose.is_empty() { return }

  schema = @program.schema
  list = schema.names(loose).join(", ")
  advice = if loose.any(column => schema.columns[column].role.is_numeric) {
    "Combine them, as in `sum({name})`"
  } else {
    "Add `per {list}` to the formula, or use it inside a `for each {list}`"
  }

  fail Mistake { at, message: "`{name}` has many values here. {advice}" }
}
