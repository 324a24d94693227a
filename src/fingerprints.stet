// Tells whether two formula files say the same. It goes by what the parser made of them, which has
// no comments, spacing or line endings.
import sha256
import ./syntax { Aggregate, Expression, Program }

pub type Fingerprint = [u8; 32]

// Summaries hold this, so any change to it has them refused as being of other formulas.
pub fn of(program: Program) -> Fingerprint {
  var text = ""
  for column in program.schema.columns { text.add("{column.role.keyword} {column.name}\n") }
  for line in program.schema.aliases.lines {
    // A text has no quote in it, and the last is the name.
    text.add("read {line.column}")
    for quoted in line.spellings + [line.name] { text.add(" \"{quoted}\"") }
    text.add("\n")
  }

  for formula in program.formulas {
    text.add("{formula.name} {formula.is_shown} {formula.grain} ")
    spell(formula.body, edit text)
    text.add("\n")
  }

  sha256.sha256(text)
}

// Every node is in parentheses, and every text has its size, so no two are spelled alike.
fn spell(expression: Expression, edit text: Text) {
  text.add("(")
  match expression.node {
    :constant(:text(quoted)) => text.add("text {quoted.size} {quoted.value}")
    :constant(value) => text.add("constant {value.exact_text()}")
    :column(column) => text.add("column {column}")
    :formula(index) => text.add("formula {index}")
    :unary(unary, operand) => {
      text.add(unary.symbol)
      spell(operand, edit text)
    }
    :binary(operator, left, right) => {
      text.add(operator.symbol)
      spell(left, edit text)
      spell(right, edit text)
    }
    :choice(condition, if_true, if_false) => {
      text.add("if")
      spell(condition, edit text)
      spell(if_true, edit text)
      spell(if_false, edit text)
    }
    :aggregate(Aggregate { function, value, each, filter }) => {
      text.add("{function.name} {each else []}")
      spell(value, edit text)
      spell(filter, edit text)
    }
  }

  text.add(")")
}
