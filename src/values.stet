// What a formula can evaluate to, and the operators on those values.
import ./numbers { Number, Places }

// A value is undefined after a division by zero, for the leader of a tie, and so on. Many rows hold
// the same text, so they share it.
pub type Value =
  | undefined
  | truth(Bool)
  | number(Number)
  | text(Frozen<Text>)
  // Its parts are only joined to be printed, since one may have a slash.
  | path(Frozen<List<Text>>)

// An operator with a higher `binding` is applied first.
pub table Operator | symbol: Str | binding: Int {
  either           | "or"        | 1
  both             | "and"       | 2
  equal            | "=="        | 4
  unequal          | "!="        | 4
  at_most          | "<="        | 4
  at_least         | ">="        | 4
  less             | "<"         | 4
  greater          | ">"         | 4
  plus             | "+"         | 5
  minus            | "-"         | 5
  times            | "*"         | 6
  divided_by       | "/"         | 6
}

pub table Unary | symbol: Str | binding: Int {
  negation      | "not"       | 3
  negative      | "-"         | 7
  absolute      | "abs"       | 8
  is_defined    | "defined"   | 8
}

pub fn whole(number: Int) -> Value { :number(Number(number)) }

pub fn text(take text: Text) -> Value { :text(Frozen.of(text)) }

pub fn of_number(take number: Number?) -> Value { :number(number else return :undefined) }

// Names a group by several values, as in "PI / Bom Jesus".
pub fn path(parts: [Value]) -> Value {
  if parts is [only] { return only }
  :path(Frozen.of(parts.map(part => part.exact_text())))
}

pub fn Value.is_true(self) -> Bool { self is :truth(true) }

pub fn Value.exact_text(self) -> Text {
  match self {
    :undefined => "undefined"
    :truth(truth) => if truth { "yes" } else { "no" }
    :number(number) => number.exact_text()
    :text(text) => text.value
    :path(parts) => parts.join(" / ")
  }
}

pub fn Value.rounded_text(self, places: Places) -> Text {
  if self is :number(number) { number.rounded_text(places) } else { @exact_text() }
}

// Orders the values of one column.
pub fn Value.comes_before(self, other: Value) -> Bool {
  match (self, other) {
    (:number(a), :number(b)) => a.is_less_than(b)
    (:text(a), :text(b)) => a.value < b.value
    else => panic("a column holds only numbers or only text")
  }
}

pub fn Unary.apply(self, operand: Value) -> Value {
  match (self, operand) {
    (:is_defined, _) => :truth(operand is not :undefined)
    (_, :undefined) => :undefined
    (:negation, :truth(truth)) => :truth(not truth)
    (:negative, :number(number)) => :number(number.negated())
    (:absolute, :number(number)) => {
      if number.is_less_than(Number(0)) { :number(number.negated()) } else { operand }
    }
    else => panic("the operand's type has been checked")
  }
}

// As in SQL, an undefined operand makes the result undefined, unless the other side of an `and` or
// an `or` settles it.
pub fn Operator.apply(self, left: Value, right: Value) -> Value {
  if self is :either and (left is :truth(true) or right is :truth(true)) { return :truth(true) }
  if self is :both and (left is :truth(false) or right is :truth(false)) { return :truth(false) }

  match (self, left, right) {
    (_, :undefined, _) | (_, _, :undefined) => :undefined
    (:either, _, _) => :truth(false)
    (:both, _, _) => :truth(true)
    (:equal, _, _) => :truth(left == right)
    (:unequal, _, _) => :truth(left != right)
    (:at_most, :number(a), :number(b)) => :truth(not b.is_less_than(a))
    (:at_least, :number(a), :number(b)) => :truth(not a.is_less_than(b))
    (:less, :number(a), :number(b)) => :truth(a.is_less_than(b))
    (:greater, :number(a), :number(b)) => :truth(b.is_less_than(a))
    (:plus, :number(a), :number(b)) => :number(a.add(b))
    (:minus, :number(a), :number(b)) => :number(a.subtract(b))
    (:times, :number(a), :number(b)) => :number(a.multiply(b))
    (:divided_by, :number(a), :number(b)) => of_number(a.divide(b))
    else => panic("the operands' types have been checked")
  }
}
