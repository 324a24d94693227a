test "whole numbers compare and combine as Ints do" (a: i16, b: i16) {
  (left, right) = (whole(a), whole(b))
  expect Operator.equal.apply(left, right) == :truth(a == b)
  expect Operator.unequal.apply(left, right) == :truth(a != b)
  expect Operator.at_most.apply(left, right) == :truth(a <= b)
  expect Operator.at_least.apply(left, right) == :truth(a >= b)
  expect Operator.less.apply(left, right) == :truth(a < b)
  expect Operator.greater.apply(left, right) == :truth(a > b)
  expect Operator.plus.apply(left, right) == whole(Int(a) + b)
  expect Operator.minus.apply(left, right) == whole(Int(a) - b)
  expect Operator.times.apply(left, right) == whole(Int(a) * b)
  expect Unary.negative.apply(left) == whole(-Int(a))
  expect Unary.absolute.apply(left) == whole(Int(a).abs())
}

test "`and` is the lesser and `or` is the greater of no, undefined and yes" {
  truths: List<Value> = [:truth(false), :undefined, :truth(true)]
  (a, b) = (each(0..3), each(0..3))
  expect Operator.both.apply(truths[a], truths[b]) == truths[min(a, b)]
  expect Operator.either.apply(truths[a], truths[b]) == truths[max(a, b)]
  expect Unary.negation.apply(truths[a]) == truths[2 - a]
}

test "a division by zero is undefined, and so is what's made from it" {
  expect Operator.divided_by.apply(whole(1), whole(0)) == :undefined
  expect Operator.times.apply(whole(0), :undefined) == :undefined
  expect Operator.equal.apply(:undefined, :undefined) == :undefined
  expect Unary.is_defined.apply(:undefined) == :truth(false)
  expect Unary.is_defined.apply(whole(0)) == :truth(true)
}

expect path([text("PI"), text("Bom Jesus")]).exact_text() == "PI / Bom Jesus"
expect path([whole(13)]) == whole(13)

test "two groups have the same name only if they agree in every column" {
  names: List<Text> = ["a", "a / a", "a /", "/ a", "/"]
  keys = names.flat_map(first => names.map(second => [text(first), text(second)]))
  for a in keys {
    for b in keys {
      expect Operator.equal.apply(path(a), path(b)) == :truth(a == b)
    }
  }
}
