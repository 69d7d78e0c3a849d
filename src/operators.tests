fn exactly(wide: i128) -> Answer {
  if Int.of(wide) is some(fitted) { :value(:number(fitted)) } else { :fault(:overflow) }
}

test "arithmetic is exact, or else it fails" (a: Int, b: Int) {
  left: Value = :number(a)
  right: Value = :number(b)
  expect Binary.add.apply(left, right) == exactly(i128(a) + i128(b))
  expect Binary.subtract.apply(left, right) == exactly(i128(a) - i128(b))
  expect Binary.multiply.apply(left, right) == exactly(i128(a) * i128(b))
  expect Unary.negate.apply(left) == exactly(-i128(a))
  if b != 0 {
    expect Binary.divide.apply(left, right) == exactly(i128(a) / i128(b))
    expect Binary.remainder.apply(left, right) == exactly(i128(a) % i128(b))
  }
}

test "division at the edges" {
  smallest: Value = :number(Int.min_value())
  expect Binary.divide.apply(smallest, :number(-1)) == :fault(:overflow)
  expect Binary.remainder.apply(smallest, :number(-1)) == :value(:number(0))
  expect each(Binary.divide, Binary.remainder).apply(smallest, :number(0))
    == :fault(:division_by_zero)
}

test "numbers are ordered, and any two values can be compared for equality" {
  (a, b) = (each(1, 2), each(1, 2))
  expect Binary.less.apply(:number(a), :number(b)) == :value(:truth(a < b))
  expect Binary.at_most.apply(:number(a), :number(b)) == :value(:truth(a <= b))
  expect Binary.greater.apply(:number(a), :number(b)) == :value(:truth(a > b))
  expect Binary.at_least.apply(:number(a), :number(b)) == :value(:truth(a >= b))
  expect Binary.equal.apply(:number(a), :number(b)) == :value(:truth(a == b))
  expect Binary.unequal.apply(:number(a), :empty) == :value(:truth(true))
  expect Binary.less.apply(:number(a), :empty) == :fault(:wrong_type(:number, :empty))
}

test "lists are built and taken apart" {
  one = values.prepend(:number(1), :empty)
  expect Binary.prepend.apply(:number(1), :empty) == :value(one)
  expect Binary.prepend.apply(one, :number(1)) == :fault(:wrong_type(:list, :number(1)))
  expect Unary.head.apply(one) == :value(:number(1))
  expect Unary.tail.apply(one) == :value(:empty)
  expect each(Unary.head, Unary.tail).apply(:empty) == :fault(:empty_list)
  expect Unary.head.apply(:number(1)) == :fault(:wrong_type(:list, :number(1)))
}
