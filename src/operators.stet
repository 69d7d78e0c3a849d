// What each operator and built-in function does. Running and specializing both use these.
import ./meaning
import ./values { Value }

// How a computation ends.
pub type Answer = value(Value) | fault(Fault)

pub type Fault =
  | overflow
  | division_by_zero
  | empty_list
  | wrong_type(expected: Kind, found: Value)
  | raised(Value)

pub table Kind | description: Str {
  number       | "a number"
  truth        | "true or false"
  list         | "a list"
}

// All but `negate` are written as calls. `later` returns its operand, but the specializer treats
// its result as unknown.
pub table Unary | spelling: Str {
  negate        | "-"
  invert        | "not"
  head          | "head"
  tail          | "tail"
  is_empty      | "is_empty"
  is_list       | "is_list"
  is_number     | "is_number"
  is_text       | "is_text"
  raise         | "fail"
  later         | "later"
}

pub table Binary | spelling: Str {
  equal          | "=="
  unequal        | "!="
  less           | "<"
  at_most        | "<="
  greater        | ">"
  at_least       | ">="
  prepend        | "::"
  add            | "+"
  subtract       | "-"
  multiply       | "*"
  divide         | "/"
  remainder      | "%"
}

pub fn Fault.message(self) -> Text {
  match self {
    :overflow => "a number doesn't fit in 64 bits"
    :division_by_zero => "division by zero"
    :empty_list => "the list is empty"
    :wrong_type(expected, found) => "expected {expected.description}, but got {found.summary()}"
    :raised(value) => "fail({value.summary()})"
  }
}

pub fn wrong_type(expected: Kind, found: Value) -> Answer { :fault(:wrong_type(expected, found)) }

pub fn Unary.apply(self, operand: Value) -> Answer {
  claim result == meaning.of_unary(self, operand)

  match self {
    :negate => Binary.subtract.apply(:number(0), operand)
    :invert => if operand is :truth(holds) { truth(not holds) } else { wrong_type(:truth, operand) }
    :head => if operand is :pair(pair) { :value(pair.head) } else { no_items(operand) }
    :tail => if operand is :pair(pair) { :value(pair.tail) } else { no_items(operand) }
    :is_empty => truth(operand is :empty)
    :is_list => truth(operand.is_list())
    :is_number => truth(operand is :number(_))
    :is_text => truth(operand is :text(_))
    :raise => :fault(:raised(operand))
    :later => :value(operand)
  }
}

pub fn Binary.apply(self, left: Value, right: Value) -> Answer {
  claim result == meaning.of_binary(self, left, right)

  match self {
    :equal => truth(values.are_equal(left, right))
    :unequal => truth(not values.are_equal(left, right))
    :less => on_numbers(left, right, (a, b) => truth(a < b))
    :at_most => on_numbers(left, right, (a, b) => truth(a <= b))
    :greater => on_numbers(left, right, (a, b) => truth(a > b))
    :at_least => on_numbers(left, right, (a, b) => truth(a >= b))
    :prepend => if right.is_list() {
      :value(values.prepend(left, right))
    } else {
      wrong_type(:list, right)
    }
    :add => on_numbers(left, right, (a, b) => number(a.checked_add(b)))
    :subtract => on_numbers(left, right, (a, b) => number(a.checked_sub(b)))
    :multiply => on_numbers(left, right, (a, b) => number(a.checked_mul(b)))
    :divide => on_numbers(left, right, (a, b) => quotient(a, b))
    :remainder => on_numbers(left, right, (a, b) => remainder(a, b))
  }
}

fn on_numbers(left: Value, right: Value, compute: fn(Int, Int) -> Answer) -> Answer {
  :number(a) = left else return wrong_type(:number, left)
  :number(b) = right else return wrong_type(:number, right)
  compute(a, b)
}

fn quotient(a: Int, b: Int) -> Answer {
  if b == 0 { :fault(:division_by_zero) } else { number(a.checked_div(b)) }
}

fn remainder(a: Int, b: Int) -> Answer {
  match b {
    0 => :fault(:division_by_zero)
    -1 => number(0)  // The smallest number's quotient would overflow, but its remainder doesn't.
    else => number(a % b)
  }
}

fn number(fitted: Int?) -> Answer {
  if fitted is some(exact) { :value(:number(exact)) } else { :fault(:overflow) }
}

fn truth(holds: Bool) -> Answer { :value(:truth(holds)) }

fn no_items(operand: Value) -> Answer {
  if operand is :empty { :fault(:empty_list) } else { wrong_type(:list, operand) }
}
