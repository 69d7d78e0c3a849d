// The definition of the language, which the claims are about. None of this is built or run.
import ./operators { Answer, Binary, Unary }
import ./syntax { Expr, Program }
import ./values { Value }

// How a call ends. It's none if that takes calls nested more than `fuel` deep, so a call that runs
// forever is none for all fuel.
pub spec fn of_call(program: Program, function: Int, inputs: [Value], fuel: Int) -> Answer? {
  decreases (max(fuel, 0), 0, 0)

  if fuel <= 0 or not 0 <= function < program.functions.size { return none }
  of(program, program.functions[function].body, inputs, fuel - 1)
}

pub spec fn of(program: Program, expr: Expr, slots: [Value], fuel: Int) -> Answer? {
  decreases (max(fuel, 0), size(expr), 0)

  match expr.form {
    :literal(value) => :value(value)
    :variable(slot) => if slot < slots.size { :value(slots[slot]) } else { none }
    :bind(_, value, body) => match of(program, value.value, slots, fuel) {
      some(:value(bound)) => of(program, body.value, slots + [bound], fuel)
      stopped => stopped
    }
    :branch(condition, yes, no) => match of(program, condition.value, slots, fuel) {
      some(:value(:truth(true))) => of(program, yes.value, slots, fuel)
      some(:value(:truth(false))) => of(program, no.value, slots, fuel)
      some(:value(other)) => :fault(:wrong_type(:truth, other))
      stopped => stopped
    }
    :unary(operator, operand) => match of(program, operand.value, slots, fuel) {
      some(:value(value)) => of_unary(operator, value)
      stopped => stopped
    }
    :binary(operator, left, right) => match of(program, left.value, slots, fuel) {
      some(:value(first)) => match of(program, right.value, slots, fuel) {
        some(:value(second)) => of_binary(operator, first, second)
        stopped => stopped
      }
      stopped => stopped
    }
    :call(function, arguments) => of_rest(program, function, arguments.value, [], slots, fuel)
  }
}

// The rest of a call, once its first arguments have given the values in `done`.
pub spec fn of_rest(
  program: Program,
  function: Int,
  arguments: [Expr],
  done: [Value],
  slots: [Value],
  fuel: Int,
) -> Answer? {
  decreases (max(fuel, 0), 1 + total_size(arguments), max(arguments.size - done.size, 0))

  if done.size >= arguments.size { return of_call(program, function, done, fuel) }
  match of(program, arguments[done.size], slots, fuel) {
    some(:value(value)) => of_rest(program, function, arguments, done + [value], slots, fuel)
    stopped => stopped
  }
}

pub spec fn of_unary(operator: Unary, operand: Value) -> Answer {
  match (operator, operand) {
    (:negate, :number(number)) => fitted(-number)
    (:negate, _) => :fault(:wrong_type(:number, operand))
    (:invert, :truth(holds)) => :value(:truth(not holds))
    (:invert, _) => :fault(:wrong_type(:truth, operand))
    (:head, :pair(pair)) => :value(pair.head)
    (:tail, :pair(pair)) => :value(pair.tail)
    (:head | :tail, :empty) => :fault(:empty_list)
    (:head | :tail, _) => :fault(:wrong_type(:list, operand))
    (:is_empty, _) => :value(:truth(operand is :empty))
    (:is_list, _) => :value(:truth(operand is :empty | :pair(_)))
    (:is_number, _) => :value(:truth(operand is :number(_)))
    (:is_text, _) => :value(:truth(operand is :text(_)))
    (:raise, _) => :fault(:raised(operand))
    (:later, _) => :value(operand)
  }
}

pub spec fn of_binary(operator: Binary, left: Value, right: Value) -> Answer {
  opaque

  match (operator, left, right) {
    (:equal, _, _) => :value(:truth(left == right))
    (:unequal, _, _) => :value(:truth(left != right))
    (:prepend, _, :empty | :pair(_)) => :value(values.prepend(left, right))
    (:prepend, _, _) => :fault(:wrong_type(:list, right))
    (:less, :number(a), :number(b)) => :value(:truth(a < b))
    (:at_most, :number(a), :number(b)) => :value(:truth(a <= b))
    (:greater, :number(a), :number(b)) => :value(:truth(a > b))
    (:at_least, :number(a), :number(b)) => :value(:truth(a >= b))
    (:add, :number(a), :number(b)) => fitted(a + b)
    (:subtract, :number(a), :number(b)) => fitted(a - b)
    (:multiply, :number(a), :number(b)) => fitted(a * b)
    (:divide, :number(a), :number(b)) => if b == 0 {
      :fault(:division_by_zero)
    } else {
      fitted(a / b)
    }
    (:remainder, :number(a), :number(b)) => if b == 0 {
      :fault(:division_by_zero)
    } else {
      fitted(a % b)
    }
    (_, :number(_), _) => :fault(:wrong_type(:number, right))
    (_, _, _) => :fault(:wrong_type(:number, left))
  }
}

spec fn fitted(exact: Int) -> Answer {
  if Int.min_value() <= exact <= Int.max_value() {
    :value(:number(exact))
  } else {
    :fault(:overflow)
  }
}

// Whether `second` ends in the same way as `first`, if that ends at all.
pub spec fn keeps(first: Answer?, second: Answer?) -> Bool { first is none or second == first }

// This is only for showing that a recursion ends.
pub spec fn size(expr: Expr) -> Int {
  claim result > 0

  match expr.form {
    :literal(_) | :variable(_) => 1
    :bind(_, value, body) => 1 + size(value.value) + size(body.value)
    :branch(condition, yes, no) => 1 + size(condition.value) + size(yes.value) + size(no.value)
    :unary(_, operand) => 1 + size(operand.value)
    :binary(_, left, right) => 1 + size(left.value) + size(right.value)
    :call(_, arguments) => 2 + arguments.value.sum(argument => size(argument))
  }
}

pub spec fn total_size(exprs: [Expr]) -> Int {
  claim result >= 0
  claim every expr in exprs { size(expr) <= result }

  exprs.sum(expr => size(expr))
}

// More fuel never changes an answer, so a call has at most one.
pub proof fn more_fuel(program: Program, expr: Expr, slots: [Value], fuel: Int, more: Int) {
  require fuel <= more
  decreases (max(fuel, 0), size(expr), 0)
  claim keeps(of(program, expr, slots, fuel), of(program, expr, slots, more))

  if expr.form is :bind(_, value, body) {
    more_fuel(program, value.value, slots, fuel, more)
    if of(program, value.value, slots, fuel) is some(:value(bound)) {
      more_fuel(program, body.value, slots + [bound], fuel, more)
    }
  }

  if expr.form is :branch(condition, yes, no) {
    more_fuel(program, condition.value, slots, fuel, more)
    more_fuel(program, yes.value, slots, fuel, more)
    more_fuel(program, no.value, slots, fuel, more)
  }

  if expr.form is :unary(_, operand) { more_fuel(program, operand.value, slots, fuel, more) }
  if expr.form is :binary(_, left, right) {
    more_fuel(program, left.value, slots, fuel, more)
    more_fuel(program, right.value, slots, fuel, more)
  }

  if expr.form is :call(function, arguments) {
    more_fuel_for_rest(program, function, arguments.value, [], slots, fuel, more)
  }
}

pub proof fn more_fuel_for_rest(
  program: Program,
  function: Int,
  arguments: [Expr],
  done: [Value],
  slots: [Value],
  fuel: Int,
  more: Int,
) {
  require fuel <= more
  decreases (max(fuel, 0), 1 + total_size(arguments), max(arguments.size - done.size, 0))
  claim keeps(
    of_rest(program, function, arguments, done, slots, fuel),
    of_rest(program, function, arguments, done, slots, more),
  )

  if done.size < arguments.size {
    more_fuel(program, arguments[done.size], slots, fuel, more)
    if of(program, arguments[done.size], slots, fuel) is some(:value(value)) {
      more_fuel_for_rest(program, function, arguments, done + [value], slots, fuel, more)
    }
  } else if fuel > 0 and 0 <= function < program.functions.size {
    more_fuel(program, program.functions[function].body, done, fuel - 1, more - 1)
  }
}
