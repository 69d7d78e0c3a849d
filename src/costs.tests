// Counts what a run does, so that the work of two programs can be compared.
import ./operators { Answer }
import ./syntax { Expr, Program }
import ./values { Value }

pub data Cost {
  operations: Int = 0,
  tests: Int = 0,
  calls: Int = 0,
  lets: Int = 0,
  parts: Int = 0,       // The arguments that are parts of a partly known list.
  unfinished: Int = 0,  // The expressions that a failure cut short.
}

data Failed {}

// The run has to be one that ends. If it fails, this counts what it did until then. `parts`
// says how many of each function's parameters are parts of lists.
pub fn of_run(program: Program, inputs: [Value], parts: [Int] = []) -> Cost {
  var total = Cost {}
  _ = total.evaluate(program, parts, program.functions[0].body, inputs) catch _ {}
  total
}

fn Cost.evaluate(edit self, program: Program, parts: [Int], expr: Expr, slots: [Value]) -> Value {
  @unfinished += 1
  answer = match expr.form {
    :literal(value) => value
    :variable(slot) => slots[slot]
    :bind(_, value, body) => {
      @lets += 1
      bound = @evaluate(program, parts, value.value, slots)
      @evaluate(program, parts, body.value, slots + [bound])
    }
    :branch(condition, yes, no) => {
      decided = @evaluate(program, parts, condition.value, slots)
      @tests += 1
      :truth(holds) = decided else fail Failed {}
      @evaluate(program, parts, if holds { yes.value } else { no.value }, slots)
    }
    :unary(operator, operand) => {
      value = @evaluate(program, parts, operand.value, slots)
      @count(operator.apply(value))
    }
    :binary(operator, left, right) => {
      first = @evaluate(program, parts, left.value, slots)
      second = @evaluate(program, parts, right.value, slots)
      @count(operator.apply(first, second))
    }
    :call(function, arguments) => {
      @parts += parts.get(function) else 0
      inputs = arguments.value.map(argument => @evaluate(program, parts, argument, slots))
      @calls += 1
      @evaluate(program, parts, program.functions[function].body, inputs)
    }
  }

  @unfinished -= 1
  answer
}

fn Cost.count(edit self, answer: Answer) -> Value {
  @operations += 1
  :value(value) = answer else fail Failed {}
  value
}
