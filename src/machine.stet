// Runs a program. The machine has a stack of its own, so recursion is limited only by memory, and a
// call in tail position takes none.
part proofs/machine

import ./meaning
import ./operators { Answer, Binary, Unary }
import ./syntax { Expr, Program }
import ./values { Value }

pub data Run { answer: Answer, steps: Int }

pub data OutOfSteps {}

type Slots = Frozen<List<Value>>

type Task = evaluate(Expr, Slots) | deliver(Answer)

// What to do with the value that's being worked out.
type Frame =
  | bind(body: Frozen<Expr>, slots: Slots)
  | branch(yes: Frozen<Expr>, no: Frozen<Expr>, slots: Slots)
  | operand(Unary)
  | left_operand(Binary, right: Frozen<Expr>, slots: Slots)
  | right_operand(Binary, left: Value)
  | argument(Call)

data Call { function: Size, arguments: Frozen<List<Expr>>, done: List<Value>, slots: Slots }

pub fn run(program: Program, function: Size, inputs: [Value], max_steps: Int? = none) -> Run {
  require function < program.functions.size
  require inputs.size == program.functions[function].parameters.size
  claim if succeeds {
    meaning.of_call(program, function, inputs, result.steps + 1) == result.answer
  }

  var task: Task = :evaluate(program.functions[function].body, Frozen.of(copy inputs))
  var stack = List<Frame>(), steps = 0
  loop {
    invariant is_on_course(program, function, inputs, task, stack, steps)

    task = match take task {
      :evaluate(expr, slots) => evaluate(program, expr, slots, edit stack)
      :deliver(answer) => {
        :value(value) = answer else return Run { answer, steps }
        frame = stack.pop() else return Run { answer, steps }
        resume(program, frame, value, edit stack)
      }
    }

    steps += 1
    if max_steps is some(limit) and steps > limit { fail OutOfSteps {} }
  }
}

fn evaluate(program: Program, expr: Expr, take slots: Slots, edit stack: List<Frame>) -> Task {
  claim is_step(program, :evaluate(expr, slots), old stack, result, stack) by {
    same_outcome_is_step(program, :evaluate(expr, slots), old stack, result, stack)
  }

  match expr.form {
    :literal(value) => :deliver(:value(value))
    :variable(slot) => :deliver(:value(slots.value[slot]))
    :bind(_, value, body) => {
      stack.push(:bind(body, slots))
      :evaluate(value.value, slots)
    }
    :branch(condition, yes, no) => {
      stack.push(:branch(yes, no, slots))
      :evaluate(condition.value, slots)
    }
    :unary(operator, operand) => {
      stack.push(:operand(operator))
      :evaluate(operand.value, slots)
    }
    :binary(operator, left, right) => {
      stack.push(:left_operand(operator, right, slots))
      :evaluate(left.value, slots)
    }
    :call(function, arguments) =>
      continue_call(program, Call { function, arguments, done: [], slots }, edit stack)
  }
}

fn resume(program: Program, take frame: Frame, value: Value, edit stack: List<Frame>) -> Task {
  claim is_step(program, :deliver(:value(value)), old stack + [frame], result, stack) by {
    same_outcome_is_step(program, :deliver(:value(value)), old stack + [frame], result, stack)
  }

  match take frame {
    :bind(body, slots) => {
      var extended = slots.into_owned()
      extended.push(value)
      :evaluate(body.value, Frozen.of(extended))
    }
    :branch(yes, no, slots) => match value {
      :truth(holds) => :evaluate(if holds { yes.value } else { no.value }, slots)
      else => :deliver(operators.wrong_type(:truth, value))
    }
    :operand(operator) => :deliver(operator.apply(value))
    :left_operand(operator, right, slots) => {
      stack.push(:right_operand(operator, value))
      :evaluate(right.value, slots)
    }
    :right_operand(operator, left) => :deliver(operator.apply(left, value))
    :argument(waiting) => {
      var call = waiting
      call.done.push(value)
      continue_call(program, call, edit stack)
    }
  }
}

// Starts on the next argument, or on the function once it has them all.
fn continue_call(program: Program, take call: Call, edit stack: List<Frame>) -> Task {
  claim every fuel: Fuel {
    meaning.keeps(
      outcome(program, result, stack, fuel.amount),
      unwound(
        program,
        old stack,
        of_rest(program, call, call.done, fuel.amount + 1),
        fuel.amount + 1,
      ),
    )
  } by {
    outcome_with_more_fuel(program, result, stack, fuel.amount)
    unwinding_with_more_fuel(
      program,
      stack,
      of_task(program, result, fuel.amount),
      of_task(program, result, fuel.amount),
      fuel.amount,
    )
  }

  if call.done.size >= call.arguments.value.size {
    return :evaluate(program.functions[call.function].body, Frozen.of(take call.done))
  }

  task: Task = :evaluate(call.arguments.value[call.done.size], call.slots)
  stack.push(:argument(call))
  task
}
