part of machine

// How the run ends from a given state.
spec fn outcome(program: Program, task: Task, stack: [Frame], fuel: Int) -> Answer? {
  unwound(program, stack, of_task(program, task, fuel), fuel)
}

spec fn of_task(program: Program, task: Task, fuel: Int) -> Answer? {
  match task {
    :evaluate(expr, slots) => meaning.of(program, expr, slots.value, fuel)
    :deliver(answer) => answer
  }
}

spec fn unwound(program: Program, stack: [Frame], inner: Answer?, fuel: Int) -> Answer? {
  decreases stack.size
  claim if inner is not some(:value(_)) { result == inner }

  frame = stack.last() else return inner
  unwound(program, stack[..stack.size - 1], resumed(program, frame, inner, fuel), fuel)
}

spec fn resumed(program: Program, frame: Frame, inner: Answer?, fuel: Int) -> Answer? {
  some(:value(value)) = inner else return inner
  match frame {
    :bind(body, slots) => meaning.of(program, body.value, slots.value + [value], fuel)
    :branch(yes, no, slots) => match value {
      :truth(holds) =>
        meaning.of(program, if holds { yes.value } else { no.value }, slots.value, fuel)
      else => :fault(:wrong_type(:truth, value))
    }
    :operand(operator) => meaning.of_unary(operator, value)
    :left_operand(operator, right, slots) => match meaning.of(
      program, right.value, slots.value, fuel,
    ) {
      some(:value(second)) => meaning.of_binary(operator, value, second)
      stopped => stopped
    }
    :right_operand(operator, left) => meaning.of_binary(operator, left, value)
    :argument(call) => of_rest(program, call, call.done + [value], fuel)
  }
}

spec fn of_rest(program: Program, call: Call, done: [Value], fuel: Int) -> Answer? {
  meaning.of_rest(program, call.function, call.arguments.value, done, call.slots.value, fuel)
}

// Unlike an Int, this has no upper limit.
spec data Fuel { amount: Int } where amount >= 0

proof fn unwinding_with_more_fuel(
  program: Program,
  stack: [Frame],
  inner: Answer?,
  later: Answer?,
  fuel: Int,
) {
  require meaning.keeps(inner, later)
  decreases stack.size
  claim meaning.keeps(
    unwound(program, stack, inner, fuel),
    unwound(program, stack, later, fuel + 1),
  )

  frame = stack.last() else return
  resuming_with_more_fuel(program, frame, inner, fuel)
  unwinding_with_more_fuel(
    program,
    stack[..stack.size - 1],
    resumed(program, frame, inner, fuel),
    resumed(program, frame, later, fuel + 1),
    fuel,
  )
}

proof fn resuming_with_more_fuel(program: Program, frame: Frame, inner: Answer?, fuel: Int) {
  claim meaning.keeps(
    resumed(program, frame, inner, fuel),
    resumed(program, frame, inner, fuel + 1),
  )

  some(:value(value)) = inner else return
  if frame is :bind(body, slots) {
    meaning.more_fuel(program, body.value, slots.value + [value], fuel, fuel + 1)
  }

  if frame is :branch(yes, no, slots) {
    meaning.more_fuel(program, yes.value, slots.value, fuel, fuel + 1)
    meaning.more_fuel(program, no.value, slots.value, fuel, fuel + 1)
  }

  if frame is :left_operand(_, right, slots) {
    meaning.more_fuel(program, right.value, slots.value, fuel, fuel + 1)
  }

  if frame is :argument(call) {
    meaning.more_fuel_for_rest(
      program,
      call.function,
      call.arguments.value,
      call.done + [value],
      call.slots.value,
      fuel,
      fuel + 1,
    )
  }
}

proof fn outcome_with_more_fuel(program: Program, task: Task, stack: [Frame], fuel: Int) {
  claim meaning.keeps(outcome(program, task, stack, fuel), outcome(program, task, stack, fuel + 1))

  if task is :evaluate(expr, slots) {
    meaning.more_fuel(program, expr, slots.value, fuel, fuel + 1)
  }

  unwinding_with_more_fuel(
    program,
    stack,
    of_task(program, task, fuel),
    of_task(program, task, fuel + 1),
    fuel,
  )
}

// A step may make a call, so the state before it may need one more unit of fuel.
spec fn is_step(
  program: Program,
  before: Task,
  stack_before: [Frame],
  after: Task,
  stack_after: [Frame],
) -> Bool {
  every fuel: Fuel {
    meaning.keeps(
      outcome(program, after, stack_after, fuel.amount),
      outcome(program, before, stack_before, fuel.amount + 1),
    )
  }
}

proof fn same_outcome_is_step(
  program: Program,
  before: Task,
  stack_before: [Frame],
  after: Task,
  stack_after: [Frame],
) {
  claim if every fuel: Fuel {
    outcome(program, after, stack_after, fuel.amount + 1)
      == outcome(program, before, stack_before, fuel.amount + 1)
  } {
    is_step(program, before, stack_before, after, stack_after)
  }

  prove every fuel: Fuel {
    meaning.keeps(
      outcome(program, after, stack_after, fuel.amount),
      outcome(program, after, stack_after, fuel.amount + 1),
    )
  } by {
    outcome_with_more_fuel(program, after, stack_after, fuel.amount)
  }
}

spec fn is_on_course(
  program: Program,
  function: Int,
  inputs: [Value],
  task: Task,
  stack: [Frame],
  steps: Int,
) -> Bool {
  every fuel: Fuel {
    meaning.keeps(
      outcome(program, task, stack, fuel.amount),
      meaning.of_call(program, function, inputs, fuel.amount + steps + 1),
    )
  }
}
