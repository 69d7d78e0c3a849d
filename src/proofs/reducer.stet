part of reducer

// One moment in a run of both programs: the reduced code's slots, the source's variables, and the
// values of the arguments that a call has evaluated so far. `fuel` is the source's.
spec data World {
  slots: List<Value>,
  variables: List<Value>,
  done: List<Value>,
  fuel: Int,
  code_fuel: Int,
}

// Whether the source and its reduced code each end as the other does. The source still makes the
// calls that were unfolded, so it may need `slack` more fuel.
spec fn World.matches(self, program: Program, source: Answer?, code: Expr, slack: Int) -> Bool {
  reduced = meaning.of(program, code, @slots, @code_fuel)
  (@fuel > @code_fuel or meaning.keeps(source, reduced))
    and (@fuel < max(@code_fuel, 0) + slack or meaning.keeps(reduced, source))
    and if code.form is :variable(slot) { slot < @slots.size } else { true }
}

spec fn code_of(residue: Residue) -> Expr {
  match residue {
    :known(value) => Expr { span: nowhere, form: :literal(value) }
    :delayed(code, _) => code
  }
}

// The value of an atom, which may be under a `later`.
spec fn value_of(atom: Residue, slots: [Value]) -> Value? {
  match code_of(atom).form {
    :literal(value) => value
    :variable(slot) if slot < slots.size => slots[slot]
    :unary(:later, operand) => if operand.form is :literal(value) { value } else { none }
    else => none
  }
}

spec fn stand_for(atoms: [Residue], slots: [Value], values: [Value]) -> Bool {
  atoms.size == values.size and every i in 0..atoms.size { value_of(atoms[i], slots) == values[i] }
}

spec fn agrees(
  program: Program,
  expr: Expr,
  scope: [Residue],
  slots: Int,
  residue: Residue,
  slack: Int,
) -> Bool {
  every world: World {
    if world.slots.size == slots and stand_for(scope, world.slots, world.variables) {
      world.matches(
        program,
        meaning.of(program, expr, world.variables, world.fuel),
        code_of(residue),
        slack,
      )
    }
  }
}

spec fn agrees_with_rest(
  program: Program,
  call: Call,
  atoms: [Residue],
  scope: [Residue],
  slots: Int,
  residue: Residue,
  slack: Int,
) -> Bool {
  every world: World {
    if world.slots.size == slots
        and stand_for(scope, world.slots, world.variables)
        and stand_for(atoms, world.slots, world.done) {
      world.matches(
        program,
        meaning.of_rest(
          program, call.function, call.arguments.value, world.done, world.variables, world.fuel,
        ),
        code_of(residue),
        slack,
      )
    }
  }
}

spec fn agrees_with_call(
  program: Program,
  function: Int,
  atoms: [Residue],
  slots: Int,
  code: Expr,
  slack: Int,
) -> Bool {
  every world: World {
    if world.slots.size == slots and stand_for(atoms, world.slots, world.done) {
      world.matches(
        program,
        meaning.of_call(program, function, world.done, world.fuel),
        code,
        slack,
      )
    }
  }
}

proof fn arguments_give_their_values(
  program: Program,
  function: Int,
  arguments: [Expr],
  values: [Value],
  count: Int,
  slots: [Value],
  fuel: Int,
) {
  require arguments.size == values.size, 0 <= count <= values.size
  require every i in 0..values.size {
    meaning.of(program, arguments[i], slots, fuel) == :value(values[i])
  }

  decreases values.size - count
  claim meaning.of_rest(program, function, arguments, values[..count], slots, fuel)
    == meaning.of_call(program, function, values, fuel)

  if count < values.size {
    arguments_give_their_values(program, function, arguments, values, count + 1, slots, fuel)
  }
}

spec fn is_call_on(code: Expr, function: Int, atoms: [Residue]) -> Bool {
  code.form is :call(called, arguments)
    and called == function
    and arguments.value.size == atoms.size
    and every i in 0..atoms.size { arguments.value[i] == code_of(atoms[i]) }
}

proof fn waiting_agrees(
  program: Program,
  function: Int,
  atoms: [Residue],
  slots: Int,
  code: Expr,
  slack: Int,
) {
  require is_call_on(code, function, atoms), slack >= 0
  claim agrees_with_call(program, function, atoms, slots, code, slack)

  :call(_, arguments) = code.form else return
  prove every world: World {
    if stand_for(atoms, world.slots, world.done) {
      world.matches(
        program,
        meaning.of_call(program, function, world.done, world.fuel),
        code,
        slack,
      )
    }
  } by {
    arguments_give_their_values(
      program,
      function,
      arguments.value,
      world.done,
      0,
      world.slots,
      world.code_fuel,
    )
    less = min(world.fuel, world.code_fuel)
    more = max(world.fuel, world.code_fuel)
    meaning.more_fuel_for_rest(program, function, [], world.done, [], less, more)
  }
}

proof fn unfolding_agrees(
  program: Program,
  function: Int,
  atoms: [Residue],
  slots: Int,
  residue: Residue,
  slack: Int,
) {
  require 0 <= function < program.functions.size, slack >= 0
  require agrees(program, program.functions[function].body, atoms, slots, residue, slack)
  claim agrees_with_call(program, function, atoms, slots, code_of(residue), slack + 1)

  prove every world: World {
    if world.slots.size == slots and stand_for(atoms, world.slots, world.done) {
      world.matches(
        program,
        meaning.of_call(program, function, world.done, world.fuel),
        code_of(residue),
        slack + 1,
      )
    }
  } by {
    inside = World { ..world, variables: world.done, fuel: world.fuel - 1 }
    prove inside.matches(
      program,
      meaning.of(program, program.functions[function].body, inside.variables, inside.fuel),
      code_of(residue),
      slack,
    )
  }
}

spec fn is_atom(residue: Residue) -> Bool { code_of(residue).form is :literal(_) | :variable(_) }

spec fn is_let(residue: Residue, bound: Residue, rest: Residue) -> Bool {
  code_of(residue).form is :bind(_, value, body)
    and value.value == code_of(bound)
    and body.value == code_of(rest)
}

proof fn one_more_slot(atoms: [Residue], slots: [Value], values: [Value], extra: Value) {
  require stand_for(atoms, slots, values)
  claim stand_for(atoms, slots + [extra], values)
}

proof fn one_more_atom(
  atoms: [Residue],
  slots: [Value],
  values: [Value],
  atom: Residue,
  value: Value,
) {
  require stand_for(atoms, slots, values), value_of(atom, slots) == value
  claim stand_for(atoms + [atom], slots, values + [value])
}

// These two apply `agrees` and `agrees_with_rest` to one world.
proof fn agreement_in(
  world: World,
  program: Program,
  expr: Expr,
  scope: [Residue],
  residue: Residue,
  slack: Int,
) {
  require agrees(program, expr, scope, world.slots.size, residue, slack),
    stand_for(scope, world.slots, world.variables)
  claim world.matches(
    program,
    meaning.of(program, expr, world.variables, world.fuel),
    code_of(residue),
    slack,
  )
}

proof fn agreement_with_rest_in(
  world: World,
  program: Program,
  call: Call,
  atoms: [Residue],
  scope: [Residue],
  residue: Residue,
  slack: Int,
) {
  require agrees_with_rest(program, call, atoms, scope, world.slots.size, residue, slack)
  require stand_for(scope, world.slots, world.variables), stand_for(atoms, world.slots, world.done)
  claim world.matches(
    program,
    meaning.of_rest(
      program, call.function, call.arguments.value, world.done, world.variables, world.fuel,
    ),
    code_of(residue),
    slack,
  )
}

// A `let` whose value is an atom is dropped.
proof fn substituting_agrees(
  program: Program,
  expr: Expr,
  scope: [Residue],
  slots: Int,
  bound: Residue,
  rest: Residue,
  slack: Int,
) {
  require expr.form is :bind(_, value, body)
    and agrees(program, value.value, scope, slots, bound, slack)
    and agrees(program, body.value, scope + [bound], slots, rest, slack)
  require is_atom(bound)
  claim agrees(program, expr, scope, slots, rest, slack)

  :bind(_, value, body) = expr.form else return
  prove every world: World {
    if world.slots.size == slots and stand_for(scope, world.slots, world.variables) {
      world.matches(
        program,
        meaning.of(program, expr, world.variables, world.fuel),
        code_of(rest),
        slack,
      )
    }
  } by {
    agreement_in(world, program, value.value, scope, bound, slack)
    if value_of(bound, world.slots) is some(held) {
      one_more_atom(scope, world.slots, world.variables, bound, held)
      agreement_in(
        World { ..world, variables: world.variables + [held] },
        program,
        body.value,
        scope + [bound],
        rest,
        slack,
      )
    }
  }
}

proof fn keeping_a_let_agrees(
  program: Program,
  expr: Expr,
  scope: [Residue],
  slots: Int,
  bound: Residue,
  shared: Residue,
  rest: Residue,
  whole: Residue,
  slack: Int,
) {
  require expr.form is :bind(_, value, body)
    and agrees(program, value.value, scope, slots, bound, slack)
    and agrees(program, body.value, scope + [shared], slots + 1, rest, slack)
  require code_of(shared).form is :variable(slot) and slot == slots, is_let(whole, bound, rest)
  claim agrees(program, expr, scope, slots, whole, slack)

  :bind(_, value, body) = expr.form else return
  prove every world: World {
    if world.slots.size == slots and stand_for(scope, world.slots, world.variables) {
      world.matches(
        program,
        meaning.of(program, expr, world.variables, world.fuel),
        code_of(whole),
        slack,
      )
    }
  } by {
    agreement_in(world, program, value.value, scope, bound, slack)
    if meaning.of(program, value.value, world.variables, world.fuel) is some(:value(held)) {
      inside = World { ..world, slots: world.slots + [held], variables: world.variables + [held] }
      one_more_slot(scope, world.slots, world.variables, held)
      one_more_atom(scope, inside.slots, world.variables, shared, held)
      agreement_in(inside, program, body.value, scope + [shared], rest, slack)
    }
  }
}

proof fn passing_an_atom_agrees(
  program: Program,
  call: Call,
  atoms: [Residue],
  scope: [Residue],
  slots: Int,
  bound: Residue,
  rest: Residue,
  slack: Int,
) {
  require atoms.size < call.arguments.value.size, is_atom(bound)
  require agrees(program, call.arguments.value[atoms.size], scope, slots, bound, slack)
  require agrees_with_rest(program, call, atoms + [bound], scope, slots, rest, slack)
  claim agrees_with_rest(program, call, atoms, scope, slots, rest, slack)

  argument = call.arguments.value[atoms.size]
  prove every world: World {
    if world.slots.size == slots
        and stand_for(scope, world.slots, world.variables)
        and stand_for(atoms, world.slots, world.done) {
      world.matches(
        program,
        meaning.of_rest(
          program, call.function, call.arguments.value, world.done, world.variables, world.fuel,
        ),
        code_of(rest),
        slack,
      )
    }
  } by {
    agreement_in(world, program, argument, scope, bound, slack)
    if value_of(bound, world.slots) is some(held) {
      one_more_atom(atoms, world.slots, world.done, bound, held)
      agreement_with_rest_in(
        World { ..world, done: world.done + [held] },
        program,
        call,
        atoms + [bound],
        scope,
        rest,
        slack,
      )
    }
  }
}

proof fn binding_an_argument_agrees(
  program: Program,
  call: Call,
  atoms: [Residue],
  scope: [Residue],
  slots: Int,
  bound: Residue,
  shared: Residue,
  rest: Residue,
  whole: Residue,
  slack: Int,
) {
  require atoms.size < call.arguments.value.size
  require agrees(program, call.arguments.value[atoms.size], scope, slots, bound, slack)
  require agrees_with_rest(program, call, atoms + [shared], scope, slots + 1, rest, slack)
  require code_of(shared).form is :variable(slot) and slot == slots, is_let(whole, bound, rest)
  claim agrees_with_rest(program, call, atoms, scope, slots, whole, slack)

  argument = call.arguments.value[atoms.size]
  prove every world: World {
    if world.slots.size == slots
        and stand_for(scope, world.slots, world.variables)
        and stand_for(atoms, world.slots, world.done) {
      world.matches(
        program,
        meaning.of_rest(
          program, call.function, call.arguments.value, world.done, world.variables, world.fuel,
        ),
        code_of(whole),
        slack,
      )
    }
  } by {
    agreement_in(world, program, argument, scope, bound, slack)
    if meaning.of(program, argument, world.variables, world.fuel) is some(:value(held)) {
      inside = World { ..world, slots: world.slots + [held], done: world.done + [held] }
      one_more_slot(scope, world.slots, world.variables, held)
      one_more_slot(atoms, world.slots, world.done, held)
      one_more_atom(atoms, inside.slots, world.done, shared, held)
      agreement_with_rest_in(inside, program, call, atoms + [shared], scope, rest, slack)
    }
  }
}

// How many variables the reduced code has once the first `count` arguments have their `let`s.
spec fn slots_before(arguments: [Argument], first: Int, count: Int) -> Int {
  previous = arguments.get(count - 1) else return first
  if is_atom(previous.residue) { previous.slot } else { previous.slot + 1 }
}

spec fn are_reduced(
  program: Program,
  call: Call,
  scope: [Residue],
  slots: Int,
  arguments: [Argument],
  slack: Int,
) -> Bool {
  arguments.size <= call.arguments.value.size and every i, argument in arguments {
    argument.slot == slots_before(arguments, slots, i)
      and agrees(program, call.arguments.value[i], scope, argument.slot, argument.residue, slack)
  }
}

proof fn an_argument_agrees(
  program: Program,
  call: Call,
  atoms: [Residue],
  scope: [Residue],
  argument: Argument,
  atom: Residue,
  rest: Residue,
  whole: Residue,
  slack: Int,
) {
  require atoms.size < call.arguments.value.size
  require agrees(
    program,
    call.arguments.value[atoms.size],
    scope,
    argument.slot,
    argument.residue,
    slack,
  )
  require if is_atom(argument.residue) {
    atom == argument.residue
      and whole == rest
      and agrees_with_rest(program, call, atoms + [atom], scope, argument.slot, rest, slack)
  } else {
    code_of(atom).form is :variable(slot)
      and slot == argument.slot
      and is_let(whole, argument.residue, rest)
      and agrees_with_rest(program, call, atoms + [atom], scope, argument.slot + 1, rest, slack)
  }

  claim agrees_with_rest(program, call, atoms, scope, argument.slot, whole, slack)

  Argument { residue, slot } = argument
  if is_atom(residue) {
    passing_an_atom_agrees(program, call, atoms, scope, slot, residue, rest, slack)
  } else {
    binding_an_argument_agrees(program, call, atoms, scope, slot, residue, atom, rest, whole, slack)
  }
}

spec fn all_agree(
  program: Program,
  call: Call,
  scope: [Residue],
  slots: Int,
  arguments: [Residue],
  slack: Int,
) -> Bool {
  arguments.size <= call.arguments.value.size and every i, argument in arguments {
    agrees(program, call.arguments.value[i], scope, slots, argument, slack)
  }
}

proof fn staying_in_place_agrees(
  program: Program,
  call: Call,
  scope: [Residue],
  slots: Int,
  arguments: [Residue],
  left: Residue,
  slack: Int,
) {
  require arguments.size == call.arguments.value.size, slack >= 0
  require all_agree(program, call, scope, slots, arguments, slack)
  require is_call_on(code_of(left), call.function, arguments)
  claim agrees_with_rest(program, call, [], scope, slots, left, slack)

  :call(_, passed) = code_of(left).form else return
  prove every world: World {
    if world.slots.size == slots
        and stand_for(scope, world.slots, world.variables)
        and world.done.size == 0 {
      world.matches(
        program,
        meaning.of_rest(
          program, call.function, call.arguments.value, world.done, world.variables, world.fuel,
        ),
        code_of(left),
        slack,
      )
    }
  } by {
    the_rest_agrees_in(world, program, call, scope, arguments, passed.value, world.done, slack)
  }
}

proof fn the_rest_agrees_in(
  world: World,
  program: Program,
  call: Call,
  scope: [Residue],
  arguments: [Residue],
  passed: [Expr],
  done: [Value],
  slack: Int,
) {
  require arguments.size == call.arguments.value.size, passed.size == arguments.size, slack >= 0
  require every i in 0..passed.size { passed[i] == code_of(arguments[i]) }
  require all_agree(program, call, scope, world.slots.size, arguments, slack)
  require stand_for(scope, world.slots, world.variables)
  decreases max(passed.size - done.size, 0)

  spec source =
    meaning.of_rest(program, call.function, call.arguments.value, done, world.variables, world.fuel)
  spec reduced = meaning.of_rest(program, call.function, passed, done, world.slots, world.code_fuel)
  claim world.fuel > world.code_fuel or meaning.keeps(source, reduced)
  claim world.fuel < max(world.code_fuel, 0) + slack or meaning.keeps(reduced, source)

  if done.size < passed.size {
    next = call.arguments.value[done.size]

    // The next argument ends in the same way in both, so both go on with the same value.
    agreement_in(world, program, next, scope, arguments[done.size], slack)
    if meaning.of(program, next, world.variables, world.fuel) is some(:value(held)) {
      the_rest_agrees_in(world, program, call, scope, arguments, passed, done + [held], slack)
    }
  } else {
    less = min(world.fuel, world.code_fuel)
    more = max(world.fuel, world.code_fuel)
    meaning.more_fuel_for_rest(program, call.function, [], done, [], less, more)
  }
}

spec fn is_unary(residue: Residue, operator: Unary, operand: Residue) -> Bool {
  match residue {
    :known(value) => operand is :known(inner) and meaning.of_unary(operator, inner) == :value(value)
    :delayed(code, _) =>
      code.form is :unary(kept, inner) and kept == operator and inner.value == code_of(operand)
  }
}

spec fn is_binary(residue: Residue, operator: Binary, left: Residue, right: Residue) -> Bool {
  match residue {
    :known(value) => left is :known(a)
      and right is :known(b)
      and meaning.of_binary(operator, a, b) == :value(value)
    :delayed(code, _) => code.form is :binary(kept, a, b)
      and kept == operator
      and a.value == code_of(left)
      and b.value == code_of(right)
  }
}

spec fn is_hidden(argument: Residue, atom: Residue) -> Bool {
  atom is :known(_)
    and code_of(argument).form is :unary(:later, inner)
    and inner.value == code_of(atom)
}

proof fn hiding_agrees(
  program: Program,
  function: Int,
  atoms: [Residue],
  arguments: [Residue],
  slots: Int,
  code: Expr,
  slack: Int,
) {
  require is_call_on(code, function, arguments), arguments.size == atoms.size, slack >= 0
  require every i in 0..atoms.size {
    arguments[i] == atoms[i] or is_hidden(arguments[i], atoms[i])
  }

  claim agrees_with_call(program, function, atoms, slots, code, slack)

  waiting_agrees(program, function, arguments, slots, code, slack)
}

proof fn whole_call_agrees(
  program: Program,
  expr: Expr,
  scope: [Residue],
  slots: Int,
  residue: Residue,
  slack: Int,
) {
  require expr.form is :call(function, arguments)
    and agrees_with_rest(
      program,
      Call { span: expr.span, function, arguments },
      [],
      scope,
      slots,
      residue,
      slack,
    )
  claim agrees(program, expr, scope, slots, residue, slack)

  :call(function, arguments) = expr.form else return
  prove every world: World {
    if world.slots.size == slots and stand_for(scope, world.slots, world.variables) {
      world.matches(
        program,
        meaning.of(program, expr, world.variables, world.fuel),
        code_of(residue),
        slack,
      )
    }
  } by {
    agreement_with_rest_in(
      World { ..world, done: [] },
      program,
      Call { span: expr.span, function, arguments },
      [],
      scope,
      residue,
      slack,
    )
  }
}

spec fn is_scope_for(known: [Value?], count: Int, scope: [Residue]) -> Bool {
  scope.size == count and count <= known.size and every i in 0..count {
    match known[i] {
      some(value) => scope[i] == :known(value)
      none => code_of(scope[i]).form is :variable(slot) and slot == unknown_before(known, i)
    }
  }
}

proof fn where_it_remains(variant: Variant, inputs: [Value], position: Int) {
  require 0 <= position < inputs.size <= variant.known.size, variant.known[position] is none
  decreases inputs.size
  claim unknown_before(variant.known, position) < variant.remaining(inputs).size
  claim variant.remaining(inputs)[unknown_before(variant.known, position)] == inputs[position]

  if position < inputs.size - 1 {
    where_it_remains(variant, inputs[..inputs.size - 1], position)
  }
}

proof fn body_agrees(program: Program, variant: Variant, scope: [Residue], residue: Residue) {
  require variant.function < program.functions.size,
    is_scope_for(variant.known, variant.known.size, scope)
  require agrees(
    program,
    program.functions[variant.function].body,
    scope,
    unknown_before(variant.known, variant.known.size),
    residue,
    max_depth_of_unfolding,
  )
  claim is_body_for(program, variant, code_of(residue))

  prove every trial: variants.Trial {
    if variant.covers(trial.inputs) { trial.is_passed_by(program, variant, code_of(residue)) }
  } by {
    world = World {
      slots: variant.remaining(trial.inputs),
      variables: trial.inputs,
      done: [],
      fuel: trial.fuel,
      code_fuel: trial.fuel,
    }

    prove every i in 0..scope.size { value_of(scope[i], world.slots) == trial.inputs[i] } by {
      if variant.known[i] is none { where_it_remains(variant, trial.inputs, i) }
    }

    body = program.functions[variant.function].body
    ahead = World { ..world, fuel: max(trial.fuel, 0) + max_depth_of_unfolding }
    agreement_in(world, program, body, scope, residue, max_depth_of_unfolding)
    agreement_in(ahead, program, body, scope, residue, max_depth_of_unfolding)
  }
}

// How much deeper unfolding may go.
spec fn room(depth: Int) -> Int { max(max_depth_of_unfolding + 1 - depth, 0) }
