part of reducer

// One moment in a run of both programs: the reduced code's slots, the source's variables, and the
// values of the arguments that a call has evaluated so far. `fuel` is the source's.
spec data World {
  slots: List<Value>,
  variables: List<Value>,
  done: List<Value>,
  fuel: Int,
  code_fuel: Int,
}

// Whether the source and its reduced code each end as the other does. The source still makes the
// calls that were unfolded, so it may need `slack` more fuel.
spec fn World.matches(
  self,
  program: Program,
  source: Answer?,
  outcome: Outcome,
  slack: Int,
) -> Bool {
  outcome.is_sound(@setting(program))
    and @ends_alike(source, outcome.answer(@setting(program)), slack)
}

spec fn World.ends_alike(self, source: Answer?, reduced: Answer?, slack: Int) -> Bool {
  (@fuel > @code_fuel or meaning.keeps(source, reduced))
    and (@fuel < max(@code_fuel, 0) + slack or meaning.keeps(reduced, source))
}

spec fn World.setting(self, program: Program) -> Setting {
  Setting { program, slots: @slots, fuel: @code_fuel }
}

spec fn agrees(
  program: Program,
  expr: Expr,
  scope: [Residue],
  slots: Int,
  outcome: Outcome,
  slack: Int,
) -> Bool {
  every world: World {
    if world.slots.size == slots and stand_for(scope, world.slots, world.variables) {
      world.matches(program, meaning.of(program, expr, world.variables, world.fuel), outcome, slack)
    }
  }
}

spec fn World.rest_of(self, program: Program, call: Call) -> Answer? {
  meaning.of_rest(program, call.function, call.arguments.value, @done, @variables, @fuel)
}

spec fn agrees_with_rest(
  program: Program,
  call: Call,
  atoms: [Residue],
  scope: [Residue],
  slots: Int,
  outcome: Outcome,
  slack: Int,
) -> Bool {
  every world: World {
    if world.slots.size == slots
        and stand_for(scope, world.slots, world.variables)
        and stand_for(atoms, world.slots, world.done) {
      world.matches(program, world.rest_of(program, call), outcome, slack)
    }
  }
}

spec fn agrees_with_call(
  program: Program,
  function: Int,
  atoms: [Residue],
  slots: Int,
  outcome: Outcome,
  slack: Int,
) -> Bool {
  every world: World {
    if world.slots.size == slots and stand_for(atoms, world.slots, world.done) {
      world.matches(
        program,
        meaning.of_call(program, function, world.done, world.fuel),
        outcome,
        slack,
      )
    }
  }
}

// These two apply `agrees` and `agrees_with_rest` to one world.
proof fn agreement_in(
  world: World,
  program: Program,
  expr: Expr,
  scope: [Residue],
  outcome: Outcome,
  slack: Int,
) {
  require agrees(program, expr, scope, world.slots.size, outcome, slack)
  require stand_for(scope, world.slots, world.variables)
  claim world.matches(
    program,
    meaning.of(program, expr, world.variables, world.fuel),
    outcome,
    slack,
  )
}

proof fn agreement_with_rest_in(
  world: World,
  program: Program,
  call: Call,
  atoms: [Residue],
  scope: [Residue],
  outcome: Outcome,
  slack: Int,
) {
  require agrees_with_rest(program, call, atoms, scope, world.slots.size, outcome, slack)
  require stand_for(scope, world.slots, world.variables), stand_for(atoms, world.slots, world.done)
  claim world.matches(program, world.rest_of(program, call), outcome, slack)
}

proof fn more_slots(atoms: [Residue], slots: [Value], values: [Value], more: [Value]) {
  require stand_for(atoms, slots, values), slots.is_prefix_of(more)
  claim stand_for(atoms, more, values)

  prove every i in 0..atoms.size { value_of(code_of(atoms[i]), more) == values[i] } by {
    residues.keeps_its_value(code_of(atoms[i]), slots, more)
  }
}

proof fn an_atom_agrees(
  program: Program,
  expr: Expr,
  scope: [Residue],
  slots: Int,
  whole: Outcome,
  slack: Int,
) {
  require whole.lets.size == 0
  require match expr.form {
    :literal(value) => whole.residue == :known(value)
    :variable(slot) => slot < scope.size and code_of(whole.residue) == code_of(scope[slot])
    else => false
  }

  claim agrees(program, expr, scope, slots, whole, slack)

  prove every world: World {
    if world.slots.size == slots and stand_for(scope, world.slots, world.variables) {
      world.matches(program, meaning.of(program, expr, world.variables, world.fuel), whole, slack)
    }
  } by {
    residues.gives_its_value(world.setting(program), code_of(whole.residue))
  }
}

// What's known in one world once the first part of an expression has been evaluated. `whole` is the
// code of that part's `let`s and of all that follows them.
proof fn first_part_in(
  world: World,
  program: Program,
  part: Expr,
  scope: [Residue],
  first: Outcome,
  rest: Outcome,
  whole: Outcome,
  slack: Int,
) {
  require agrees(program, part, scope, world.slots.size, first, slack)
  require stand_for(scope, world.slots, world.variables), whole.follows(first.lets, rest)
  claim world.matches(program, meaning.of(program, part, world.variables, world.fuel), first, slack)
  claim whole.follows_in(first.lets, rest, world.setting(program))
  claim if progress(world.setting(program), first.lets) is :through(slots) {
    stand_for(scope, slots, world.variables)
      and if is_atom(first.residue) {
        value_of(code_of(first.residue), slots) is some(value)
          and first.answer(world.setting(program)) == :value(value)
      }
  }

  if progress(world.setting(program), first.lets) is :through(slots) {
    more_slots(scope, world.slots, world.variables, slots)
    residues.gives_its_value(Setting { ..world.setting(program), slots }, code_of(first.residue))
  }
}

proof fn a_let_agrees(
  program: Program,
  expr: Expr,
  scope: [Residue],
  slots: Int,
  bound: Outcome,
  rest: Outcome,
  whole: Outcome,
  slack: Int,
) {
  require expr.form is :bind(_, value, body)
    and agrees(program, value.value, scope, slots, bound, slack)
    and agrees(program, body.value, scope + [bound.residue], slots + bound.lets.size, rest, slack)
  require is_atom(bound.residue), whole.follows(bound.lets, rest)
  claim agrees(program, expr, scope, slots, whole, slack)

  :bind(_, value, body) = expr.form else return
  prove every world: World {
    if world.slots.size == slots and stand_for(scope, world.slots, world.variables) {
      world.matches(program, meaning.of(program, expr, world.variables, world.fuel), whole, slack)
    }
  } by {
    first_part_in(world, program, value.value, scope, bound, rest, whole, slack)
    if progress(world.setting(program), bound.lets) is :through(more)
        and value_of(code_of(bound.residue), more) is some(held) {
      inside = World { ..world, slots: more, variables: world.variables + [held] }
      agreement_in(inside, program, body.value, scope + [bound.residue], rest, slack)
    }
  }
}

proof fn a_decided_test_agrees(
  program: Program,
  expr: Expr,
  scope: [Residue],
  slots: Int,
  decided: Outcome,
  rest: Outcome,
  whole: Outcome,
  slack: Int,
) {
  require expr.form is :branch(condition, yes, no)
    and decided.residue is :known(:truth(holds))
    and agrees(program, condition.value, scope, slots, decided, slack)
    and agrees(
      program,
      if holds { yes.value } else { no.value },
      scope,
      slots + decided.lets.size,
      rest,
      slack,
    )
  require whole.follows(decided.lets, rest)
  claim agrees(program, expr, scope, slots, whole, slack)

  :branch(condition, yes, no) = expr.form else return
  taken = if decided.residue is :known(:truth(true)) { yes.value } else { no.value }
  prove every world: World {
    if world.slots.size == slots and stand_for(scope, world.slots, world.variables) {
      world.matches(program, meaning.of(program, expr, world.variables, world.fuel), whole, slack)
    }
  } by {
    first_part_in(world, program, condition.value, scope, decided, rest, whole, slack)
    if progress(world.setting(program), decided.lets) is :through(more) {
      agreement_in(World { ..world, slots: more }, program, taken, scope, rest, slack)
    }
  }
}

spec fn is_code_of(code: Expr, outcome: Outcome) -> Bool {
  every setting: Setting { setting.of(code) == outcome.answer(setting) }
}

proof fn a_waiting_test_agrees(
  program: Program,
  expr: Expr,
  scope: [Residue],
  slots: Int,
  decided: Outcome,
  if_true: Outcome,
  if_false: Outcome,
  whole: Outcome,
  slack: Int,
) {
  require expr.form is :branch(condition, yes, no)
    and agrees(program, condition.value, scope, slots, decided, slack)
    and agrees(program, yes.value, scope, slots, if_true, slack)
    and agrees(program, no.value, scope, slots, if_false, slack)
  require whole.lets.size == 0, not is_atom(whole.residue)
  require code_of(whole.residue).form is :branch(condition, yes, no)
    and is_code_of(condition.value, decided)
    and is_code_of(yes.value, if_true)
    and is_code_of(no.value, if_false)
  claim agrees(program, expr, scope, slots, whole, slack)
}

proof fn two_operands_agree(
  program: Program,
  expr: Expr,
  scope: [Residue],
  slots: Int,
  left: Outcome,
  right: Outcome,
  rest: Outcome,
  whole: Outcome,
  slack: Int,
) {
  require expr.form is :binary(operator, first, second)
    and agrees(program, first.value, scope, slots, left, slack)
    and agrees(program, second.value, scope, slots + left.lets.size, right, slack)
    and operations.is_binary(rest, operator, left.residue, right)
  require whole.follows(left.lets, rest)
  claim agrees(program, expr, scope, slots, whole, slack)

  :binary(operator, first, second) = expr.form else return
  prove every world: World {
    if world.slots.size == slots and stand_for(scope, world.slots, world.variables) {
      world.matches(program, meaning.of(program, expr, world.variables, world.fuel), whole, slack)
    }
  } by {
    first_part_in(world, program, first.value, scope, left, rest, whole, slack)
    setting = world.setting(program)
    if progress(setting, left.lets) is :through(more) {
      inside = World { ..world, slots: more }
      agreement_in(inside, program, second.value, scope, right, slack)
    }
  }
}

// How many variables the reduced code has once the first `count` arguments have their `let`s.
spec fn slots_before(arguments: [Argument], first: Int, count: Int) -> Int {
  previous = arguments.get(count - 1) else return first
  previous.slots + previous.outcome.lets.size
}

spec fn are_reduced(
  program: Program,
  call: Call,
  scope: [Residue],
  slots: Int,
  arguments: [Argument],
  slack: Int,
) -> Bool {
  arguments.size <= call.arguments.value.size and every i, argument in arguments {
    argument.slots == slots_before(arguments, slots, i)
      and is_atom(argument.outcome.residue)
      and agrees(program, call.arguments.value[i], scope, argument.slots, argument.outcome, slack)
  }
}

proof fn an_argument_agrees(
  program: Program,
  call: Call,
  atoms: [Residue],
  scope: [Residue],
  slots: Int,
  bound: Outcome,
  rest: Outcome,
  whole: Outcome,
  slack: Int,
) {
  require atoms.size < call.arguments.value.size, is_atom(bound.residue)
  require agrees(program, call.arguments.value[atoms.size], scope, slots, bound, slack)
  require agrees_with_rest(
    program,
    call,
    atoms + [bound.residue],
    scope,
    slots + bound.lets.size,
    rest,
    slack,
  )
  require whole.follows(bound.lets, rest)
  claim agrees_with_rest(program, call, atoms, scope, slots, whole, slack)

  argument = call.arguments.value[atoms.size]
  prove every world: World {
    if world.slots.size == slots
        and stand_for(scope, world.slots, world.variables)
        and stand_for(atoms, world.slots, world.done) {
      world.matches(program, world.rest_of(program, call), whole, slack)
    }
  } by {
    first_part_in(world, program, argument, scope, bound, rest, whole, slack)
    if progress(world.setting(program), bound.lets) is :through(more)
        and value_of(code_of(bound.residue), more) is some(held) {
      more_slots(atoms, world.slots, world.done, more)
      inside = World { ..world, slots: more, done: world.done + [held] }
      agreement_with_rest_in(inside, program, call, atoms + [bound.residue], scope, rest, slack)
    }
  }
}

proof fn whole_call_agrees(
  program: Program,
  expr: Expr,
  scope: [Residue],
  slots: Int,
  whole: Outcome,
  slack: Int,
) {
  require expr.form is :call(function, arguments)
    and agrees_with_rest(
      program,
      Call { span: expr.span, function, arguments },
      [],
      scope,
      slots,
      whole,
      slack,
    )
  claim agrees(program, expr, scope, slots, whole, slack)

  :call(function, arguments) = expr.form else return
  call = Call { span: expr.span, function, arguments }
  prove every world: World {
    if world.slots.size == slots and stand_for(scope, world.slots, world.variables) {
      world.matches(program, meaning.of(program, expr, world.variables, world.fuel), whole, slack)
    }
  } by {
    agreement_with_rest_in(World { ..world, done: [] }, program, call, [], scope, whole, slack)
  }
}

spec fn is_call_on(code: Expr, function: Int, atoms: [Residue]) -> Bool {
  code.form is :call(called, arguments)
    and called == function
    and arguments.value.size == atoms.size
    and every i in 0..atoms.size { arguments.value[i] == code_of(atoms[i]) }
}

spec fn is_waiting_call(outcome: Outcome, function: Int, atoms: [Residue]) -> Bool {
  outcome.lets.size == 0
    and not is_atom(outcome.residue)
    and is_call_on(code_of(outcome.residue), function, atoms)
}

proof fn waiting_agrees(
  program: Program,
  function: Int,
  atoms: [Residue],
  slots: Int,
  left: Outcome,
  slack: Int,
) {
  require is_waiting_call(left, function, atoms), slack >= 0
  claim agrees_with_call(program, function, atoms, slots, left, slack)

  :call(_, arguments) = code_of(left.residue).form else return
  prove every world: World {
    if stand_for(atoms, world.slots, world.done) {
      world.matches(
        program,
        meaning.of_call(program, function, world.done, world.fuel),
        left,
        slack,
      )
    }
  } by {
    residues.arguments_give_their_values(
      world.setting(program),
      function,
      arguments.value,
      [],
      world.done,
    )
    less = min(world.fuel, world.code_fuel)
    more = max(world.fuel, world.code_fuel)
    meaning.more_fuel_for_rest(program, function, [], world.done, [], less, more)
  }
}

spec fn is_hidden(argument: Residue, atom: Residue) -> Bool {
  code_of(argument).form is :unary(:later, inner) and inner.value == code_of(atom)
}

proof fn hiding_agrees(
  program: Program,
  function: Int,
  atoms: [Residue],
  arguments: [Residue],
  slots: Int,
  left: Outcome,
) {
  require is_waiting_call(left, function, arguments), arguments.size == atoms.size
  require every i in 0..atoms.size {
    arguments[i] == atoms[i] or is_hidden(arguments[i], atoms[i])
  }

  claim agrees_with_call(program, function, atoms, slots, left, 0)

  waiting_agrees(program, function, arguments, slots, left, 0)
}

proof fn unfolding_agrees(
  program: Program,
  function: Int,
  atoms: [Residue],
  slots: Int,
  whole: Outcome,
  slack: Int,
) {
  require 0 <= function < program.functions.size, slack >= 0
  require agrees(program, program.functions[function].body, atoms, slots, whole, slack)
  claim agrees_with_call(program, function, atoms, slots, whole, slack + 1)

  prove every world: World {
    if world.slots.size == slots and stand_for(atoms, world.slots, world.done) {
      world.matches(
        program,
        meaning.of_call(program, function, world.done, world.fuel),
        whole,
        slack + 1,
      )
    }
  } by {
    inside = World { ..world, variables: world.done, fuel: world.fuel - 1 }
    agreement_in(inside, program, program.functions[function].body, atoms, whole, slack)
  }
}

spec fn all_agree(
  program: Program,
  call: Call,
  scope: [Residue],
  slots: Int,
  arguments: [Residue],
  slack: Int,
) -> Bool {
  arguments.size <= call.arguments.value.size and every i, residue in arguments {
    agrees(program, call.arguments.value[i], scope, slots, Outcome { residue }, slack)
  }
}

proof fn staying_in_place_agrees(
  program: Program,
  call: Call,
  scope: [Residue],
  slots: Int,
  arguments: [Residue],
  left: Outcome,
  slack: Int,
) {
  require arguments.size == call.arguments.value.size, slack >= 0
  require all_agree(program, call, scope, slots, arguments, slack)
  require is_waiting_call(left, call.function, arguments)
  claim agrees_with_rest(program, call, [], scope, slots, left, slack)

  :call(_, passed) = code_of(left.residue).form else return
  prove every world: World {
    if world.slots.size == slots
        and stand_for(scope, world.slots, world.variables)
        and world.done.size == 0 {
      world.matches(program, world.rest_of(program, call), left, slack)
    }
  } by {
    the_rest_agrees_in(world, program, call, scope, arguments, passed.value, world.done, slack)
  }
}

proof fn the_rest_agrees_in(
  world: World,
  program: Program,
  call: Call,
  scope: [Residue],
  arguments: [Residue],
  passed: [Expr],
  done: [Value],
  slack: Int,
) {
  require arguments.size == call.arguments.value.size, passed.size == arguments.size, slack >= 0
  require every i in 0..passed.size { passed[i] == code_of(arguments[i]) }
  require all_agree(program, call, scope, world.slots.size, arguments, slack)
  require stand_for(scope, world.slots, world.variables)
  decreases max(passed.size - done.size, 0)
  claim world.ends_alike(
    meaning.of_rest(
      program, call.function, call.arguments.value, done, world.variables, world.fuel,
    ),
    meaning.of_rest(program, call.function, passed, done, world.slots, world.code_fuel),
    slack,
  )

  if done.size < passed.size {
    next = call.arguments.value[done.size]

    // The next argument ends in the same way in both, so both go on with the same value.
    agreement_in(world, program, next, scope, Outcome { residue: arguments[done.size] }, slack)
    if meaning.of(program, next, world.variables, world.fuel) is some(:value(held)) {
      the_rest_agrees_in(world, program, call, scope, arguments, passed, done + [held], slack)
    }
  } else {
    less = min(world.fuel, world.code_fuel)
    more = max(world.fuel, world.code_fuel)
    meaning.more_fuel_for_rest(program, call.function, [], done, [], less, more)
  }
}

proof fn body_agrees(
  program: Program,
  variant: Variant,
  given: Given,
  outcome: Outcome,
  code: Expr,
) {
  require variant.function < program.functions.size,
    given.is_for(variant),
    is_code_of(code, outcome)
  require agrees(
    program,
    program.functions[variant.function].body,
    given.atoms,
    given.slots,
    outcome,
    max_depth_of_unfolding,
  )
  claim is_body_for(program, variant, code)

  prove every trial: variants.Trial {
    if variant.covers(trial.inputs) { trial.is_passed_by(program, variant, code) }
  } by {
    world = World {
      slots: variant.remaining(trial.inputs),
      variables: trial.inputs,
      done: [],
      fuel: trial.fuel,
      code_fuel: trial.fuel,
    }

    body = program.functions[variant.function].body
    ahead = World { ..world, fuel: max(trial.fuel, 0) + max_depth_of_unfolding }
    agreement_in(world, program, body, given.atoms, outcome, max_depth_of_unfolding)
    agreement_in(ahead, program, body, given.atoms, outcome, max_depth_of_unfolding)
    prove world.setting(program).of(code) == outcome.answer(world.setting(program))
  }
}

// How much deeper unfolding may go.
spec fn room(depth: Int) -> Int { max(max_depth_of_unfolding + 1 - depth, 0) }
