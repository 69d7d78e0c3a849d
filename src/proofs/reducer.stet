part of reducer

// One moment in a run of both programs: the reduced code's slots, the source's variables, and the
// values of the arguments that a call has evaluated so far. `fuel` is the source's.
spec data World {
  slots: List<Value>,
  variables: List<Value>,
  done: List<Value>,
  fuel: Int,
  code_fuel: Int,
}

// Whether the source and its reduced code each end as the other does. The source still makes the
// calls that were unfolded, so it may need `slack` more fuel.
spec fn World.matches(
  self,
  program: Program,
  source: Answer?,
  outcome: Outcome,
  slack: Int,
) -> Bool {
  reduced = outcome.answer(Setting { program, slots: @slots, fuel: @code_fuel })
  (@fuel > @code_fuel or meaning.keeps(source, reduced))
    and (@fuel < max(@code_fuel, 0) + slack or meaning.keeps(reduced, source))
}

spec fn stand_for(atoms: [Residue], slots: [Value], values: [Value]) -> Bool {
  atoms.size == values.size
    and every i in 0..atoms.size { value_of(code_of(atoms[i]), slots) == values[i] }
}

spec fn agrees(
  program: Program,
  expr: Expr,
  scope: [Residue],
  slots: Int,
  outcome: Outcome,
  slack: Int,
) -> Bool {
  every world: World {
    if world.slots.size == slots and stand_for(scope, world.slots, world.variables) {
      world.matches(program, meaning.of(program, expr, world.variables, world.fuel), outcome, slack)
    }
  }
}

spec fn agrees_with_rest(
  program: Program,
  call: Call,
  atoms: [Residue],
  scope: [Residue],
  slots: Int,
  outcome: Outcome,
  slack: Int,
) -> Bool {
  every world: World {
    if world.slots.size == slots
        and stand_for(scope, world.slots, world.variables)
        and stand_for(atoms, world.slots, world.done) {
      world.matches(
        program,
        meaning.of_rest(
          program, call.function, call.arguments.value, world.done, world.variables, world.fuel,
        ),
        outcome,
        slack,
      )
    }
  }
}

spec fn agrees_with_call(
  program: Program,
  function: Int,
  atoms: [Residue],
  slots: Int,
  outcome: Outcome,
  slack: Int,
) -> Bool {
  every world: World {
    if world.slots.size == slots and stand_for(atoms, world.slots, world.done) {
      world.matches(
        program,
        meaning.of_call(program, function, world.done, world.fuel),
        outcome,
        slack,
      )
    }
  }
}

spec fn is_call_on(code: Expr, function: Int, atoms: [Residue]) -> Bool {
  code.form is :call(called, arguments)
    and called == function
    and arguments.value.size == atoms.size
    and every i in 0..atoms.size { arguments.value[i] == code_of(atoms[i]) }
}

// How much deeper unfolding may go.
spec fn room(depth: Int) -> Int { max(max_depth_of_unfolding + 1 - depth, 0) }
