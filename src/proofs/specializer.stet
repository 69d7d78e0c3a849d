part of specializer

// Each stage of making the copies: `bodies` are reduced, `linked` call the copies, the functions
// of `tidied` have their lists shared, and `specialized` leaves out what changes nothing.
spec data Stages {
  original: Program,
  callees: Callees,
  bodies: List<Expr>,
  linked: List<Expr>,
  tidied: Program,
  specialized: Program,
}

spec fn Stages.are_complete(self) -> Bool {
  count = @callees.variants.size
  @callees.wholes.size == count
    and @bodies.size == count
    and @linked.size == count
    and @tidied.functions.size == count
    and identities.has_same_bodies(@tidied, @specialized)
    and every number, variant in @callees.variants {
      is_body_for(@original, variant, @bodies[number])
        and @callees.are_linked(
          @bodies[number],
          @linked[number],
          unknown_before(variant.known, variant.known.size),
        )
        and is_finished(
          variant,
          @callees.wholes[number],
          @linked[number],
          @tidied.functions[number].body,
        )
        and @tidied.functions[number].parameters.size
          == count_passed(variant, @callees.wholes[number])
    }
}

spec fn count_passed(variant: Variant, wholes: [Part]) -> Int {
  unknown_before(variant.known, variant.known.size) + wholes.size
}

// The slots of a setting stand for a call's inputs here.
spec fn is_finished(variant: Variant, wholes: [Part], linked: Expr, body: Expr) -> Bool {
  every call: Setting { is_finished_for(call, variant, wholes, linked, body) }
}

spec fn is_finished_for(
  call: Setting,
  variant: Variant,
  wholes: [Part],
  linked: Expr,
  body: Expr,
) -> Bool {
  if variant.covers(call.slots) {
    meaning.of(call.program, linked, variant.remaining(call.slots), call.fuel)
      == meaning.of(call.program, body, variant.passed(wholes, call.slots), call.fuel)
  }
}

// Whether the code of each argument with known parts gives its input.
spec fn give_inputs(variant: Variant, arguments: [Expr], slots: [Value], inputs: [Value]) -> Bool {
  inputs.size <= arguments.size and inputs.size <= variant.known.size and every i, input in inputs {
    variant.known[i].covers(input)
      and (variant.known[i] is :unknown or value_of(arguments[i], slots) == input)
  }
}

proof fn wholes_have_their_values(
  setting: Setting,
  variant: Variant,
  wholes: [Part],
  arguments: [Expr],
  lists: [Expr],
  inputs: [Value],
) {
  require are_wholes(wholes, variant.known, arguments, lists)
  require inputs.size == arguments.size, give_inputs(variant, arguments, setting.slots, inputs)
  claim every i, part in wholes { value_of(lists[i], setting.slots) == part.of(inputs) }
}

proof fn finishing(
  variant: Variant,
  given: Given,
  wholes: [Part],
  arguments: [Expr],
  lists: [Expr],
  linked: Expr,
  built: Expr,
  body: Expr,
) {
  require given.is_for(variant), are_wholes(wholes, variant.known, arguments, lists)
  require arguments.size == given.atoms.size
  require every i, atom in given.atoms { arguments[i] == code_of(atom) }
  require every scene: Scene {
    if scene.adds(lists, given.slots) { scene.of_old(linked) == scene.of_new(built) }
  }

  require tidy.are_alike(built, body, given.slots + lists.size)
  claim is_finished(variant, wholes, linked, body)

  prove every call: Setting { is_finished_for(call, variant, wholes, linked, body) } by {
    trial = Trial { inputs: call.slots, fuel: call.fuel }
    if variant.covers(trial.inputs) {
      before = Setting { ..call, slots: variant.remaining(trial.inputs) }
      after = Setting { ..call, slots: variant.passed(wholes, trial.inputs) }
      prove stand_for(given.atoms, before.slots, trial.inputs)
      wholes_have_their_values(before, variant, wholes, arguments, lists, trial.inputs)
      scene = Scene {
        program: call.program,
        old_slots: before.slots,
        new_slots: after.slots,
        fuel: call.fuel,
      }

      prove scene.adds(lists, given.slots)
      prove scene.of_old(linked) == scene.of_new(built)
      prove after.of(built) == after.of(body)
    }
  }
}

spec data Fuel { original: Int, specialized: Int }

// Whether each program ends as the other does, if it has the fuel for that.
spec fn Fuel.matches(self, original: Answer?, specialized: Answer?) -> Bool {
  (@original > @specialized or meaning.keeps(original, specialized))
    and (@original < @specialized * calls_per_body or meaning.keeps(specialized, original))
}

// The copies call each other, so each is right only if the rest are. Every call uses up some fuel,
// which is what keeps this from being circular.
proof fn copy_is_right(stages: Stages, number: Int, inputs: [Value], fuel: Fuel) {
  require stages.are_complete(),
    0 <= number < stages.callees.variants.size,
    stages.callees.variants[number].covers(inputs)
  decreases (max(fuel.specialized, 0), 0, 0)
  claim fuel.matches(
    meaning.of_call(
      stages.original,
      stages.callees.variants[number].function,
      inputs,
      fuel.original,
    ),
    meaning.of_call(
      stages.specialized,
      number,
      stages.callees.variants[number].passed(stages.callees.wholes[number], inputs),
      fuel.specialized,
    ),
  )

  if fuel.specialized > 0 {
    variant = stages.callees.variants[number]
    remaining = variant.remaining(inputs)
    spent = if fuel.original <= fuel.specialized { 1 } else { calls_per_body }
    left = Fuel { original: fuel.original - spent, specialized: fuel.specialized - 1 }
    body_in(Trial { inputs, fuel: left.original }, stages.original, variant, stages.bodies[number])
    linking_is_right(stages, stages.bodies[number], stages.linked[number], remaining, left)
    call = Setting { program: stages.specialized, slots: inputs, fuel: left.specialized }
    body = stages.tidied.functions[number].body
    prove is_finished_for(call, variant, stages.callees.wholes[number], stages.linked[number], body)
    entered = Setting { ..call, slots: variant.passed(stages.callees.wholes[number], inputs) }
    prove entered.of(stages.specialized.functions[number].body) == entered.of(body)
  }
}

proof fn body_in(trial: Trial, program: Program, variant: Variant, body: Expr) {
  require is_body_for(program, variant, body), variant.covers(trial.inputs)
  claim trial.is_passed_by(program, variant, body)
}

proof fn linking_is_right(stages: Stages, expr: Expr, linked: Expr, slots: [Value], fuel: Fuel) {
  require stages.are_complete(), stages.callees.are_linked(expr, linked, slots.size)
  decreases (max(fuel.specialized, 0), meaning.size(expr), 0)
  claim fuel.matches(
    meaning.of(stages.original, expr, slots, fuel.original),
    meaning.of(stages.specialized, linked, slots, fuel.specialized),
  )

  if expr == linked and residues.has_value(expr, slots.size) {
    residues.gives_its_value(Setting { program: stages.original, slots, fuel: fuel.original }, expr)
    residues.gives_its_value(
      Setting { program: stages.specialized, slots, fuel: fuel.specialized },
      expr,
    )
    return
  }

  if expr.form is :bind(_, value, body) and linked.form is :bind(_, new_value, new_body) {
    linking_is_right(stages, value.value, new_value.value, slots, fuel)
    if meaning.of(stages.original, value.value, slots, fuel.original) is some(:value(held)) {
      linking_is_right(stages, body.value, new_body.value, slots + [held], fuel)
    }
  }

  if expr.form is :branch(condition, yes, no)
      and linked.form is :branch(new_condition, new_yes, new_no) {
    linking_is_right(stages, condition.value, new_condition.value, slots, fuel)
    linking_is_right(stages, yes.value, new_yes.value, slots, fuel)
    linking_is_right(stages, no.value, new_no.value, slots, fuel)
  }

  if expr.form is :unary(_, operand) and linked.form is :unary(_, new_operand) {
    linking_is_right(stages, operand.value, new_operand.value, slots, fuel)
  }

  if expr.form is :binary(_, left, right) and linked.form is :binary(_, new_left, new_right) {
    linking_is_right(stages, left.value, new_left.value, slots, fuel)
    linking_is_right(stages, right.value, new_right.value, slots, fuel)
  }

  if expr.form is :call(_, arguments) and linked.form is :call(number, passed) {
    passing_is_right(stages, number, arguments.value, passed.value, [], slots, fuel)
  }
}

proof fn passing_is_right(
  stages: Stages,
  number: Int,
  arguments: [Expr],
  passed: [Expr],
  done: [Value],
  slots: [Value],
  fuel: Fuel,
) {
  require stages.are_complete(), 0 <= number < stages.callees.variants.size
  require stages.callees.is_call_of(number, arguments, passed, slots.size)
  require give_inputs(stages.callees.variants[number], arguments, slots, done)

  decreases (
    max(fuel.specialized, 0),
    1 + meaning.total_size(arguments),
    arguments.size - done.size,
  )
  claim fuel.matches(
    meaning.of_rest(
      stages.original,
      stages.callees.variants[number].function,
      arguments,
      done,
      slots,
      fuel.original,
    ),
    meaning.of_rest(
      stages.specialized,
      number,
      passed,
      stages.callees.variants[number].remaining(done),
      slots,
      fuel.specialized,
    ),
  )

  variant = stages.callees.variants[number]
  at = done.size
  setting = Setting { program: stages.specialized, slots, fuel: fuel.specialized }
  start = unknown_before(variant.known, at)
  if at == arguments.size {
    wholes = stages.callees.wholes[number]
    lists = wholes.map(part => part.of(done))
    residues.arguments_give_their_values(setting, number, passed, variant.remaining(done), lists)
    copy_is_right(stages, number, done, fuel)
  } else if variant.known[at] is :unknown {
    linking_is_right(stages, arguments[at], passed[start], slots, fuel)
    if meaning.of(stages.original, arguments[at], slots, fuel.original) is some(:value(value)) {
      passing_is_right(stages, number, arguments, passed, done + [value], slots, fuel)
    }
  } else {
    shape = variant.known[at]
    if value_of(arguments[at], slots) is some(value) {
      residues.gives_its_value(
        Setting { program: stages.original, slots, fuel: fuel.original },
        arguments[at],
      )
      residues.arguments_give_their_values(
        setting,
        number,
        passed,
        variant.remaining(done),
        shape.items(value),
      )
      passing_is_right(stages, number, arguments, passed, done + [value], slots, fuel)
    }
  }
}

proof fn every_copy_is_right(stages: Stages) {
  require stages.are_complete()
  claim every number, variant in stages.callees.variants {
    is_copy_of(stages.original, variant, stages.callees.wholes[number], stages.specialized, number)
  } by {
    prove every trial: Trial {
      if variant.covers(trial.inputs) {
        meaning.keeps(
          meaning.of_call(stages.original, variant.function, trial.inputs, trial.fuel),
          meaning.of_call(
            stages.specialized,
            number,
            variant.passed(stages.callees.wholes[number], trial.inputs),
            trial.fuel,
          ),
        )
          and meaning.keeps(
            meaning.of_call(
              stages.specialized,
              number,
              variant.passed(stages.callees.wholes[number], trial.inputs),
              trial.fuel,
            ),
            meaning.of_call(
              stages.original,
              variant.function,
              trial.inputs,
              trial.fuel * calls_per_body,
            ),
          )
      }
    } by {
      same = Fuel { original: trial.fuel, specialized: trial.fuel }
      ahead = Fuel { ..same, original: trial.fuel * calls_per_body }
      copy_is_right(stages, number, trial.inputs, same)
      copy_is_right(stages, number, trial.inputs, ahead)
    }
  }
}
