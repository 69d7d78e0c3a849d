part of specializer

// Each stage of making the copies: `bodies` are reduced, `linked` call the copies, and the
// functions of `specialized` are tidied.
spec data Stages {
  original: Program,
  variants: List<Variant>,
  bodies: List<Expr>,
  linked: List<Expr>,
  specialized: Program,
}

spec fn Stages.are_complete(self) -> Bool {
  @bodies.size == @variants.size
    and @linked.size == @variants.size
    and @specialized.functions.size == @variants.size
    and every number in 0..@variants.size {
      is_body_for(@original, @variants[number], @bodies[number])
        and is_linked(@variants, @bodies[number], @linked[number])
        and tidy.are_alike(
          @linked[number],
          @specialized.functions[number].body,
          unknown_before(@variants[number].known, @variants[number].known.size),
        )
    }
}

spec data Fuel { original: Int, specialized: Int }

// Whether each program ends as the other does, if it has the fuel for that.
spec fn Fuel.matches(self, original: Answer?, specialized: Answer?) -> Bool {
  (@original > @specialized or meaning.keeps(original, specialized))
    and (@original < @specialized * calls_per_body or meaning.keeps(specialized, original))
}

// The copies call each other, so each is right only if the rest are. Every call uses up some fuel,
// which is what keeps this from being circular.
proof fn copy_is_right(stages: Stages, number: Int, inputs: [Value], fuel: Fuel) {
  require stages.are_complete(),
    0 <= number < stages.variants.size,
    stages.variants[number].covers(inputs)
  decreases (max(fuel.specialized, 0), 0, 0)
  claim fuel.matches(
    meaning.of_call(stages.original, stages.variants[number].function, inputs, fuel.original),
    meaning.of_call(
      stages.specialized,
      number,
      stages.variants[number].remaining(inputs),
      fuel.specialized,
    ),
  )

  if fuel.specialized > 0 {
    variant = stages.variants[number]
    remaining = variant.remaining(inputs)
    spent = if fuel.original <= fuel.specialized { 1 } else { calls_per_body }
    left = Fuel { original: fuel.original - spent, specialized: fuel.specialized - 1 }
    body_in(Trial { inputs, fuel: left.original }, stages.original, variant, stages.bodies[number])
    linking_is_right(stages, stages.bodies[number], stages.linked[number], remaining, left)
    setting = tidy.Setting { program: stages.specialized, slots: remaining, fuel: left.specialized }
    prove setting.of(stages.linked[number]) == setting.of(stages.specialized.functions[number].body)
  }
}

proof fn body_in(trial: Trial, program: Program, variant: Variant, body: Expr) {
  require is_body_for(program, variant, body), variant.covers(trial.inputs)
  claim trial.is_passed_by(program, variant, body)
}

proof fn linking_is_right(stages: Stages, expr: Expr, linked: Expr, slots: [Value], fuel: Fuel) {
  require stages.are_complete(), is_linked(stages.variants, expr, linked)
  decreases (max(fuel.specialized, 0), meaning.size(expr), 0)
  claim fuel.matches(
    meaning.of(stages.original, expr, slots, fuel.original),
    meaning.of(stages.specialized, linked, slots, fuel.specialized),
  )

  if expr.form is :bind(_, value, body) and linked.form is :bind(_, new_value, new_body) {
    linking_is_right(stages, value.value, new_value.value, slots, fuel)
    if meaning.of(stages.original, value.value, slots, fuel.original) is some(:value(held)) {
      linking_is_right(stages, body.value, new_body.value, slots + [held], fuel)
    }
  }

  if expr.form is :branch(condition, yes, no)
      and linked.form is :branch(new_condition, new_yes, new_no) {
    linking_is_right(stages, condition.value, new_condition.value, slots, fuel)
    linking_is_right(stages, yes.value, new_yes.value, slots, fuel)
    linking_is_right(stages, no.value, new_no.value, slots, fuel)
  }

  if expr.form is :unary(_, operand) and linked.form is :unary(_, new_operand) {
    linking_is_right(stages, operand.value, new_operand.value, slots, fuel)
  }

  if expr.form is :binary(_, left, right) and linked.form is :binary(_, new_left, new_right) {
    linking_is_right(stages, left.value, new_left.value, slots, fuel)
    linking_is_right(stages, right.value, new_right.value, slots, fuel)
  }

  if expr.form is :call(_, arguments) and linked.form is :call(number, passed) {
    passing_is_right(stages, number, arguments.value, passed.value, [], slots, fuel)
  }
}

proof fn passing_is_right(
  stages: Stages,
  number: Int,
  arguments: [Expr],
  passed: [Expr],
  done: [Value],
  slots: [Value],
  fuel: Fuel,
) {
  require stages.are_complete(), 0 <= number < stages.variants.size
  require are_passed(
    stages.variants,
    stages.variants[number].known,
    arguments,
    arguments.size,
    passed,
  )
  require done.size <= arguments.size, arguments.size == stages.variants[number].known.size
  require every i in 0..done.size {
    stages.variants[number].known[i] is none or stages.variants[number].known[i] == done[i]
  }

  decreases (
    max(fuel.specialized, 0),
    1 + meaning.total_size(arguments),
    arguments.size - done.size,
  )
  claim fuel.matches(
    meaning.of_rest(
      stages.original,
      stages.variants[number].function,
      arguments,
      done,
      slots,
      fuel.original,
    ),
    meaning.of_rest(
      stages.specialized,
      number,
      passed,
      stages.variants[number].remaining(done),
      slots,
      fuel.specialized,
    ),
  )

  variant = stages.variants[number]
  at = done.size
  if at == arguments.size {
    copy_is_right(stages, number, done, fuel)
  } else {
    if variant.known[at] is none {
      linking_is_right(
        stages,
        arguments[at],
        passed[unknown_before(variant.known, at)],
        slots,
        fuel,
      )
    }

    if meaning.of(stages.original, arguments[at], slots, fuel.original) is some(:value(value)) {
      passing_is_right(stages, number, arguments, passed, done + [value], slots, fuel)
    }
  }
}

proof fn every_copy_is_right(stages: Stages) {
  require stages.are_complete()
  claim every number, variant in stages.variants {
    is_copy_of(stages.original, variant, stages.specialized, number)
  } by {
    prove every trial: Trial {
      if variant.covers(trial.inputs) {
        meaning.keeps(
          meaning.of_call(stages.original, variant.function, trial.inputs, trial.fuel),
          meaning.of_call(stages.specialized, number, variant.remaining(trial.inputs), trial.fuel),
        )
          and meaning.keeps(
            meaning.of_call(
              stages.specialized,
              number,
              variant.remaining(trial.inputs),
              trial.fuel,
            ),
            meaning.of_call(
              stages.original,
              variant.function,
              trial.inputs,
              trial.fuel * calls_per_body,
            ),
          )
      }
    } by {
      same = Fuel { original: trial.fuel, specialized: trial.fuel }
      ahead = Fuel { ..same, original: trial.fuel * calls_per_body }
      copy_is_right(stages, number, trial.inputs, same)
      copy_is_right(stages, number, trial.inputs, ahead)
    }
  }
}
