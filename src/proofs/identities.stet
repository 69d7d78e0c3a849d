part of identities

spec fn is_identity(expr: Expr, operand: Expr, kind: Kind) -> Bool {
  every setting: Setting { setting.of(expr) == checked(kind, setting.of(operand)) }
}

spec fn are_alike_if_checked(expr: Expr, other: Expr, kind: Kind?) -> Bool {
  every setting: Setting {
    checked(kind, setting.of(expr)) == checked(kind, setting.of(other))
  }
}

spec fn has_other_kind(setting: Setting, slot: Int, kind: Kind, scope: Scope) -> Bool {
  scope.holds(setting.slots)
    and 0 <= slot < setting.slots.size
    and not is_of(kind, setting.slots[slot])
}

spec fn checks_first(expr: Expr, slot: Int, kind: Kind, scope: Scope) -> Bool {
  every setting: Setting {
    if has_other_kind(setting, slot, kind, scope) {
      setting.of(expr) == :fault(:wrong_type(kind, setting.slots[slot]))
    }
  }
}

// Whether `bare` is `expr`, but for a check that `next` begins with.
spec fn is_bare_before(expr: Expr, bare: Expr, next: Expr, scope: Scope) -> Bool {
  bare == expr
    or (bare.form is :variable(slot) and any kind: Kind {
      is_identity(expr, bare, kind) and checks_first(next, slot, kind, scope)
    })
}

spec fn is_after_work(operator: Binary, left: Expr, right: Expr, moved: Expr) -> Bool {
  left.form is :variable(slot) and every setting: Setting {
    if slot < setting.slots.size and setting.slots[slot] is :number(_) {
      setting.of(moved) == match setting.of(right) {
        some(:value(unit)) => some(meaning.of_binary(operator, setting.slots[slot], unit))
        stopped => stopped
      }
    }
  }
}

// What's sure of a right operand may rest on the left one's having given a value.
spec fn are_sorted(setting: Setting, left: Simplified, right: Simplified) -> Bool {
  left.sort.allows(setting.of(left.code))
    and if setting.of(left.code) is some(:value(_)) { right.sort.allows(setting.of(right.code)) }
}

spec fn is_described(setting: Setting, scope: Scope, signatures: [Signature]) -> Bool {
  scope.holds(setting.slots) and are_right(signatures, setting.program, setting.fuel)
}

spec fn Simplified.is_right_in(self, setting: Setting, expr: Expr) -> Bool {
  setting.of(@code) == setting.of(expr)
    and @sort.allows(setting.of(expr))
    and if setting.of(expr) is some(:value(_)) { @after.holds(setting.slots) }
}

spec fn Simplified.is_right(self, expr: Expr, scope: Scope, signatures: [Signature]) -> Bool {
  @after.count() == scope.count() and every setting: Setting {
    if is_described(setting, scope, signatures) { @is_right_in(setting, expr) }
  }
}

proof fn an_argument_checks_first(expr: Expr, at: Int, slot: Int, kind: Kind, scope: Scope) {
  require expr.form is :call(_, arguments)
    and 0 <= at < arguments.value.size
    and checks_first(arguments.value[at], slot, kind, scope)
    and every i in 0..at { tidy.is_earlier(arguments.value[i], scope.count()) }
  claim checks_first(expr, slot, kind, scope)

  :call(function, arguments) = expr.form else return
  prove every setting: Setting {
    if has_other_kind(setting, slot, kind, scope) {
      setting.of(expr) == :fault(:wrong_type(kind, setting.slots[slot]))
    }
  } by {
    tidy.stopping_argument(setting, function, arguments.value, at, [])
  }
}

// Whether the first `count` arguments all give values.
spec fn gets_past(setting: Setting, arguments: [Expr], count: Int) -> Bool {
  decreases max(count, 0)

  count <= 0
    or (count <= arguments.size
      and gets_past(setting, arguments, count - 1)
      and setting.of(arguments[count - 1]) is some(:value(_)))
}

// Whether `passed` stand for the first arguments, as far as those are reached.
spec fn are_passed(setting: Setting, arguments: [Expr], passed: [Expr], after: Scope) -> Bool {
  passed.size <= arguments.size
    and (if gets_past(setting, arguments, passed.size) { after.holds(setting.slots) })
    and every i in 0..passed.size {
      if gets_past(setting, arguments, i) { setting.of(passed[i]) == setting.of(arguments[i]) }
    }
}

proof fn the_rest_is_right(
  setting: Setting,
  function: Int,
  arguments: [Expr],
  passed: [Expr],
  whole: Simplified,
  done: [Value],
) {
  require passed.size == arguments.size, are_passed(setting, arguments, passed, whole.after)
  require done.size <= arguments.size, gets_past(setting, arguments, done.size)
  require every inputs: Inputs {
    if inputs.values.size == arguments.size {
      whole.sort.allows(meaning.of_call(setting.program, function, inputs.values, setting.fuel))
    }
  }

  decreases arguments.size - done.size

  spec answer = setting.of_rest(function, arguments, done)
  claim setting.of_rest(function, passed, done) == answer and whole.sort.allows(answer)
  claim if answer is some(:value(_)) { whole.after.holds(setting.slots) }

  if done.size < arguments.size and setting.of(arguments[done.size]) is some(:value(value)) {
    the_rest_is_right(setting, function, arguments, passed, whole, done + [value])
  }
}

proof fn a_call_is_right(expr: Expr, whole: Simplified, scope: Scope, signatures: [Signature]) {
  require expr.form is :call(function, arguments)
    and whole.code.form is :call(same, passed)
    and function == same
    and function < signatures.size
    and passed.value.size == arguments.value.size
    and whole.sort == sorts.of_call(signatures[function], passed.value.size)
    and every setting: Setting {
      if is_described(setting, scope, signatures) {
        are_passed(setting, arguments.value, passed.value, whole.after)
      }
    }

  require whole.after.count() == scope.count()
  claim whole.is_right(expr, scope, signatures)

  :call(function, arguments) = expr.form else return
  :call(_, passed) = whole.code.form else return
  prove every setting: Setting {
    if is_described(setting, scope, signatures) { whole.is_right_in(setting, expr) }
  } by {
    the_rest_is_right(setting, function, arguments.value, passed.value, whole, [])
  }
}

spec fn is_simplified_body(function: Function, body: Expr, signatures: [Signature]) -> Bool {
  every setting: Setting {
    if setting.slots.size == function.parameters.size
        and are_right(signatures, setting.program, setting.fuel) {
      setting.of(body) == setting.of(function.body)
    }
  }
}

// Whether each new body ends just as the old one does, where their calls go to the new functions.
pub spec fn has_same_bodies(before: Program, after: Program) -> Bool {
  after.functions.size == before.functions.size and every at, function in before.functions {
    every setting: Setting {
      if setting.program == after and setting.slots.size == function.parameters.size {
        setting.of(after.functions[at].body) == setting.of(function.body)
      }
    }
  }
}

spec fn is_simplified(before: Program, after: Program, signatures: [Signature]) -> Bool {
  returns.are_for(signatures, before)
    and after.functions.size == before.functions.size
    and every at, function in before.functions {
      returns.bears_out(before, signatures, at)
        and is_simplified_body(function, after.functions[at].body, signatures)
    }
}

// Each signature is only right if the rest are. A call uses up some fuel, so that isn't circular.
proof fn signatures_are_right(before: Program, after: Program, signatures: [Signature], fuel: Int) {
  require is_simplified(before, after, signatures)
  decreases max(fuel, 0)
  claim are_right(signatures, after, fuel)

  if fuel > 0 { signatures_are_right(before, after, signatures, fuel - 1) }
}

proof fn bodies_are_same(before: Program, after: Program, signatures: [Signature]) {
  require is_simplified(before, after, signatures)
  claim has_same_bodies(before, after)

  prove every at, function in before.functions {
    every setting: Setting {
      if setting.program == after and setting.slots.size == function.parameters.size {
        setting.of(after.functions[at].body) == setting.of(function.body)
      }
    }
  } by {
    signatures_are_right(before, after, signatures, setting.fuel)
  }
}
