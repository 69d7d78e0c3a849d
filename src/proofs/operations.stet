part of operations

spec fn is_sound(residue: Residue, setting: Setting) -> Bool {
  if is_atom(residue) { value_of(code_of(residue), setting.slots) is not none }
}

pub spec fn after_unary(operator: Unary, operand: Answer?) -> Answer? {
  if operand is some(:value(value)) { meaning.of_unary(operator, value) } else { operand }
}

pub spec fn after_binary(operator: Binary, left: Answer?, right: Answer?) -> Answer? {
  some(:value(first)) = left else return left
  some(:value(second)) = right else return right
  meaning.of_binary(operator, first, second)
}

pub spec fn is_unary(outcome: Outcome, operator: Unary, operand: Residue) -> Bool {
  every setting: Setting {
    if is_sound(operand, setting) {
      outcome.is_sound(setting)
        and outcome.answer(setting) == after_unary(operator, setting.of(code_of(operand)))
    }
  }
}

pub spec fn is_binary(outcome: Outcome, operator: Binary, left: Residue, right: Outcome) -> Bool {
  every setting: Setting {
    if is_sound(left, setting) and right.is_sound(setting) {
      outcome.is_sound(setting)
        and outcome.answer(setting)
          == after_binary(operator, setting.of(code_of(left)), right.answer(setting))
    }
  }
}

spec fn never_equal(left: Residue, right: Residue) -> Bool {
  every setting: Setting {
    if value_of(code_of(left), setting.slots) is some(value) {
      value_of(code_of(right), setting.slots) != value
    }
  }
}

spec fn settles(residue: Residue, operator: Binary, left: Residue, right: Residue) -> Bool {
  is_atom(left) and is_atom(right) and every setting: Setting {
    if value_of(code_of(left), setting.slots) is some(a)
        and value_of(code_of(right), setting.slots) is some(b) {
      value_of(code_of(residue), setting.slots) is some(value)
        and meaning.of_binary(operator, a, b) == :value(value)
    }
  }
}

spec fn is_taken_from(residue: Residue, operator: Unary, operand: Residue) -> Bool {
  is_atom(operand) and every setting: Setting {
    if value_of(code_of(operand), setting.slots) is some(list) {
      value_of(code_of(residue), setting.slots) is some(value)
        and meaning.of_unary(operator, list) == :value(value)
    }
  }
}

proof fn taking_apart(outcome: Outcome, operator: Unary, operand: Residue) {
  require outcome.lets.size == 0
  require is_taken_from(outcome.residue, operator, operand)
    or (not is_atom(outcome.residue)
      and code_of(outcome.residue).form is :unary(kept, inner)
      and kept == operator
      and inner.value == code_of(operand))
  claim is_unary(outcome, operator, operand)

  prove every setting: Setting {
    if is_sound(operand, setting) {
      outcome.is_sound(setting)
        and outcome.answer(setting) == after_unary(operator, setting.of(code_of(operand)))
    }
  } by {
    residues.gives_its_value(setting, code_of(operand))
  }
}

proof fn settling(outcome: Outcome, operator: Binary, left: Residue, right: Outcome) {
  require outcome.lets == right.lets, settles(outcome.residue, operator, left, right.residue)
  claim is_binary(outcome, operator, left, right)

  prove every setting: Setting {
    if is_sound(left, setting) and right.is_sound(setting) {
      outcome.is_sound(setting)
        and outcome.answer(setting)
          == after_binary(operator, setting.of(code_of(left)), right.answer(setting))
    }
  } by {
    if residues.progress(setting, right.lets) is :through(slots) {
      inside = Setting { ..setting, slots }
      residues.keeps_its_value(code_of(left), setting.slots, slots)
      residues.gives_its_value(inside, code_of(right.residue))
      residues.gives_its_value(inside, code_of(outcome.residue))
    }
  }
}
