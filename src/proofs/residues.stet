part of residues

pub spec fn code_of(residue: Residue) -> Expr {
  match residue {
    :known(value) => Expr { span: nowhere, form: :literal(value) }
    :partial(cell) => cell.code
    :delayed(code, _) => code.value
  }
}

// The value of an atom, which may be under a `later`.
pub spec fn value_of(atom: Expr, slots: [Value]) -> Value? {
  match atom.form {
    :literal(value) => value
    :variable(slot) if slot < slots.size => slots[slot]
    :unary(:later, operand) => value_of(operand.value, slots)
    :binary(:prepend, head, tail) => {
      first = try value_of(head.value, slots)
      rest = try value_of(tail.value, slots)
      if rest is :empty | :pair(_) { values.prepend(first, rest) } else { none }
    }
    else => none
  }
}

// How some `let`s end: with all the variables that there are after them, or else as one of them
// did.
pub spec type Progress = through(List<Value>) | stopped(Answer?)

pub spec fn progress(setting: Setting, lets: [Let]) -> Progress {
  decreases lets.size

  last = lets.last() else return :through(setting.slots)
  match progress(setting, lets[..lets.size - 1]) {
    :through(slots) => match meaning.of(setting.program, last.value, slots, setting.fuel) {
      some(:value(value)) => :through(slots + [value])
      other => :stopped(other)
    }
    stopped => stopped
  }
}

pub spec fn Outcome.answer(self, setting: Setting) -> Answer? {
  match progress(setting, @lets) {
    :through(slots) => meaning.of(setting.program, code_of(@residue), slots, setting.fuel)
    :stopped(answer) => answer
  }
}
