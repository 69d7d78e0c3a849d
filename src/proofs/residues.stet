part of residues

pub spec fn code_of(residue: Residue) -> Expr {
  match residue {
    :known(value) => Expr { span: nowhere, form: :literal(value) }
    :partial(cell) => cell.code
    :delayed(code, _) => code.value
  }
}

pub spec fn is_atom(residue: Residue) -> Bool {
  residue is not :delayed(_, _) or code_of(residue).form is :literal(_) | :variable(_)
}

// The value of an atom, which may be under a `later`.
pub spec fn value_of(atom: Expr, slots: [Value]) -> Value? {
  match atom.form {
    :literal(value) => value
    :variable(slot) if slot < slots.size => slots[slot]
    :unary(:later, operand) => value_of(operand.value, slots)
    :binary(:prepend, head, tail) => {
      first = try value_of(head.value, slots)
      rest = try value_of(tail.value, slots)
      if rest is :empty | :pair(_) { values.prepend(first, rest) } else { none }
    }
    else => none
  }
}

pub spec fn has_value(atom: Expr, slots: Int) -> Bool {
  every setting: Setting {
    if setting.slots.size == slots { value_of(atom, setting.slots) is not none }
  }
}

pub spec fn are_halves(head: Expr, tail: Expr, list: Expr) -> Bool {
  every setting: Setting {
    if value_of(list, setting.slots) is some(value) {
      value is :pair(pair)
        and value_of(head, setting.slots) == pair.head
        and value_of(tail, setting.slots) == pair.tail
    }
  }
}

pub spec fn stand_for(atoms: [Residue], slots: [Value], values: [Value]) -> Bool {
  atoms.size == values.size
    and every i in 0..atoms.size { value_of(code_of(atoms[i]), slots) == values[i] }
}

pub proof fn gives_its_value(setting: Setting, atom: Expr) {
  claim if value_of(atom, setting.slots) is some(value) { setting.of(atom) == :value(value) }

  if atom.form is :unary(_, operand) { gives_its_value(setting, operand.value) }
  if atom.form is :binary(_, head, tail) {
    gives_its_value(setting, head.value)
    gives_its_value(setting, tail.value)
  }
}

// A call goes past the arguments that are atoms, with their values.
pub proof fn arguments_give_their_values(
  setting: Setting,
  function: Int,
  arguments: [Expr],
  done: [Value],
  values: [Value],
) {
  require done.size + values.size <= arguments.size
  require every i in 0..values.size {
    value_of(arguments[done.size + i], setting.slots) == values[i]
  }

  decreases values.size
  claim meaning.of_rest(setting.program, function, arguments, done, setting.slots, setting.fuel)
    == meaning.of_rest(
      setting.program,
      function,
      arguments,
      done + values,
      setting.slots,
      setting.fuel,
    )

  if values.size > 0 {
    before = values[..values.size - 1]
    arguments_give_their_values(setting, function, arguments, done, before)
    gives_its_value(setting, arguments[done.size + before.size])
  }
}

pub proof fn keeps_its_value(atom: Expr, slots: [Value], more: [Value]) {
  require slots.is_prefix_of(more)
  claim if value_of(atom, slots) is some(value) { value_of(atom, more) == value }

  if atom.form is :unary(_, operand) { keeps_its_value(operand.value, slots, more) }
  if atom.form is :binary(_, head, tail) {
    keeps_its_value(head.value, slots, more)
    keeps_its_value(tail.value, slots, more)
  }
}

// How some `let`s end: with all the variables that there are after them, or else as one of them
// did.
pub spec type Progress = through(List<Value>) | stopped(Answer?)

pub spec fn progress(setting: Setting, lets: [Let]) -> Progress {
  decreases lets.size
  claim match result {
    :through(slots) =>
      slots.size == setting.slots.size + lets.size and setting.slots.is_prefix_of(slots)
    :stopped(answer) => answer is not some(:value(_))
  }

  last = lets.last() else return :through(setting.slots)
  match progress(setting, lets[..lets.size - 1]) {
    :through(slots) => match meaning.of(setting.program, last.value, slots, setting.fuel) {
      some(:value(value)) => :through(slots + [value])
      other => :stopped(other)
    }
    stopped => stopped
  }
}

pub spec fn answer_after(setting: Setting, lets: [Let], code: Expr) -> Answer? {
  match progress(setting, lets) {
    :through(slots) => meaning.of(setting.program, code, slots, setting.fuel)
    :stopped(answer) => answer
  }
}

pub spec fn Outcome.answer(self, setting: Setting) -> Answer? {
  answer_after(setting, @lets, code_of(@residue))
}

// An atom has to have a value, or it couldn't be dropped.
pub spec fn Outcome.is_sound(self, setting: Setting) -> Bool {
  if is_atom(@residue) and progress(setting, @lets) is :through(slots) {
    value_of(code_of(@residue), slots) is not none
  }
}

pub spec fn Outcome.is_like_in(self, other: Outcome, setting: Setting) -> Bool {
  @answer(setting) == other.answer(setting) and if other.is_sound(setting) { @is_sound(setting) }
}

pub spec fn Outcome.is_like(self, other: Outcome) -> Bool {
  every setting: Setting { @is_like_in(other, setting) }
}

pub spec fn Outcome.is_like_among(self, other: Outcome, slots: Int) -> Bool {
  every setting: Setting {
    if setting.slots.size == slots { @is_like_in(other, setting) }
  }
}

pub spec fn Outcome.follows_in(self, lets: [Let], rest: Outcome, setting: Setting) -> Bool {
  match progress(setting, lets) {
    :through(slots) => @answer(setting) == rest.answer(Setting { ..setting, slots })
      and if rest.is_sound(Setting { ..setting, slots }) { @is_sound(setting) }
    :stopped(answer) => @answer(setting) == answer and @is_sound(setting)
  }
}

// Whether it does what the `let`s do, and then what `rest` does.
pub spec fn Outcome.follows(self, lets: [Let], rest: Outcome) -> Bool {
  every setting: Setting { @follows_in(lets, rest, setting) }
}

proof fn one_after_another(setting: Setting, first: [Let], second: [Let]) {
  decreases second.size
  claim progress(setting, first + second) == match progress(setting, first) {
    :through(slots) => progress(Setting { ..setting, slots }, second)
    stopped => stopped
  }

  if second.size > 0 { one_after_another(setting, first, second[..second.size - 1]) }
}

proof fn joining_follows(lets: [Let], rest: Outcome, joined: Outcome) {
  require joined.lets == lets + rest.lets, joined.residue == rest.residue
  claim joined.follows(lets, rest)

  prove every setting: Setting { joined.follows_in(lets, rest, setting) } by {
    one_after_another(setting, lets, rest.lets)
  }
}
