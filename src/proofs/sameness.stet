part of sameness

spec fn is_spelling(expr: Expr, value: Value) -> Bool {
  every setting: Setting { setting.of(expr) == :value(value) }
}

spec fn is_read_as(written: Expr, reread: Expr) -> Bool {
  decreases meaning.size(written)

  match (written.form, reread.form) {
    (_, :literal(value)) => is_spelling(written, value)
    (:variable(a), :variable(b)) => a == b
    (:bind(_, a, c), :bind(_, b, d)) =>
      is_read_as(a.value, b.value) and is_read_as(c.value, d.value)
    (:branch(a, c, e), :branch(b, d, f)) =>
      is_read_as(a.value, b.value) and is_read_as(c.value, d.value) and is_read_as(e.value, f.value)
    (:unary(ours, a), :unary(theirs, b)) => ours == theirs and is_read_as(a.value, b.value)
    (:binary(ours, a, c), :binary(theirs, b, d)) =>
      ours == theirs and is_read_as(a.value, b.value) and is_read_as(c.value, d.value)
    (:call(ours, a), :call(theirs, b)) => ours == theirs and are_read_as(a.value, b.value)
    else => false
  }
}

spec fn are_read_as(written: [Expr], reread: [Expr]) -> Bool {
  decreases 1 + meaning.total_size(written)

  written.size == reread.size and every i in 0..written.size { is_read_as(written[i], reread[i]) }
}

spec data Reading { written: Program, reread: Program }

spec fn Reading.has_same_bodies(self) -> Bool {
  @written.functions.size == @reread.functions.size and every i in 0..@written.functions.size {
    is_read_as(@written.functions[i].body, @reread.functions[i].body)
  }
}

proof fn reading_keeps(reading: Reading, ours: Expr, theirs: Expr, slots: [Value], fuel: Int) {
  require reading.has_same_bodies(), is_read_as(ours, theirs)
  decreases (max(fuel, 0), meaning.size(ours), 0)
  claim meaning.of(reading.written, ours, slots, fuel)
    == meaning.of(reading.reread, theirs, slots, fuel)

  if ours.form is :bind(_, a, c) and theirs.form is :bind(_, b, d) {
    reading_keeps(reading, a.value, b.value, slots, fuel)
    if meaning.of(reading.written, a.value, slots, fuel) is some(:value(held)) {
      reading_keeps(reading, c.value, d.value, slots + [held], fuel)
    }
  }

  if ours.form is :branch(a, c, e) and theirs.form is :branch(b, d, f) {
    reading_keeps(reading, a.value, b.value, slots, fuel)
    reading_keeps(reading, c.value, d.value, slots, fuel)
    reading_keeps(reading, e.value, f.value, slots, fuel)
  }

  if ours.form is :unary(_, a) and theirs.form is :unary(_, b) {
    reading_keeps(reading, a.value, b.value, slots, fuel)
  }

  if ours.form is :binary(_, a, c) and theirs.form is :binary(_, b, d) {
    reading_keeps(reading, a.value, b.value, slots, fuel)
    reading_keeps(reading, c.value, d.value, slots, fuel)
  }

  if ours.form is :call(function, a) and theirs.form is :call(_, b) {
    reading_keeps_rest(reading, function, a.value, b.value, [], slots, fuel)
  }
}

proof fn reading_keeps_rest(
  reading: Reading,
  function: Int,
  ours: [Expr],
  theirs: [Expr],
  done: [Value],
  slots: [Value],
  fuel: Int,
) {
  require reading.has_same_bodies(), are_read_as(ours, theirs)
  decreases (max(fuel, 0), 1 + meaning.total_size(ours), max(ours.size - done.size, 0))
  claim meaning.of_rest(reading.written, function, ours, done, slots, fuel)
    == meaning.of_rest(reading.reread, function, theirs, done, slots, fuel)

  if done.size < ours.size {
    reading_keeps(reading, ours[done.size], theirs[done.size], slots, fuel)
    if meaning.of(reading.written, ours[done.size], slots, fuel) is some(:value(value)) {
      reading_keeps_rest(reading, function, ours, theirs, done + [value], slots, fuel)
    }
  } else if fuel > 0 and 0 <= function < reading.written.functions.size {
    // A call uses up some fuel, so this isn't circular for functions that call each other.
    body = reading.written.functions[function].body
    reading_keeps(reading, body, reading.reread.functions[function].body, done, fuel - 1)
  }
}

proof fn reading_keeps_calls(written: Program, reread: Program) {
  require Reading { written, reread }.has_same_bodies()
  claim mean_the_same(written, reread)

  prove every function: Size {
    every trial: Trial {
      meaning.of_call(written, function, trial.inputs, trial.fuel)
        == meaning.of_call(reread, function, trial.inputs, trial.fuel)
    }
  } by {
    reading_keeps_rest(Reading { written, reread }, function, [], [], trial.inputs, [], trial.fuel)
  }
}
