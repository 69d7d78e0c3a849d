// Checks that a program which was printed and read back is still the same program.
part proofs/sameness

import ./meaning
import ./syntax { Expr, Program }
import ./tidy { Setting }
import ./values { Value }
import ./variants { Trial }

// Whether every call ends in the same way in both programs, or else in neither.
pub spec fn mean_the_same(written: Program, reread: Program) -> Bool {
  every function: Size {
    every trial: Trial {
      meaning.of_call(written, function, trial.inputs, trial.fuel)
        == meaning.of_call(reread, function, trial.inputs, trial.fuel)
    }
  }
}

// They may differ in their spans, in the names of their `let`s, and in that a list of constants is
// read as one constant.
pub fn are_same(written: Program, reread: Program) -> Bool {
  claim if result { mean_the_same(written, reread) }

  if written.functions.size != reread.functions.size { return false }
  for at, ours in written.functions {
    theirs = reread.functions[at]
    if ours.name != theirs.name or ours.parameters != theirs.parameters { return false }
    if not is_same(ours.body, theirs.body) { return false }
  }

  proof reading_keeps_calls(written, reread)
  true
}

fn is_same(written: Expr, reread: Expr) -> Bool {
  claim if result { is_read_as(written, reread) }

  match (written.form, reread.form) {
    (_, :literal(value)) => spells(written, value)
    (:variable(a), :variable(b)) => a == b
    (:bind(_, a, c), :bind(_, b, d)) => is_same(a.value, b.value) and is_same(c.value, d.value)
    (:branch(a, c, e), :branch(b, d, f)) =>
      is_same(a.value, b.value) and is_same(c.value, d.value) and is_same(e.value, f.value)
    (:unary(ours, a), :unary(theirs, b)) => ours == theirs and is_same(a.value, b.value)
    (:binary(ours, a, c), :binary(theirs, b, d)) =>
      ours == theirs and is_same(a.value, b.value) and is_same(c.value, d.value)
    (:call(ours, a), :call(theirs, b)) => ours == theirs and are_all_same(a.value, b.value)
    else => false
  }
}

fn are_all_same(written: [Expr], reread: [Expr]) -> Bool {
  claim if result { are_read_as(written, reread) }

  if written.size != reread.size { return false }
  for at, expr in written {
    if not is_same(expr, reread[at]) { return false }
  }

  true
}

fn spells(written: Expr, value: Value) -> Bool {
  claim if result { is_spelling(written, value) }

  constant_of(written) is some(constant) and values.are_equal(constant, value)
}

fn constant_of(expr: Expr) -> Value? {
  claim if result is some(value) { is_spelling(expr, value) }

  :binary(:prepend, item, rest) = expr.form else return expr.constant()
  head = try constant_of(item.value)
  tail = try constant_of(rest.value)
  if tail.is_list() { values.prepend(head, tail) } else { none }
}
