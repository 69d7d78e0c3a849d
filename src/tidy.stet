// Removes each `let` whose variable is used just once, and before anything else that takes work.
// Its value is then still computed exactly once, and in the same order.
part proofs/tidy

import ./meaning
import ./operators { Answer }
import ./syntax { Expr, Program }
import ./values { Value }

// Only a small value is moved, and only a little way down. That's easier to read, and it stops a
// long run of `let`s from becoming one expression that's too deep to parse.
const max_levels = 12

// Anywhere that an expression might be evaluated.
pub spec data Setting { program: Program, slots: List<Value>, fuel: Int }

pub spec fn Setting.of(self, expr: Expr) -> Answer? { meaning.of(@program, expr, @slots, @fuel) }

pub spec fn are_alike(expr: Expr, other: Expr, slots: Int) -> Bool {
  every setting: Setting {
    if setting.slots.size == slots { setting.of(expr) == setting.of(other) }
  }
}

// `slots` is the number of variables in scope.
pub fn tidied(expr: Expr, slots: Size) -> Expr {
  claim are_alike(expr, result, slots) by {
    if expr.form is :call(_, _) { alike_calls(expr, slots, result) }
  }

  match expr.form {
    :literal(_) | :variable(_) => expr
    :bind(binder, value, body) => {
      bound = tidied(value.value, slots)
      rest = tidied(body.value, slots + 1)
      if (binder.is_needless or bound.nests_within(max_levels))
          and inlined(rest, slots, bound, max_levels) is some(merged) {
        return merged
      }

      syntax.bind(expr.span, binder, bound, rest)
    }
    :branch(condition, yes, no) => {
      decided = tidied(condition.value, slots)
      syntax.branch(expr.span, decided, tidied(yes.value, slots), tidied(no.value, slots))
    }
    // It has done its job by now, except that a constant under it still mustn't count as known.
    :unary(:later, operand) => {
      inner = tidied(operand.value, slots)
      if inner.form is :literal(_) { Expr { ..inner, was_later: true } } else { inner }
    }
    :unary(operator, operand) => syntax.unary(expr.span, operator, tidied(operand.value, slots))
    :binary(operator, left, right) =>
      syntax.binary(expr.span, operator, tidied(left.value, slots), tidied(right.value, slots))
    :call(function, arguments) =>
      syntax.call(expr.span, function, arguments.value.map(argument => tidied(argument, slots)))
  }
}

// Puts `value` in place of the variable in `slot`, which is the last in scope. Returns none unless
// that variable is the first thing to be evaluated, apart from atoms, and has no other use.
fn inlined(expr: Expr, slot: Size, value: Expr, levels: Size) -> Expr? {
  claim if result is some(merged) { is_inlined(expr, slot, value, merged) } by {
    if result is some(merged) and expr.form is not :call(_, _) {
      inlining_step(expr, slot, value, merged)
    }
  }

  if levels == 0 { return none }
  match expr.form {
    :literal(_) => none
    :variable(used) => if used == slot { value } else { none }
    :bind(binder, first, body) => {
      merged = try inlined(first.value, slot, value, levels - 1)
      syntax.bind(expr.span, binder, merged, try without(body.value, slot))
    }
    :branch(condition, yes, no) => {
      merged = try inlined(condition.value, slot, value, levels - 1)
      syntax.branch(expr.span, merged, try without(yes.value, slot), try without(no.value, slot))
    }
    :unary(operator, operand) =>
      syntax.unary(expr.span, operator, try inlined(operand.value, slot, value, levels - 1))
    :binary(operator, left, right) if is_atom_before(left.value, slot) => syntax.binary(
      expr.span,
      operator,
      left.value,
      try inlined(right.value, slot, value, levels - 1),
    )
    :binary(operator, left, right) => {
      merged = try inlined(left.value, slot, value, levels - 1)
      syntax.binary(expr.span, operator, merged, try without(right.value, slot))
    }
    :call(function, arguments) => {
      all = arguments.value
      at = try all.find_where(argument => not is_atom_before(argument, slot))
      merged = try inlined(all[at], slot, value, levels - 1)
      after = try all_without(all[at + 1..], slot)
      call = syntax.call(expr.span, function, all[..at] + [merged] + after)
      proof inlining_an_argument(expr, slot, value, at, call)
      call
    }
  }
}

pub fn is_atom_before(expr: Expr, slot: Size) -> Bool {
  expr.form is :literal(_) or (expr.form is :variable(used) and used < slot)
}

// The body of a `let` that only renames an earlier variable, with that one in its place.
pub fn renamed(body: Expr, slot: Size, earlier: Size) -> Expr {
  claim every setting: Setting {
    if earlier < slot and slot == setting.slots.size {
      setting.of(result) == setting.and_slot(setting.slots[earlier]).of(body)
    }
  }

  without(body, slot, earlier) else panic("each use is replaced")
}

// Renumbers the variables as if `slot` had never been bound. Returns none if it's used, unless
// there's a variable to use `instead`.
fn without(expr: Expr, slot: Size, instead: Size? = none) -> Expr? {
  claim if result is some(renumbered) { is_without(expr, slot, renumbered, instead) } by {
    if result is some(renumbered) { renumbering_step(expr, slot, renumbered, instead) }
  }

  match expr.form {
    :literal(_) => expr
    :variable(used) if used == slot => syntax.variable(expr.span, try instead)
    :variable(used) => if used < slot { expr } else { syntax.variable(expr.span, used - 1) }
    :bind(binder, value, body) => {
      bound = try without(value.value, slot, instead)
      syntax.bind(expr.span, binder, bound, try without(body.value, slot, instead))
    }
    :branch(condition, yes, no) => {
      decided = try without(condition.value, slot, instead)
      if_true = try without(yes.value, slot, instead)
      syntax.branch(expr.span, decided, if_true, try without(no.value, slot, instead))
    }
    :unary(operator, operand) =>
      syntax.unary(expr.span, operator, try without(operand.value, slot, instead))
    :binary(operator, left, right) => syntax.binary(
      expr.span,
      operator,
      try without(left.value, slot, instead),
      try without(right.value, slot, instead),
    )
    :call(function, arguments) =>
      syntax.call(expr.span, function, try all_without(arguments.value, slot, instead))
  }
}

fn all_without(exprs: [Expr], slot: Size, instead: Size? = none) -> List<Expr>? {
  claim if result is some(all) { are_without(exprs, slot, all, instead) }

  var renumbered = List<Expr>()
  for expr in exprs { renumbered.push(try without(expr, slot, instead)) }

  renumbered
}
