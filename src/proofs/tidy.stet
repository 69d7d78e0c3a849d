part of tidy

spec fn is_without(expr: Expr, slot: Int, renumbered: Expr, instead: Size?) -> Bool {
  every setting: Setting {
    if setting.can_lose(slot, instead) { setting.of(expr) == setting.without(slot).of(renumbered) }
  }
}

spec fn Setting.can_lose(self, slot: Int, instead: Size?) -> Bool {
  0 <= slot < @slots.size
    and if instead is some(earlier) { earlier < slot and @slots[earlier] == @slots[slot] }
}

spec fn is_inlined(expr: Expr, slot: Int, value: Expr, merged: Expr) -> Bool {
  every setting: Setting {
    if setting.slots.size == slot { setting.of(merged) == setting.of_let(value, expr) }
  }
}

pub spec fn Setting.of_let(self, value: Expr, body: Expr) -> Answer? {
  match @of(value) {
    some(:value(held)) => @and_slot(held).of(body)
    stopped => stopped
  }
}

pub spec fn Setting.and_slot(self, value: Value) -> Setting {
  Setting { ..self, slots: @slots + [value] }
}

spec fn Setting.without(self, slot: Int) -> Setting {
  require 0 <= slot < @slots.size

  Setting { ..self, slots: @slots.without(slot) }
}

pub spec fn Setting.of_rest(self, function: Int, arguments: [Expr], done: [Value]) -> Answer? {
  meaning.of_rest(@program, function, arguments, done, @slots, @fuel)
}

pub proof fn same_arguments(
  first: Setting,
  second: Setting,
  function: Int,
  ours: [Expr],
  theirs: [Expr],
  done: [Value],
) {
  require first.program == second.program, first.fuel == second.fuel, ours.size == theirs.size
  require every i in 0..ours.size { first.of(ours[i]) == second.of(theirs[i]) }
  decreases max(ours.size - done.size, 0)
  claim first.of_rest(function, ours, done) == second.of_rest(function, theirs, done)

  if done.size < ours.size and first.of(ours[done.size]) is some(:value(value)) {
    same_arguments(first, second, function, ours, theirs, done + [value])
  }
}

pub proof fn stopping_argument(
  setting: Setting,
  function: Int,
  arguments: [Expr],
  at: Int,
  done: [Value],
) {
  require done.size <= at < arguments.size, setting.of(arguments[at]) is not some(:value(_))
  require every i in 0..at { setting.of(arguments[i]) is some(:value(_)) }
  decreases at - done.size
  claim setting.of_rest(function, arguments, done) == setting.of(arguments[at])

  if done.size < at and setting.of(arguments[done.size]) is some(:value(value)) {
    stopping_argument(setting, function, arguments, at, done + [value])
  }
}

// Each lemma from here on takes one step up a tree, from what's known of a node's children.
spec fn has_children_without(expr: Expr, slot: Int, renumbered: Expr, instead: Size?) -> Bool {
  match (expr.form, renumbered.form) {
    (:literal(a), :literal(b)) => a == b
    (:variable(a), :variable(b)) => if a == slot {
      instead == b
    } else {
      b == if a < slot { a } else { a - 1 }
    }
    (:bind(_, a, c), :bind(_, b, d)) =>
      is_without(a.value, slot, b.value, instead) and is_without(c.value, slot, d.value, instead)
    (:branch(a, c, e), :branch(b, d, f)) => is_without(a.value, slot, b.value, instead)
      and is_without(c.value, slot, d.value, instead)
      and is_without(e.value, slot, f.value, instead)
    (:unary(ours, a), :unary(theirs, b)) =>
      ours == theirs and is_without(a.value, slot, b.value, instead)
    (:binary(ours, a, c), :binary(theirs, b, d)) => ours == theirs
      and is_without(a.value, slot, b.value, instead)
      and is_without(c.value, slot, d.value, instead)
    (:call(ours, a), :call(theirs, b)) =>
      ours == theirs and are_without(a.value, slot, b.value, instead)
    else => false
  }
}

spec fn are_without(exprs: [Expr], slot: Int, renumbered: [Expr], instead: Size?) -> Bool {
  exprs.size == renumbered.size
    and every i in 0..exprs.size { is_without(exprs[i], slot, renumbered[i], instead) }
}

proof fn renumbering_step(expr: Expr, slot: Int, renumbered: Expr, instead: Size?) {
  require has_children_without(expr, slot, renumbered, instead)
  claim is_without(expr, slot, renumbered, instead)

  prove every setting: Setting {
    if setting.can_lose(slot, instead) { setting.of(expr) == setting.without(slot).of(renumbered) }
  } by {
    if expr.form is :call(function, ours) and renumbered.form is :call(_, theirs) {
      same_arguments(setting, setting.without(slot), function, ours.value, theirs.value, [])
    }
  }
}

pub spec fn is_earlier(expr: Expr, slot: Int) -> Bool {
  expr.form is :literal(_) or (expr.form is :variable(used) and used < slot)
}

spec fn has_child_inlined(expr: Expr, slot: Int, value: Expr, merged: Expr) -> Bool {
  if expr.form is :variable(used) { return used == slot and merged == value }
  match (expr.form, merged.form) {
    (:bind(_, a, c), :bind(_, b, d)) =>
      is_inlined(a.value, slot, value, b.value) and is_without(c.value, slot, d.value, none)
    (:branch(a, c, e), :branch(b, d, f)) => is_inlined(a.value, slot, value, b.value)
      and is_without(c.value, slot, d.value, none)
      and is_without(e.value, slot, f.value, none)
    (:unary(ours, a), :unary(theirs, b)) =>
      ours == theirs and is_inlined(a.value, slot, value, b.value)
    (:binary(ours, a, c), :binary(theirs, b, d)) if is_earlier(a.value, slot) =>
      ours == theirs and a.value == b.value and is_inlined(c.value, slot, value, d.value)
    (:binary(ours, a, c), :binary(theirs, b, d)) => ours == theirs
      and is_inlined(a.value, slot, value, b.value)
      and is_without(c.value, slot, d.value, none)
    else => false
  }
}

proof fn inlining_step(expr: Expr, slot: Int, value: Expr, merged: Expr) {
  require has_child_inlined(expr, slot, value, merged)
  claim is_inlined(expr, slot, value, merged)

  prove every setting: Setting {
    if setting.slots.size == slot { setting.of(merged) == setting.of_let(value, expr) }
  }
}

proof fn inlining_an_argument(expr: Expr, slot: Int, value: Expr, at: Int, merged: Expr) {
  require expr.form is :call(function, ours)
    and merged.form is :call(same, theirs)
    and function == same
    and 0 <= at < ours.value.size
    and ours.value.size == theirs.value.size
    and (every i in 0..at {
      is_earlier(ours.value[i], slot) and theirs.value[i] == ours.value[i]
    })
    and is_inlined(ours.value[at], slot, value, theirs.value[at])
    and (every i in at + 1..ours.value.size {
      is_without(ours.value[i], slot, theirs.value[i], none)
    })

  claim is_inlined(expr, slot, value, merged)

  :call(function, ours) = expr.form else return
  :call(_, theirs) = merged.form else return
  prove every setting: Setting {
    if setting.slots.size == slot { setting.of(merged) == setting.of_let(value, expr) }
  } by {
    if setting.of(value) is some(:value(held)) {
      same_arguments(setting.and_slot(held), setting, function, ours.value, theirs.value, [])
    } else {
      stopping_argument(setting, function, theirs.value, at, [])
    }
  }
}

proof fn alike_calls(expr: Expr, slots: Int, other: Expr) {
  require expr.form is :call(function, ours)
    and other.form is :call(same, theirs)
    and function == same
    and ours.value.size == theirs.value.size
    and every i in 0..ours.value.size { are_alike(ours.value[i], theirs.value[i], slots) }
  claim are_alike(expr, other, slots)

  :call(function, ours) = expr.form else return
  :call(_, theirs) = other.form else return
  prove every setting: Setting {
    if setting.slots.size == slots { setting.of(expr) == setting.of(other) }
  } by {
    same_arguments(setting, setting, function, ours.value, theirs.value, [])
  }
}
