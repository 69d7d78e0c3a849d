part of building

// One moment in a run of both the old code and the new.
pub spec data Scene { program: Program, old_slots: List<Value>, new_slots: List<Value>, fuel: Int }

pub spec fn Scene.of_old(self, expr: Expr) -> Answer? {
  meaning.of(@program, expr, @old_slots, @fuel)
}

pub spec fn Scene.of_new(self, expr: Expr) -> Answer? {
  meaning.of(@program, expr, @new_slots, @fuel)
}

// Whether the new slots are the old ones, and then these lists.
pub spec fn Scene.adds(self, lists: [Expr], slots: Int) -> Bool {
  @old_slots.size == slots
    and @new_slots.size == slots + lists.size
    and @old_slots.is_prefix_of(@new_slots)
    and every i, list in lists { value_of(list, @old_slots) == @new_slots[slots + i] }
}

spec fn Scene.fits(self, slots: Int, holders: [Expr]) -> Bool {
  @old_slots.size == slots
    and @new_slots.size == holders.size
    and every i, holder in holders { value_of(holder, @old_slots) == @new_slots[i] }
}

spec fn Scene.old_setting(self) -> Setting {
  Setting { program: @program, slots: @old_slots, fuel: @fuel }
}

spec fn is_rewritten(expr: Expr, slots: Int, holders: [Expr], rewritten: Expr) -> Bool {
  every scene: Scene {
    if scene.fits(slots, holders) { scene.of_old(expr) == scene.of_new(rewritten) }
  }
}

spec fn are_rewritten(exprs: [Expr], slots: Int, holders: [Expr], rewritten: [Expr]) -> Bool {
  exprs.size == rewritten.size
    and every i in 0..exprs.size { is_rewritten(exprs[i], slots, holders, rewritten[i]) }
}

proof fn rewritten_in(scene: Scene, expr: Expr, slots: Int, holders: [Expr], rewritten: Expr) {
  require is_rewritten(expr, slots, holders, rewritten), scene.fits(slots, holders)
  claim scene.of_old(expr) == scene.of_new(rewritten)
}

proof fn a_list_is_shared(list: Expr, expr: Expr, slots: Int, holders: [Expr], whole: Expr) {
  require has_value(list, slots)
  require whole.form is :bind(_, value, rest)
    and is_rewritten(list, slots, holders, value.value)
    and is_rewritten(expr, slots, holders + [list], rest.value)
  claim is_rewritten(expr, slots, holders, whole)

  :bind(_, value, rest) = whole.form else return
  prove every scene: Scene {
    if scene.fits(slots, holders) { scene.of_old(expr) == scene.of_new(whole) }
  } by {
    rewritten_in(scene, list, slots, holders, value.value)
    residues.gives_its_value(scene.old_setting(), list)
    if value_of(list, scene.old_setting().slots) is some(held) {
      inside = Scene { ..scene, new_slots: scene.new_slots + [held] }
      rewritten_in(inside, expr, slots, holders + [list], rest.value)
    }
  }
}

spec fn has_parts_rewritten(expr: Expr, slots: Size, holders: [Expr], rewritten: Expr) -> Bool {
  match (expr.form, rewritten.form) {
    (_, :variable(slot)) => slot < holders.size and holders[slot].form == expr.form
    (:literal(a), :literal(b)) => a == b
    (:bind(_, a, c), :bind(_, b, d)) => is_rewritten(a.value, slots, holders, b.value)
      and is_rewritten(c.value, slots + 1, holders + [syntax.variable(nowhere, slots)], d.value)
    (:branch(a, c, e), :branch(b, d, f)) => is_rewritten(a.value, slots, holders, b.value)
      and is_rewritten(c.value, slots, holders, d.value)
      and is_rewritten(e.value, slots, holders, f.value)
    (:unary(ours, a), :unary(theirs, b)) =>
      ours == theirs and is_rewritten(a.value, slots, holders, b.value)
    (:binary(ours, a, c), :binary(theirs, b, d)) => ours == theirs
      and is_rewritten(a.value, slots, holders, b.value)
      and is_rewritten(c.value, slots, holders, d.value)
    (:call(ours, a), :call(theirs, b)) =>
      ours == theirs and are_rewritten(a.value, slots, holders, b.value)
    else => false
  }
}

proof fn one_more_variable(scene: Scene, slots: Size, holders: [Expr], held: Value) {
  require scene.fits(slots, holders)
  claim scene.and_slot(held).fits(slots + 1, holders + [syntax.variable(nowhere, slots)])

  more = scene.old_slots + [held]
  prove every i, holder in holders { value_of(holder, more) == scene.new_slots[i] } by {
    residues.keeps_its_value(holder, scene.old_slots, more)
  }
}

spec fn Scene.and_slot(self, held: Value) -> Scene {
  Scene { ..self, old_slots: @old_slots + [held], new_slots: @new_slots + [held] }
}

proof fn a_step_is_rewritten(expr: Expr, slots: Size, holders: [Expr], rewritten: Expr) {
  require has_parts_rewritten(expr, slots, holders, rewritten)
  claim is_rewritten(expr, slots, holders, rewritten)

  prove every scene: Scene {
    if scene.fits(slots, holders) { scene.of_old(expr) == scene.of_new(rewritten) }
  } by {
    if rewritten.form is :variable(slot) { residues.gives_its_value(scene.old_setting(), expr) }

    if expr.form is :bind(_, a, c) and rewritten.form is :bind(_, b, d) {
      if scene.of_old(a.value) is some(:value(held)) {
        one_more_variable(scene, slots, holders, held)
      }
    }

    if expr.form is :call(function, ours) and rewritten.form is :call(_, theirs) {
      new_setting = Setting { ..scene.old_setting(), slots: scene.new_slots }
      tidy.same_arguments(scene.old_setting(), new_setting, function, ours.value, theirs.value, [])
    }
  }
}
