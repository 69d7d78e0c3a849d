// Has each partly known list built at most once. The reducer writes a list out wherever it's needed
// whole, so one that's written at several places gets a `let`, just around them all.
part proofs/building

import ./lexer { nowhere }
import ./meaning
import ./notes { Notes }
import ./operators { Answer }
import ./residues { Label, has_value, value_of }
import ./syntax { Expr, Program }
import ./tidy { Setting }
import ./values { Value }

// The lists that some code needs. Its expressions are numbered in order, with a list as just one.
pub type Plan {
  given: Size,  // The lists with lower numbers are in the copy's arguments.
  pub readonly given_needed: Set<Size> = Set(),  // Its callers build these.
  parents: List<Size> = [],
  uses: Map<Size, Uses> = Map(),  // By each list's number.
  lists: List<Expr> = [],         // Each comes after those that are inside it.
}

// `home` is the smallest expression that holds all of a list's uses.
data Uses { count: Int, home: Size }

pub fn plan(body: Expr, given: Size) -> Plan {
  var plan = Plan { given }
  plan.survey(body, 0)

  // A list that's built uses those inside it, once, at the place where it's built.
  for list in reverse copy plan.lists {
    home = plan.uses[number_of(list)].home
    for inner in list.children() { plan.add_use(inner, home) }
  }

  plan
}

fn label_of(list: Expr) -> read Label {
  if list.label is some(label) { label.value } else { panic("a partly known list has a label") }
}

fn number_of(list: Expr) -> Size { label_of(list).source.number }

fn Plan.survey(edit self, expr: Expr, parent: Size) {
  here = @parents.size
  @parents.push(parent)
  if expr.label is none {
    for child in expr.children() { @survey(child, here) }
  } else {
    @add_lists(expr)
    @add_use(expr, here)
  }
}

fn Plan.add_lists(edit self, expr: Expr) {
  if expr.label is none or @uses.has(number_of(expr)) { return }
  if number_of(expr) < @given { return @given_needed.add(number_of(expr)) }
  @uses[number_of(expr)] = Uses { count: 0, home: 0 }
  for inner in expr.children() { @add_lists(inner) }
  @lists.push(expr)
}

fn Plan.add_use(edit self, expr: Expr, at: Size) {
  if expr.label is none or number_of(expr) < @given { return }
  before = @uses[number_of(expr)]
  home = if before.count == 0 { at } else { @around(before.home, at) }
  @uses[number_of(expr)] = Uses { count: before.count + 1, home }
}

// The smallest expression that holds both.
fn Plan.around(self, first: Size, second: Size) -> Size {
  var outer = min(first, second), inner = max(first, second)
  for _ in 0..@parents.size {
    if outer == inner { break }
    parent = @parents[inner]
    inner = max(outer, parent)
    outer = min(outer, parent)
  }

  outer
}

pub fn Plan.lets(self) -> Size { @uses.count((_, uses) => uses.count > 1) }

pub fn Plan.mark_in(self, edit notes: Notes) {
  for list in @lists {
    label = label_of(list)
    if label.source.context is some(context) {
      notes.mark_built(context, label.source.span, label.cause.value)
    }
  }
}

type Builder {
  shared: Map<Size, List<Expr>>,  // The lists that get a `let` around each expression.
  visited: Size = 0,
  moved: List<Size>,               // The new slot of each variable in scope.
  built: Map<Size, Size> = Map(),  // The slot of each list that has one, by its number.
}

// The body has `slots` parameters. The result has one more for each of the lists in `wholes`.
pub fn Plan.applied_to(self, body: Expr, slots: Size, wholes: [Expr]) -> Expr {
  claim every scene: Scene {
    if scene.adds(wholes, slots) { scene.of_old(body) == scene.of_new(result) }
  }

  var builder = Builder { shared: Map(), moved: List.filled_by(slots, slot => slot) }
  for list in @lists {
    uses = @uses[number_of(list)]
    if uses.count > 1 { builder.shared.get_or_insert(uses.home, []).push(list) }
  }

  var holders = List.filled_by(slots, slot => syntax.variable(nowhere, slot))
  for list in wholes {
    builder.built[number_of(list)] = holders.size
    holders.push(list)
  }

  built = builder.rewritten(body, slots, edit holders, is_in_list: false)
  built
}

// `holders` says what each slot of the new code holds, in terms of the old code's variables.
fn Builder.rewritten(
  edit self,
  expr: Expr,
  slots: Size,
  edit holders: List<Expr>,
  is_in_list: Bool,
) -> Expr {
  decreases (if is_in_list { 0 } else { 1 }, meaning.size(expr), 2, 0)
  claim holders == old holders and is_rewritten(expr, slots, holders, result)

  if is_in_list {
    return @with_parts_rewritten(expr, slots, edit holders, true)
  }

  lists = @shared.swap_remove(@visited) else []
  @visited += 1
  @after_lists(lists, expr, slots, edit holders)
}

fn Builder.after_lists(
  edit self,
  lists: [Expr],
  expr: Expr,
  slots: Size,
  edit holders: List<Expr>,
) -> Expr {
  decreases (1, meaning.size(expr), 1, lists.size)
  claim holders == old holders and is_rewritten(expr, slots, holders, result)

  list = lists.first()
    else return @with_parts_rewritten(expr, slots, edit holders, expr.label is not none)
  if not residues.is_inert(list, slots) { panic("a list's items are in scope around its uses") }

  value = @with_parts_rewritten(list, slots, edit holders, true)
  @built[number_of(list)] = holders.size
  holders.push(list)
  rest = @after_lists(lists[1..], expr, slots, edit holders)
  _ = holders.pop()
  whole = syntax.bind(nowhere, syntax.named(label_of(list).source.name), value, rest)
  proof a_list_is_shared(list, expr, slots, holders, whole)
  whole
}

fn Builder.with_parts_rewritten(
  edit self,
  expr: Expr,
  slots: Size,
  edit holders: List<Expr>,
  is_in_list: Bool,
) -> Expr {
  decreases (if is_in_list { 0 } else { 1 }, meaning.size(expr), 0, 0)
  claim holders == old holders
  claim is_rewritten(expr, slots, holders, result) by {
    a_step_is_rewritten(expr, slots, holders, result)
  }

  if expr.label is some(label)
      and @built.get(label.source.number) is some(slot)
      and holders[slot] == expr {
    return syntax.variable(nowhere, slot)
  }

  match expr.form {
    :literal(_) => expr
    :variable(before) => {
      slot = @moved[before]
      if holders[slot].form != expr.form { panic("a variable is held where it was moved to") }
      syntax.variable(expr.span, slot)
    }
    :bind(binder, value, body) => {
      bound = @rewritten(value.value, slots, edit holders, is_in_list)
      @moved.push(holders.size)
      holders.push(syntax.variable(nowhere, slots))
      rest = @rewritten(body.value, slots + 1, edit holders, is_in_list)
      _ = holders.pop()
      _ = @moved.pop()
      syntax.bind(expr.span, binder, bound, rest)
    }
    :branch(condition, yes, no) => {
      decided = @rewritten(condition.value, slots, edit holders, is_in_list)
      if_true = @rewritten(yes.value, slots, edit holders, is_in_list)
      if_false = @rewritten(no.value, slots, edit holders, is_in_list)
      syntax.branch(expr.span, decided, if_true, if_false)
    }
    :unary(operator, operand) =>
      syntax.unary(expr.span, operator, @rewritten(operand.value, slots, edit holders, is_in_list))
    :binary(operator, left, right) => {
      first = @rewritten(left.value, slots, edit holders, is_in_list)
      second = @rewritten(right.value, slots, edit holders, is_in_list)
      syntax.binary(expr.span, operator, first, second)
    }
    :call(function, arguments) => {
      var passed = List<Expr>()
      for argument in arguments.value {
        passed.push(@rewritten(argument, slots, edit holders, is_in_list))
      }

      syntax.call(expr.span, function, passed)
    }
  }
}
