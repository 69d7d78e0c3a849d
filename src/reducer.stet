// Reduces one function's body for the arguments that are known. It computes what it can, and
// unfolds each call whose tests can all be decided. The calls that are left still go to the
// original functions.
part proofs/reducer

import ./delays
import ./effort { Effort, Runaway }
import ./given { Given }
import ./lexer { Span, nowhere }
import ./meaning
import ./needs { Need }
import ./notes { Cause, Notes }
import ./operations
import ./operators { Answer, Binary, Fault }
import ./policy { Policy }
import ./residues {
  Outcome, Residue, Source, code_of, delayed, is_atom, progress, stand_for, value_of,
}
import ./syntax { Expr, Parameter, Program, max_nesting }
import ./tidy { Setting }
import ./unfolding { Stop, Unfolding, max_depth_of_unfolding, max_unfolded_nesting }
import ./values { Value }
import ./variants { Variant, is_body_for }

pub data WaitingCall { function: Size, arguments: List<Residue> }

// `calls` lists the calls in `body`.
pub data Reduced { given: Given, body: Expr, calls: List<WaitingCall> }

// A call of a reduced body stands for calls of the source that are nested at most this deep.
pub const calls_per_body = 1 + max_depth_of_unfolding

// An argument's `let` nests the rest of its call deeper than the source did.
const max_named_arguments = 1_000

type Reducer {
  policy: read Policy,
  unfold_limit: Size,
  notes: Notes,
  effort: Effort,
  waiting_calls: List<WaitingCall> = [],
  lists: Size,  // How many numbers have been given to partly known lists.
  unfolding: Unfolding = Unfolding.new(0, 0),  // This is only used where `Place.is_unfolding`.
}

// Where the code that's being made will go.
data Place {
  slots: Size,     // How many variables the reduced code has there.
  context: Size?,  // This is none if the code may be thrown away, and so gets no notes.
  depth: Size = 0,
  named_arguments: Size = 0,  // How many of the variables are arguments' `let`s.
  is_unfolding: Bool = false,
  // What would hold a list that's made here. This is none if it's needed whole, and so is just
  // built.
  holder: Str? = none,
  span: Span = nowhere,  // The nearest expression that's spelled out in the source.
}

data Call { span: Span, function: Size, arguments: Frozen<List<Expr>> }

// `slots` is how many variables there are before its `let`s.
data Argument { outcome: Outcome, slots: Size }

// A call takes twice as much stack as any other expression does.
fn Place.inside(self, expr: Expr) -> Place {
  from self

  Place { ..self, depth: @depth + if expr.form is :call(_, _) { 2 } else { 1 } }
}

fn Place.held_by(self, holder: Str?) -> Place { Place { ..self, holder } }

fn Place.for_variable(self, name: Str, need: Need) -> Place {
  is_whole = need is :whole or (need is :like_result and @holder is none)
  @held_by(if is_whole { none } else { name })
}

fn Place.for_operand(self, is_taken_apart: Bool) -> Place {
  @held_by(if is_taken_apart { "list" } else { none })
}

fn Place.after(self, outcome: Outcome) -> Place {
  from self

  Place { ..self, slots: @slots + outcome.lets.size }
}

// Returns a body whose parameters are the variant's unknown items. `causes` says why each of those
// is unknown. Each call in the original body may unfold into `unfold_limit` calls, counting itself.
pub fn reduce(
  program: Program,
  variant: Variant,
  causes: [Cause],
  policy: Policy,
  unfold_limit: Size,
  edit notes: Notes,
  edit effort: Effort,
) -> Reduced {
  claim is_body_for(program, variant, result.body) and result.given.is_for(variant)
  claim terminates

  arguments = given.to(variant, causes)
  var scope = copy arguments.atoms
  var reducer = Reducer {
    policy,
    lists: arguments.lists.size,
    unfold_limit,
    notes: replace(edit notes, Notes.new()),
    effort: replace(edit effort, Effort.new()),
  }

  place = Place { slots: arguments.slots, context: reducer.context_of(variant.function, scope) }
  outcome = reducer.reduce(
    program,
    program.functions[variant.function].body,
    edit scope,
    place,
  ) catch _ {
    panic("only an unfolding stops")
  }

  body = outcome.code()
  proof body_agrees(program, variant, arguments, outcome, body)
  effort = take reducer.effort
  notes = take reducer.notes
  Reduced { given: arguments, body, calls: take reducer.waiting_calls }
}

fn Reducer.context_of(edit self, function: Size, atoms: [Residue]) -> Size {
  @notes.number_of(delays.context_of(function, atoms))
}

// `scope` has the atom that stands for each of the source's variables.
fn Reducer.reduce(
  edit self,
  program: Program,
  expr: Expr,
  edit scope: List<Residue>,
  outer: Place,
) -> Outcome {
  decreases (room(outer.depth + 1), meaning.size(expr), 1)
  spec slack = room(outer.depth + 1)
  claim if succeeds { scope == old scope }
  claim if succeeds { agrees(program, expr, scope, outer.slots, result, slack) }

  place = outer.inside(expr)
  var outcome = match expr.form {
    :literal(_) | :variable(_) => {
      atom = atom_of(expr, scope)
      proof an_atom_agrees(program, expr, scope, place.slots, atom, slack)
      @note(expr, atom, place)
      return atom
    }
    :bind(_, _, _) => @bind(program, expr, edit scope, place)
    :branch(_, _, _) => @branch(program, expr, edit scope, place)
    :unary(_, _) => @unary(program, expr, edit scope, place)
    :binary(:prepend, _, _) => @prepend(program, expr, edit scope, place)
    :binary(_, _, _) => @binary(program, expr, edit scope, place)
    :call(function, arguments) =>
      @call(program, Call { span: expr.span, function, arguments }, edit scope, place)
  }

  proof if expr.form is :call(_, _) {
    whole_call_agrees(program, expr, scope, place.slots, outcome, slack)
  }

  if not outcome.lets.is_empty() { @limit_lets(edit outcome, place) }
  @note(expr, outcome, place)
  outcome
}

fn atom_of(expr: Expr, scope: [Residue]) -> Outcome {
  match expr.form {
    :literal(value) => Outcome { residue: :known(value) }
    :variable(slot) => Outcome { residue: scope[slot].by(:variable) }
    else => panic("this is an atom")
  }
}

// Each `let` is a level of the code, so a result can't stay known apart from too many of them.
fn Reducer.limit_lets(self, edit outcome: Outcome, place: Place) {
  claim outcome.is_like(old outcome)

  if place.is_unfolding and outcome.lets.size > max_unfolded_nesting { fail Stop.limit(:nesting) }
  if outcome.lets.size > if @policy.keeps_parts { max_nesting } else { 0 } {
    outcome = Outcome { residue: (copy outcome).hidden(:too_deep) }
  }
}

fn Reducer.note(edit self, expr: Expr, outcome: Outcome, place: Place) {
  context = place.context else return
  site = delays.Site { context, depth: place.depth, is_needed_whole: place.holder is none }
  delays.note(edit @notes, expr, outcome, site)
}

fn Reducer.bind(
  edit self,
  program: Program,
  expr: Expr,
  edit scope: List<Residue>,
  place: Place,
) -> Outcome {
  decreases (room(place.depth), meaning.size(expr), 0)
  spec slack = room(place.depth + 1)
  claim if succeeds { scope == old scope }
  claim if succeeds { agrees(program, expr, scope, place.slots, result, slack) }

  :bind(binder, value, body) = expr.form else panic("this is a `let`")
  need = @policy.needs.of_let(expr.span)
  reduced = @reduce(program, value.value, edit scope, place.for_variable(binder.name, need))
  is_kept = reduced.residue.takes_work()
  bound = reduced.named(binder.name, place.depth, place.slots)

  inner = place.after(bound)
  scope.push(copy bound.residue)
  var rest = @reduce(program, body.value, edit scope, inner)
  rest = if is_kept and bound.residue is :delayed(_, reason) {
    rest.because(:bound_value, reason.cause)
  } else {
    rest.by(:body)
  }

  _ = scope.pop()
  spec first = bound
  spec then = rest
  whole = rest.after(bound.lets)
  proof a_let_agrees(program, expr, scope, place.slots, first, then, whole, slack)
  whole
}

fn Reducer.branch(
  edit self,
  program: Program,
  expr: Expr,
  edit scope: List<Residue>,
  place: Place,
) -> Outcome {
  decreases (room(place.depth), meaning.size(expr), 0)
  spec slack = room(place.depth + 1)
  claim if succeeds { scope == old scope }
  claim if succeeds { agrees(program, expr, scope, place.slots, result, slack) }

  :branch(condition, yes, no) = expr.form else panic("this is an `if`")
  whole = place.held_by(none)
  decided = @reduce(program, condition.value, edit scope, whole)
  if decided.residue is :known(:truth(holds)) {
    taken = if holds { yes.value } else { no.value }
    rest = @reduce(program, taken, edit scope, place.after(decided)).by(:branch_taken)
    spec first = decided
    spec then = rest
    outcome = rest.after(decided.lets)
    proof a_decided_test_agrees(program, expr, scope, place.slots, first, then, outcome, slack)
    return outcome
  }

  if place.is_unfolding {
    fail Stop.must_wait(why_undecided(condition.span, decided.residue))
  }

  if_true = @reduce(program, yes.value, edit scope, whole)
  if_false = @reduce(program, no.value, edit scope, whole)
  code = syntax.branch(nowhere, decided.code(), if_true.code(), if_false.code())
  left = Outcome {
    residue: delayed(code, :condition, why_undecided(condition.span, decided.residue)),
  }

  proof a_waiting_test_agrees(
    program, expr, scope, place.slots, decided, if_true, if_false, left, slack,
  )
  left
}

fn why_undecided(span: Span, condition: Residue) -> Frozen<Cause> {
  match condition {
    :known(other) => Frozen.of(Cause.failure(span, Fault.wrong_type(:truth, other).message()))
    :partial(cell) => cell.label().cause
    :delayed(_, reason) => reason.cause
  }
}

fn Reducer.unary(
  edit self,
  program: Program,
  expr: Expr,
  edit scope: List<Residue>,
  place: Place,
) -> Outcome {
  decreases (room(place.depth), meaning.size(expr), 0)
  spec slack = room(place.depth + 1)
  claim if succeeds { scope == old scope }
  claim if succeeds { agrees(program, expr, scope, place.slots, result, slack) }

  :unary(operator, inner) = expr.form else panic("this has one operand")
  operand =
    @reduce(program, inner.value, edit scope, place.for_operand(operations.takes_apart(operator)))
  outcome = operations.unary(expr.span, operator, operand.residue)
  @count_operation(outcome, place)
  outcome.after(operand.lets)
}

fn Reducer.binary(
  edit self,
  program: Program,
  expr: Expr,
  edit scope: List<Residue>,
  place: Place,
) -> Outcome {
  decreases (room(place.depth), meaning.size(expr), 0)
  spec slack = room(place.depth + 1)
  claim if succeeds { scope == old scope }
  claim if succeeds { agrees(program, expr, scope, place.slots, result, slack) }

  :binary(operator, first, second) = expr.form else panic("this has two operands")
  var inner = place.for_operand(operator is :equal | :unequal)
  left = @reduce(program, first.value, edit scope, inner)
  if left.residue is :delayed(_, _) { inner.holder = none }
  right = @reduce(program, second.value, edit scope, inner.after(left))
  spec other = right
  outcome = @operate(expr.span, operator, left.residue, right, inner)
  spec one = left
  spec then = outcome
  whole = outcome.after(left.lets)
  proof two_operands_agree(program, expr, scope, place.slots, one, other, then, whole, slack)
  whole
}

// Unless the list is needed whole, an item that takes work gets a `let`, so that it can be an atom.
fn Reducer.prepend(
  edit self,
  program: Program,
  expr: Expr,
  edit scope: List<Residue>,
  place: Place,
) -> Outcome {
  decreases (room(place.depth), meaning.size(expr), 0)
  spec slack = room(place.depth + 1)
  claim if succeeds { scope == old scope }
  claim if succeeds { agrees(program, expr, scope, place.slots, result, slack) }

  :binary(:prepend, first, second) = expr.form else panic("this is a `::`")
  inner = if expr.span == nowhere { place } else { Place { ..place, span: expr.span } }
  var left = @reduce(program, first.value, edit scope, inner)
  names_item = place.holder is not none and @policy.keeps_parts and left.residue.takes_work()
  if names_item { left = left.named("item", place.depth, place.slots) }
  right = @reduce(program, second.value, edit scope, inner.after(left))
  spec other = right
  outcome = @operate(expr.span, :prepend, left.residue, right, inner)
  if names_item and outcome.residue is :delayed(_, _) { left = left.with_last_let_needless() }

  spec one = left
  spec then = outcome
  whole = outcome.after(left.lets)
  proof two_operands_agree(program, expr, scope, place.slots, one, other, then, whole, slack)
  whole
}

fn Reducer.operate(
  edit self,
  span: Span,
  operator: Binary,
  left: Residue,
  take right: Outcome,
  place: Place,
) -> Outcome {
  claim if succeeds { operations.is_binary(result, operator, left, right) }

  var source: Source? = none
  if operator is :prepend and place.holder is some(name) {
    if not @policy.keeps_parts { return @prepend_without_parts(span, left, right, place) }
    source = Source { number: @lists, name, span: place.span, context: place.context }
    @lists += 1
  }

  outcome = operations.binary(span, operator, left, right, source)
  @count_operation(outcome, place)
  outcome
}

// A `::` that isn't needed whole, once the limit on nesting has turned partly known lists off. If
// it would have made one, its reason is that limit, since an unknown item alone wouldn't delay it.
fn Reducer.prepend_without_parts(
  edit self,
  span: Span,
  item: Residue,
  take rest: Outcome,
  place: Place,
) -> Outcome {
  claim if succeeds { operations.is_binary(result, :prepend, item, rest) }

  // The rest may itself be a list that this limit has hidden.
  would_be_list = rest.residue.is_list() or rest.residue.cause()?.value == Cause.too_deep
  outcome = operations.binary(span, :prepend, item, rest, none)
  @count_operation(outcome, place)
  if would_be_list and outcome.residue is :delayed(_, reason) and reason.route is :operand {
    return outcome.because(:itself, Frozen.of(Cause.too_deep))
  }

  outcome
}

fn Reducer.count_operation(edit self, outcome: Outcome, place: Place) {
  if place.is_unfolding and outcome.residue.takes_work() { @unfolding.count_operation() }
}

// Turns the arguments into atoms, and then makes the call. One that takes work gets a `let`, so
// that unfolding can't repeat that work, drop it or change its order.
fn Reducer.call(
  edit self,
  program: Program,
  call: Call,
  edit scope: List<Residue>,
  outer: Place,
) -> Outcome {
  decreases (room(outer.depth), 1 + meaning.total_size(call.arguments.value), 1)
  spec slack = room(outer.depth)
  claim if succeeds { scope == old scope }
  claim if succeeds {
    agrees_with_rest(program, call, [], scope, outer.slots, result, slack)
  }

  most_lets = call.arguments.value.count(source => not source.is_atom())
  if not outer.is_unfolding and outer.named_arguments + most_lets > max_named_arguments {
    return @leave_without_lets(program, call, edit scope, outer)
  }

  var arguments = List<Argument>(), place = outer
  for at, source in call.arguments.value {
    invariant arguments.size == at and place.depth == outer.depth
    invariant place.slots == slots_before(arguments, outer.slots, at)
    invariant are_reduced(program, call, scope, outer.slots, arguments, slack)

    name = program.functions[call.function].parameters[at][..]
    need = @policy.needs.of_parameter(Parameter { function: call.function, position: at })
    reduced = @reduce(program, source, edit scope, place.for_variable(name, need))
    if reduced.residue.takes_work() { place.named_arguments += 1 }
    argument = Argument {
      outcome: reduced.named(name, place.depth, place.slots),
      slots: place.slots,
    }

    place = place.after(argument.outcome)
    arguments.push(argument)
  }

  atoms = arguments.map(argument => argument.outcome.residue)
  var whole = if place.is_unfolding {
    @unfold(program, call, atoms, place)
  } else {
    @unfold_within_limit(program, call, atoms, place)
  }

  for at, argument in reverse arguments {
    invariant agrees_with_rest(
      program,
      call,
      atoms[..at],
      scope,
      slots_before(arguments, outer.slots, at),
      whole,
      slack,
    )

    spec rest = whole
    whole = whole.after(argument.outcome.lets)
    proof an_argument_agrees(
      program,
      call,
      atoms[..at],
      scope,
      argument.slots,
      argument.outcome,
      rest,
      whole,
      slack,
    )
  }

  whole
}

// Leaves a call for run time, with its arguments where they were written.
fn Reducer.leave_without_lets(
  edit self,
  program: Program,
  call: Call,
  edit scope: List<Residue>,
  place: Place,
) -> Outcome {
  decreases (room(place.depth), 1 + meaning.total_size(call.arguments.value), 0)
  spec slack = room(place.depth)
  claim if succeeds { scope == old scope }
  claim if succeeds {
    agrees_with_rest(program, call, [], scope, place.slots, result, slack)
  }

  cause: Cause = :unfold_limit(call.span, :nesting)
  var arguments = List<Residue>()
  for source in call.arguments.value {
    outcome = @reduce(program, source, edit scope, place.held_by(none))
    residue = outcome.hidden(cause)
    arguments.push(residue)
  }

  left = Outcome { residue: delayed(@wait_for(call, arguments), :itself, Frozen.of(cause)) }
  proof staying_in_place_agrees(program, call, scope, place.slots, arguments, left, slack)
  left
}

// Unfolds an outermost call in full or not at all, since half of a runaway recursion is just bulk.
// It's tried without notes first, since notes that could be taken back would need memory for each
// step.
fn Reducer.unfold_within_limit(
  edit self,
  program: Program,
  call: Call,
  atoms: [Residue],
  place: Place,
) -> Outcome {
  decreases (room(place.depth), 0, 1)
  claim if succeeds {
    agrees_with_call(program, call.function, atoms, place.slots, result, room(place.depth))
  }

  if copy @effort.recall(call.function, atoms, place.depth) is some(runaway) {
    return @leave(call, atoms, runaway)
  }

  waiting_before = @waiting_calls.size
  @unfolding = Unfolding.new(call.function, @unfold_limit)
  tried = @unfold(program, call, atoms, Place { ..place, context: none }) catch stop {
    :limit(exceeded) = stop else panic("a call that must wait is still made")
    @end_trial(waiting_before)
    runaway = @unfolding.runaway(atoms, place.depth, exceeded)
    @effort.remember(call.function, atoms, runaway)
    return @leave(call, atoms, runaway)
  }

  @end_trial(waiting_before)
  if unfolding.excess_of(tried, @policy) is some(exceeded) {
    return @leave(call, atoms, @unfolding.runaway(atoms, place.depth, exceeded))
  }

  @unfolding.rewind()
  @unfold(program, call, atoms, place) catch _ { panic("it goes just as it did when it was tried") }
}

// The trial's code is thrown away, and so are the calls in it.
fn Reducer.end_trial(edit self, waiting_before: Size) {
  @effort.count_calls(@unfolding.calls)
  @waiting_calls.truncate(waiting_before)
}

// Leaves a call for run time. The known arguments that its recursion was changing are hidden, or
// its copy would only run into the limit again. The others are still worth specializing for.
fn Reducer.leave(edit self, call: Call, atoms: [Residue], runaway: Runaway) -> Outcome {
  claim every program: Program {
    every slots: Size {
      agrees_with_call(program, call.function, atoms, slots, result, 0)
    }
  }

  cause = Frozen.of(Cause.unfold_limit(call.span, runaway.exceeded))
  var arguments = List<Residue>()
  for position, atom in atoms {
    if atom is not :delayed(_, _) and not runaway.is_unchanged[position] {
      arguments.push(delayed(syntax.unary(nowhere, :later, atom.code()), :itself, cause))
    } else {
      arguments.push(atom)
    }
  }

  left = Outcome { residue: delayed(@wait_for(call, arguments), :itself, cause) }
  prove every program: Program {
    every slots: Size {
      agrees_with_call(program, call.function, atoms, slots, left, 0)
    }
  } by {
    hiding_agrees(program, call.function, atoms, arguments, slots, left)
  }

  left
}

fn Reducer.unfold(
  edit self,
  program: Program,
  call: Call,
  atoms: [Residue],
  outer: Place,
) -> Outcome {
  decreases (room(outer.depth), 0, 0)
  spec slack = room(outer.depth)
  claim if succeeds {
    agrees_with_call(program, call.function, atoms, outer.slots, result, slack)
  }

  begun = @unfolding.begin_call(call.function, atoms, outer.depth, @effort)
  waiting_before = @waiting_calls.size
  is_kept = outer.context is not none and not @unfolding.must_wait(begun)
  context: Size? = if is_kept { @context_of(call.function, atoms) } else { none }
  place = Place { ..outer, context, is_unfolding: true }
  var scope = copy atoms
  outcome = @reduce(
    program,
    program.functions[call.function].body,
    edit scope,
    place,
  ) catch :must_wait(cause) {
    @unfolding.abandon(begun)
    @waiting_calls.truncate(waiting_before)
    left = Outcome { residue: delayed(@wait_for(call, atoms), :copied, cause) }
    proof waiting_agrees(program, call.function, atoms, outer.slots, left, slack)
    return left
  }

  unfolded = outcome.by(:unfolded)
  proof unfolding_agrees(program, call.function, atoms, outer.slots, unfolded, slack - 1)
  unfolded
}

fn Reducer.wait_for(edit self, call: Call, arguments: [Residue]) -> Expr {
  claim is_call_on(result, call.function, arguments)

  @waiting_calls.push(WaitingCall { function: call.function, arguments: copy arguments })
  syntax.call(call.span, call.function, arguments.map(argument => argument.code()))
}
