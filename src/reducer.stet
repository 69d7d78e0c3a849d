// Reduces one function's body for the arguments that are known. It computes what it can, and
// unfolds each call whose tests can all be decided. The calls that are left still go to the
// original functions.
part proofs/reducer

import ./effort { Effort, Runaway }
import ./lexer { Span, nowhere }
import ./meaning
import ./notes { Cause, Context, Delay, Exceeded, Notes, Route }
import ./operations
import ./operators { Answer, Fault }
import ./residues { Outcome, Residue, code_of, delayed, in_slot, value_of }
import ./syntax { Expr, Parameter, Program }
import ./tidy { Setting }
import ./values { Value }
import ./variants { Variant, is_body_for, unknown_before }

pub data WaitingCall { function: Size, arguments: List<Residue> }

// `calls` lists the calls in `body`.
pub data Reduced { body: Expr, calls: List<WaitingCall> }

// The reducer recurses, so it stops unfolding before it could run out of stack.
const max_depth_of_unfolding = 50_000

// A call of a reduced body stands for calls of the source that are nested at most this deep.
pub const calls_per_body = 1 + max_depth_of_unfolding

// An unfolding that's deeper or heavier than this is too much code to be worth having.
const max_unfolded_nesting = 1_000
const max_unfolded_weight = 100_000

// An argument's `let` nests the rest of its call deeper than the source did.
const max_named_arguments = 1_000

type Reducer {
  steady: read Set<Parameter>,
  unfold_limit: Size,
  notes: Notes,
  effort: Effort,
  waiting_calls: List<WaitingCall> = [],
  calls_left: Size = 0,
  operations: Int = 0,  // How many the outermost call has left for run time so far.
  // The function of the outermost call that's being unfolded, and its latest call's arguments.
  outermost_function: Size = 0,
  latest_atoms: List<Residue> = [],
  entered: Set<Size> = Set(),    // The functions that the outermost call has reached.
  undecided: Set<Size> = Set(),  // Its calls that must wait, each named by `calls_left`.
}

// Where the code that's being made will go.
data Place {
  slots: Size,     // How many variables the reduced code has there.
  context: Size?,  // This is none if the code may be thrown away, and so gets no notes.
  depth: Size = 0,
  named_arguments: Size = 0,  // How many of the variables are arguments' `let`s.
  is_unfolding: Bool = false,
}

data Call { span: Span, function: Size, arguments: Frozen<List<Expr>> }

// `slots` is how many variables there are before its `let`s.
data Argument { outcome: Outcome, slots: Size }

data Checkpoint { waiting_calls: Size, operations: Int }

// Why an unfolding is abandoned. `must_wait` gives up the innermost call, and `limit` the
// outermost.
type Stop = must_wait(Cause) | limit(Exceeded)

fn Place.deeper(self) -> Place { Place { ..self, depth: @depth + 1 } }

fn Place.after(self, outcome: Outcome) -> Place {
  Place { ..self, slots: @slots + outcome.lets.size }
}

// Returns a body whose parameters are the variant's unknown ones. `causes` says why each of those
// is unknown. Each call in the original body may unfold into `unfold_limit` calls, counting itself.
// A copy has its known arguments built in, for the parameters that are `steady`.
pub fn reduce(
  program: Program,
  variant: Variant,
  causes: [Cause],
  steady: Set<Parameter>,
  unfold_limit: Size,
  edit notes: Notes,
  edit effort: Effort,
) -> Reduced {
  claim is_body_for(program, variant, result.body)
  claim terminates

  var scope = List<Residue>(), slots: Size = 0
  for position, known in variant.known {
    invariant is_scope_for(variant.known, position, scope)
      and slots == unknown_before(variant.known, position)

    if known is some(value) {
      scope.push(:known(value))
    } else {
      scope.push(in_slot(slots, causes[slots]))
      slots += 1
    }
  }

  var reducer = Reducer {
    steady,
    unfold_limit,
    notes: replace(edit notes, Notes.new()),
    effort: replace(edit effort, Effort.new()),
  }

  place = Place { slots, context: reducer.context_of(variant.function, scope) }
  outcome = reducer.reduce(
    program,
    program.functions[variant.function].body,
    edit scope,
    place,
  ) catch _ {
    panic("only an unfolding stops")
  }

  effort = take reducer.effort
  notes = take reducer.notes
  Reduced { body: outcome.code(), calls: take reducer.waiting_calls }
}

fn Reducer.context_of(edit self, function: Size, atoms: [Residue]) -> Size {
  @notes.number_of(Context { function, is_known: atoms.map(atom => atom is :known(_)) })
}

// `scope` has the atom that stands for each of the source's variables.
fn Reducer.reduce(
  edit self,
  program: Program,
  expr: Expr,
  edit scope: List<Residue>,
  outer: Place,
) -> Outcome {
  decreases (room(outer.depth + 1), meaning.size(expr), 1)
  spec slack = room(outer.depth + 1)
  claim if succeeds { scope == old scope }
  claim if succeeds { agrees(program, expr, scope, outer.slots, result, slack) }

  place = outer.deeper()
  outcome = match expr.form {
    :literal(value) => Outcome { residue: :known(value) }
    :variable(slot) => Outcome { residue: scope[slot] }.by(:variable)
    :bind(_, _, _) => @bind(program, expr, edit scope, place)
    :branch(_, _, _) => @branch(program, expr, edit scope, place)
    :unary(_, _) => @unary(program, expr, edit scope, place)
    :binary(_, _, _) => @binary(program, expr, edit scope, place)
    // A call takes twice as much stack as the others do.
    :call(function, arguments) =>
      @call(program, Call { span: expr.span, function, arguments }, edit scope, place.deeper())
  }

  if place.is_unfolding and outcome.lets.size > max_unfolded_nesting { fail Stop.limit(:nesting) }
  if place.context is some(context) {
    @notes.mark(context, expr.span, delay_of(expr, outcome), not outcome.lets.is_empty())
  }

  outcome
}

// A `let` or a call that leaves a `let` of its own has to wait for that, even if its result
// doesn't.
fn delay_of(expr: Expr, outcome: Outcome) -> Delay? {
  if outcome.residue is :delayed(_, delay) { return delay }
  route: Route = match expr.form {
    :bind(_, _, _) => :bound_value
    :call(_, _) => :argument
    else => return none
  }

  own = try outcome.lets.last_where(one => one.owner == expr.span)
  Delay { route, cause: own.cause }
}

fn Reducer.bind(
  edit self,
  program: Program,
  expr: Expr,
  edit scope: List<Residue>,
  place: Place,
) -> Outcome {
  decreases (room(place.depth), meaning.size(expr), 0)
  spec slack = room(place.depth + 1)
  claim if succeeds { scope == old scope }
  claim if succeeds { agrees(program, expr, scope, place.slots, result, slack) }

  :bind(name, value, body) = expr.form else panic("this is a `let`")
  reduced = @reduce(program, value.value, edit scope, place)
  is_kept = reduced.residue.takes_work()
  bound = reduced.named(name, expr.span, place.slots)
  scope.push(copy bound.residue)
  var rest = @reduce(program, body.value, edit scope, place.after(bound)).by(:body)
  _ = scope.pop()
  if is_kept and bound.residue is :delayed(_, delay) {
    rest = rest.because(:bound_value, delay.cause)
  }

  rest.after(bound.lets)
}

fn Reducer.branch(
  edit self,
  program: Program,
  expr: Expr,
  edit scope: List<Residue>,
  place: Place,
) -> Outcome {
  decreases (room(place.depth), meaning.size(expr), 0)
  spec slack = room(place.depth + 1)
  claim if succeeds { scope == old scope }
  claim if succeeds { agrees(program, expr, scope, place.slots, result, slack) }

  :branch(condition, yes, no) = expr.form else panic("this is an `if`")
  decided = @reduce(program, condition.value, edit scope, place)
  cause = match decided.residue {
    :known(:truth(holds)) => {
      taken = if holds { yes.value } else { no.value }
      rest = @reduce(program, taken, edit scope, place.after(decided))
      return rest.by(:branch_taken).after(decided.lets)
    }
    :known(other) => Cause.failure(condition.span, Fault.wrong_type(:truth, other).message())
    :delayed(_, delay) => delay.cause
  }

  if place.is_unfolding { fail Stop.must_wait(cause) }
  if_true = @reduce(program, yes.value, edit scope, place).code()
  if_false = @reduce(program, no.value, edit scope, place).code()
  code = syntax.branch(nowhere, decided.code(), if_true, if_false)
  Outcome { residue: delayed(code, :condition, cause) }
}

fn Reducer.unary(
  edit self,
  program: Program,
  expr: Expr,
  edit scope: List<Residue>,
  place: Place,
) -> Outcome {
  decreases (room(place.depth), meaning.size(expr), 0)
  spec slack = room(place.depth + 1)
  claim if succeeds { scope == old scope }
  claim if succeeds { agrees(program, expr, scope, place.slots, result, slack) }

  :unary(operator, inner) = expr.form else panic("this has one operand")
  operand = @reduce(program, inner.value, edit scope, place)
  outcome = operations.unary(expr.span, operator, operand.residue)
  @count_operation(outcome, place)
  outcome.after(operand.lets)
}

fn Reducer.binary(
  edit self,
  program: Program,
  expr: Expr,
  edit scope: List<Residue>,
  place: Place,
) -> Outcome {
  decreases (room(place.depth), meaning.size(expr), 0)
  spec slack = room(place.depth + 1)
  claim if succeeds { scope == old scope }
  claim if succeeds { agrees(program, expr, scope, place.slots, result, slack) }

  :binary(operator, first, second) = expr.form else panic("this has two operands")
  left = @reduce(program, first.value, edit scope, place)
  right = @reduce(program, second.value, edit scope, place.after(left))
  outcome = operations.binary(expr.span, operator, left.residue, right)
  @count_operation(outcome, place)
  outcome.after(left.lets)
}

fn Reducer.count_operation(edit self, outcome: Outcome, place: Place) {
  if not outcome.residue.takes_work() { return }
  @operations += 1
  if place.is_unfolding and @operations > max_unfolded_weight { fail Stop.limit(:size) }
}

// Turns the arguments into atoms, and then makes the call. One that takes work gets a `let`, so
// that unfolding can't repeat that work, drop it or change its order.
fn Reducer.call(
  edit self,
  program: Program,
  call: Call,
  edit scope: List<Residue>,
  outer: Place,
) -> Outcome {
  decreases (room(outer.depth), 1 + meaning.total_size(call.arguments.value), 1)
  spec slack = room(outer.depth)
  claim if succeeds { scope == old scope }
  claim if succeeds {
    agrees_with_rest(program, call, [], scope, outer.slots, result, slack)
  }

  most_lets = call.arguments.value.count(source => not source.is_atom())
  if not outer.is_unfolding and outer.named_arguments + most_lets > max_named_arguments {
    return Outcome { residue: @leave_without_lets(program, call, edit scope, outer) }
  }

  var arguments = List<Argument>(), place = outer
  for at, source in call.arguments.value {
    reduced = @reduce(program, source, edit scope, place)
    if reduced.residue.takes_work() { place.named_arguments += 1 }
    name = program.functions[call.function].parameters[at][..]
    argument = Argument { outcome: reduced.named(name, call.span, place.slots), slots: place.slots }
    place = place.after(argument.outcome)
    arguments.push(argument)
  }

  atoms = arguments.map(argument => argument.outcome.residue)
  var whole = if place.is_unfolding {
    @unfold(program, call, atoms, place)
  } else {
    @unfold_within_limit(program, call, atoms, place)
  }

  for argument in reverse arguments { whole = whole.after(argument.outcome.lets) }
  whole
}

// Leaves a call for run time, with its arguments where they were written.
fn Reducer.leave_without_lets(
  edit self,
  program: Program,
  call: Call,
  edit scope: List<Residue>,
  place: Place,
) -> Residue {
  decreases (room(place.depth), 1 + meaning.total_size(call.arguments.value), 0)
  spec slack = room(place.depth)
  claim if succeeds { scope == old scope }
  claim if succeeds {
    agrees_with_rest(program, call, [], scope, place.slots, Outcome { residue: result }, slack)
  }

  var arguments = List<Residue>()
  for source in call.arguments.value {
    outcome = @reduce(program, source, edit scope, place)
    arguments.push(outcome.in_place())
  }

  delayed(@wait_for(call, arguments), :itself, :unfold_limit(call.span, :nesting))
}

// Unfolds an outermost call in full or not at all, since half of a runaway recursion is just bulk.
// It's tried without notes first, since notes that could be taken back would need memory for each
// step.
fn Reducer.unfold_within_limit(
  edit self,
  program: Program,
  call: Call,
  atoms: [Residue],
  place: Place,
) -> Outcome {
  decreases (room(place.depth), 0, 1)
  claim if succeeds {
    agrees_with_call(program, call.function, atoms, place.slots, result, room(place.depth))
  }

  variant = variant_of(call, atoms)
  if copy @effort.recall(variant, place.depth) is some(runaway) {
    return @leave(call, atoms, runaway)
  }

  start = @checkpoint()
  @undecided = Set()
  @begin_unfolding(call)
  tried = @unfold(program, call, atoms, Place { ..place, context: none }) catch stop {
    :limit(exceeded) = stop else panic("a call that must wait is still made")
    @effort.count_calls(@unfold_limit - @calls_left)
    runaway = @give_up(atoms, start, place, exceeded)
    @effort.remember(variant, runaway)
    return @leave(call, atoms, runaway)
  }

  @effort.count_calls(@unfold_limit - @calls_left)
  if excess_of(tried, @steady) is some(exceeded) {
    runaway = @give_up(atoms, start, place, exceeded)
    return @leave(call, atoms, runaway)
  }

  @roll_back(start)
  @begin_unfolding(call)
  @unfold(program, call, atoms, place) catch _ { panic("it goes just as it did when it was tried") }
}

fn Reducer.begin_unfolding(edit self, call: Call) {
  @calls_left = @unfold_limit
  @operations = 0
  @outermost_function = call.function
  @entered = Set()
}

fn variant_of(call: Call, atoms: [Residue]) -> Variant {
  Variant { function: call.function, known: atoms.map(atom => atom.code().constant()) }
}

fn Reducer.give_up(
  edit self,
  atoms: [Residue],
  start: Checkpoint,
  place: Place,
  exceeded: Exceeded,
) -> Runaway {
  @roll_back(start)
  is_steady = List.filled_by(
    atoms.size,
    at => atoms[at] is :known(value) and is_known_as(@latest_atoms[at], value),
  )
  Runaway { exceeded, depth: place.depth, is_steady, entered: @entered }
}

fn excess_of(unfolded: Outcome, steady: Set<Parameter>) -> Exceeded? {
  if unfolded.lets.is_empty() and unfolded.residue is :known(_) { return none }
  code = unfolded.code()
  if not code.nests_within(max_unfolded_nesting) { return :nesting }
  if weight(code, steady) > max_unfolded_weight { :size } else { none }
}

// Counts the expressions, and the items of each constant wherever it will be used.
fn weight(expr: Expr, steady: Set<Parameter>) -> i128 {
  if expr.form is :literal(value) { return 1 + value.weight() }
  var total: i128 = 1
  for position, child in expr.children() {
    is_built_in = child.form is :literal(_)
      and expr.form is :call(function, _)
      and steady.has(Parameter { function, position })
    if not is_built_in { total += weight(child, steady) }
  }

  total
}

// Leaves a call for run time. The known arguments that its recursion was changing are hidden, or
// its copy would only run into the limit again. The steady ones are still worth specializing for.
fn Reducer.leave(edit self, call: Call, atoms: [Residue], runaway: Runaway) -> Outcome {
  claim every program: Program {
    every slots: Size {
      agrees_with_call(program, call.function, atoms, slots, result, 0)
    }
  }

  cause: Cause = :unfold_limit(call.span, runaway.exceeded)
  var arguments = List<Residue>()
  for position, atom in atoms {
    if atom is :known(_) and not runaway.is_steady[position] {
      arguments.push(delayed(syntax.unary(nowhere, :later, atom.code()), :itself, cause))
    } else {
      arguments.push(atom)
    }
  }

  Outcome { residue: delayed(@wait_for(call, arguments), :itself, cause) }
}

fn is_known_as(atom: Residue, value: Value) -> Bool {
  atom is :known(held) and values.are_equal(held, value)
}

fn Reducer.unfold(
  edit self,
  program: Program,
  call: Call,
  atoms: [Residue],
  outer: Place,
) -> Outcome {
  decreases (room(outer.depth), 0, 0)
  spec slack = room(outer.depth)
  claim if succeeds {
    agrees_with_call(program, call.function, atoms, outer.slots, result, slack)
  }

  if call.function == @outermost_function { @latest_atoms = copy atoms }
  if @calls_left == 0 { fail Stop.limit(:calls) }
  if outer.depth > max_depth_of_unfolding { fail Stop.limit(:nesting) }
  if not @entered.has(call.function) { @enter(call, atoms, outer) }
  @calls_left -= 1

  start = @checkpoint()
  number = @calls_left
  undecided_before = @undecided.size
  is_kept = outer.context is not none and not @undecided.has(number)
  context: Size? = if is_kept { @context_of(call.function, atoms) } else { none }
  place = Place { ..outer, context, is_unfolding: true }
  var scope = copy atoms
  outcome = @reduce(
    program,
    program.functions[call.function].body,
    edit scope,
    place,
  ) catch :must_wait(cause) {
    @note_undecided(number, undecided_before)
    @roll_back(start)
    return Outcome { residue: delayed(@wait_for(call, atoms), :copied, cause) }
  }

  outcome.by(:unfolded)
}

// Keeps just the first `before` of the others. The rest were inside this call, so they'll get no
// notes anyway, and keeping them would take memory for each step.
fn Reducer.note_undecided(edit self, number: Size, before: Size) {
  while @undecided.size > before {
    decreases @undecided.size

    latest = copy @undecided.key_at(@undecided.size - 1)
    _ = @undecided.swap_remove(latest)
  }

  @undecided.add(number)
}

// Stops at once if a function's first call is one that ran away before. One that leads back to the
// outermost function has to be followed, to see which of that one's arguments it changes.
fn Reducer.enter(edit self, call: Call, atoms: [Residue], place: Place) {
  @entered.add(call.function)
  runaway = @effort.recall(variant_of(call, atoms), place.depth) else return
  if runaway.entered.has(@outermost_function) { return }
  @entered.add_all(runaway.entered)
  fail Stop.limit(runaway.exceeded)
}

fn Reducer.wait_for(edit self, call: Call, arguments: [Residue]) -> Expr {
  claim is_call_on(result, call.function, arguments)

  @waiting_calls.push(WaitingCall { function: call.function, arguments: copy arguments })
  syntax.call(call.span, call.function, arguments.map(argument => argument.code()))
}

fn Reducer.checkpoint(self) -> Checkpoint {
  Checkpoint { waiting_calls: @waiting_calls.size, operations: @operations }
}

fn Reducer.roll_back(edit self, checkpoint: Checkpoint) {
  @waiting_calls.truncate(checkpoint.waiting_calls)
  @operations = checkpoint.operations
}
