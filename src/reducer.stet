// Reduces one function's body for the arguments that are known. It computes what it can, and
// unfolds each call whose tests can all be decided. The calls that are left still go to the
// original functions.
part proofs/reducer

import ./effort { Effort, Runaway }
import ./lexer { Span, nowhere }
import ./meaning
import ./notes { Cause, Context, Delay, Exceeded, Notes, Route }
import ./operators { Answer, Binary, Fault, Unary }
import ./syntax { Expr, Parameter, Program }
import ./values { Value }
import ./variants { Variant, is_body_for, unknown_before }

// What's left of an expression.
pub type Residue = known(Value) | delayed(Expr, Delay)

pub data WaitingCall { function: Size, arguments: List<Residue> }

// `calls` lists the calls in `body`.
pub data Reduced { body: Expr, calls: List<WaitingCall> }

// The reducer recurses, so it stops unfolding before it could run out of stack.
const max_depth_of_unfolding = 50_000

// A call of a reduced body stands for calls of the source that are nested at most this deep.
pub const calls_per_body = 1 + max_depth_of_unfolding

// An unfolding that's deeper or heavier than this is too much code to be worth having.
const max_unfolded_nesting = 1_000
const max_unfolded_weight = 100_000

// An argument's `let` nests the rest of its call deeper than the source did.
const max_named_arguments = 1_000

// A few calls can build a list that's too large to print, so past these it's built at run time.
const max_built_weight = 100_000
const max_built_nesting = 1_000

type Reducer {
  steady: read Set<Parameter>,
  unfold_limit: Size,
  notes: Notes,
  effort: Effort,
  waiting_calls: List<WaitingCall> = [],
  calls_left: Size = 0,
  operations: Int = 0,  // How many the outermost call has left for run time so far.
  // The function of the outermost call that's being unfolded, and its latest call's arguments.
  outermost_function: Size = 0,
  latest_atoms: List<Residue> = [],
  entered: Set<Size> = Set(),    // The functions that the outermost call has reached.
  undecided: Set<Size> = Set(),  // Its calls that must wait, each named by `calls_left`.
}

// Where the code that's being made will go.
data Place {
  slots: Size,     // How many variables the reduced code has there.
  context: Size?,  // This is none if the code may be thrown away, and so gets no notes.
  depth: Size = 0,
  named_arguments: Size = 0,  // How many of the variables are arguments' `let`s.
  is_unfolding: Bool = false,
}

data Call { span: Span, function: Size, arguments: Frozen<List<Expr>> }

// `slot` is where the argument's value goes, if it needs a `let`.
data Argument { residue: Residue, slot: Size }

data Checkpoint { waiting_calls: Size, operations: Int }

// Why an unfolding is abandoned. `must_wait` gives up the innermost call, and `limit` the
// outermost.
type Stop = must_wait(Cause) | limit(Exceeded)

pub fn Residue.code(self) -> Expr {
  match self {
    :known(value) => syntax.literal(nowhere, value)
    :delayed(code, _) => code
  }
}

fn Residue.delay(self) -> Delay? {
  if self is :delayed(_, delay) { delay } else { none }
}

// The same residue, as the residue of an expression around this one.
fn Residue.by(take self, route: Route) -> Residue {
  match take self {
    :known(value) => :known(value)
    :delayed(code, delay) => delayed(code, route, delay.cause)
  }
}

fn delayed(take code: Expr, route: Route, take cause: Cause) -> Residue {
  :delayed(code, Delay { route, cause })
}

fn in_slot(slot: Size, cause: Cause) -> Residue {
  delayed(syntax.variable(nowhere, slot), :variable, cause)
}

fn Place.deeper(self) -> Place { Place { ..self, depth: @depth + 1 } }

fn Place.under_let(self) -> Place { Place { ..self, slots: @slots + 1 } }

fn Place.under_argument(self) -> Place {
  Place { ..@under_let(), named_arguments: @named_arguments + 1 }
}

// Returns a body whose parameters are the variant's unknown ones. `causes` says why each of those
// is unknown. Each call in the original body may unfold into `unfold_limit` calls, counting itself.
// A copy has its known arguments built in, for the parameters that are `steady`.
pub fn reduce(
  program: Program,
  variant: Variant,
  causes: [Cause],
  steady: Set<Parameter>,
  unfold_limit: Size,
  edit notes: Notes,
  edit effort: Effort,
) -> Reduced {
  claim is_body_for(program, variant, result.body)
  claim terminates

  var scope = List<Residue>(), slots: Size = 0
  for position, known in variant.known {
    invariant is_scope_for(variant.known, position, scope)
      and slots == unknown_before(variant.known, position)

    if known is some(value) {
      scope.push(:known(value))
    } else {
      scope.push(in_slot(slots, causes[slots]))
      slots += 1
    }
  }

  var reducer = Reducer {
    steady,
    unfold_limit,
    notes: replace(edit notes, Notes.new()),
    effort: replace(edit effort, Effort.new()),
  }

  place = Place { slots, context: reducer.context_of(variant.function, scope) }
  residue = reducer.reduce(
    program,
    program.functions[variant.function].body,
    edit scope,
    place,
  ) catch _ {
    panic("only an unfolding stops")
  }

  proof body_agrees(program, variant, scope, residue)
  effort = take reducer.effort
  notes = take reducer.notes
  Reduced { body: residue.code(), calls: take reducer.waiting_calls }
}

fn Reducer.context_of(edit self, function: Size, atoms: [Residue]) -> Size {
  @notes.number_of(Context { function, is_known: atoms.map(atom => atom is :known(_)) })
}

// `scope` has the atom that stands for each of the source's variables.
fn Reducer.reduce(
  edit self,
  program: Program,
  expr: Expr,
  edit scope: List<Residue>,
  outer: Place,
) -> Residue {
  decreases (room(outer.depth + 1), meaning.size(expr), 1)
  spec slack = room(outer.depth + 1)
  claim if succeeds { scope == old scope }
  claim if succeeds { agrees(program, expr, scope, outer.slots, result, slack) }

  place = outer.deeper()
  residue = match expr.form {
    :literal(value) => Residue.known(value)
    :variable(slot) => scope[slot].by(:variable)
    :bind(name, value, body) => @bind(program, name, value.value, body.value, edit scope, place)
    :branch(condition, yes, no) =>
      @branch(program, condition.value, yes.value, no.value, edit scope, place)
    :unary(operator, operand) =>
      unary(expr.span, operator, @reduce(program, operand.value, edit scope, place))
    :binary(operator, left, right) => {
      first = @reduce(program, left.value, edit scope, place)
      binary(expr.span, operator, first, @reduce(program, right.value, edit scope, place))
    }
    // A call takes twice as much stack as the others do.
    :call(function, arguments) =>
      @call(program, Call { span: expr.span, function, arguments }, edit scope, place.deeper())
  }

  proof if expr.form is :call(_, _) {
    whole_call_agrees(program, expr, scope, place.slots, residue, slack)
  }

  if residue is :delayed(_, _) and expr.form is :unary(_, _) | :binary(_, _, _) {
    @operations += 1
    if place.is_unfolding and @operations > max_unfolded_weight { fail Stop.limit(:size) }
  }

  if place.context is some(context) { @notes.mark(context, expr.span, residue.delay()) }
  residue
}

fn Reducer.bind(
  edit self,
  program: Program,
  name: Str,
  value: Expr,
  body: Expr,
  edit scope: List<Residue>,
  place: Place,
) -> Residue {
  decreases (room(place.depth), 1 + meaning.size(value) + meaning.size(body), 0)
  spec source = syntax.bind(nowhere, name, value, body)
  spec slack = room(place.depth + 1)
  claim if succeeds { scope == old scope }
  claim if succeeds { agrees(program, source, scope, place.slots, result, slack) }

  bound = @reduce(program, value, edit scope, place)
  if bound is :delayed(code, delay) and not code.is_atom() {
    // The `let` stays even if nothing uses it, since its value may fail or never end.
    shared = in_slot(place.slots, delay.cause)
    scope.push(copy shared)
    rest = @reduce(program, body, edit scope, place.under_let())
    _ = scope.pop()
    whole = delayed(syntax.bind(nowhere, name, code, rest.code()), :bound_value, delay.cause)
    proof keeping_a_let_agrees(
      program, source, scope, place.slots, bound, shared, rest, whole, slack,
    )
    return whole
  }

  scope.push(copy bound)
  rest = @reduce(program, body, edit scope, place)
  _ = scope.pop()
  proof substituting_agrees(program, source, scope, place.slots, bound, rest, slack)
  rest.by(:body)
}

fn Reducer.branch(
  edit self,
  program: Program,
  condition: Expr,
  yes: Expr,
  no: Expr,
  edit scope: List<Residue>,
  place: Place,
) -> Residue {
  decreases (
    room(place.depth),
    1 + meaning.size(condition) + meaning.size(yes) + meaning.size(no),
    0,
  )
  claim if succeeds { scope == old scope }
  claim if succeeds {
    agrees(
      program,
      syntax.branch(nowhere, condition, yes, no),
      scope,
      place.slots,
      result,
      room(place.depth + 1),
    )
  }

  decided = @reduce(program, condition, edit scope, place)
  cause = match decided {
    :known(:truth(true)) => return @reduce(program, yes, edit scope, place).by(:branch_taken)
    :known(:truth(false)) => return @reduce(program, no, edit scope, place).by(:branch_taken)
    :known(other) => Cause.failure(condition.span, Fault.wrong_type(:truth, other).message())
    :delayed(_, delay) => delay.cause
  }

  if place.is_unfolding { fail Stop.must_wait(cause) }
  if_true = @reduce(program, yes, edit scope, place).code()
  if_false = @reduce(program, no, edit scope, place).code()
  delayed(syntax.branch(nowhere, decided.code(), if_true, if_false), :condition, cause)
}

fn unary(span: Span, operator: Unary, operand: Residue) -> Residue {
  claim is_unary(result, operator, operand)

  code = syntax.unary(span, operator, operand.code())
  match operand {
    :delayed(_, delay) => delayed(code, :operand, delay.cause)
    :known(_) if operator is :later => delayed(code, :itself, :later(span))
    :known(value) => computed(span, code, operator.apply(value))
  }
}

fn binary(span: Span, operator: Binary, left: Residue, right: Residue) -> Residue {
  claim is_binary(result, operator, left, right)

  code = syntax.binary(span, operator, left.code(), right.code())
  match (left, right) {
    (:delayed(_, delay), _) | (_, :delayed(_, delay)) => delayed(code, :operand, delay.cause)
    (:known(first), :known(second)) => match operator.apply(first, second) {
      :value(built) if is_too_large(built) => delayed(code, :itself, :too_large)
      answer => computed(span, code, answer)
    }
  }
}

fn is_too_large(value: Value) -> Bool {
  value.weight() > max_built_weight or value.nesting() > max_built_nesting
}

// An operation that fails is kept, so that it fails at run time, and only if it's reached.
fn computed(span: Span, code: Expr, answer: Answer) -> Residue {
  match answer {
    :value(value) => :known(value)
    :fault(fault) => delayed(code, :itself, :failure(span, fault.message()))
  }
}

// Turns the arguments into atoms, and then makes the call. One that takes work gets a `let`, so
// that unfolding can't repeat that work, drop it or change its order.
fn Reducer.call(
  edit self,
  program: Program,
  call: Call,
  edit scope: List<Residue>,
  outer: Place,
) -> Residue {
  decreases (room(outer.depth), 1 + meaning.total_size(call.arguments.value), 1)
  spec slack = room(outer.depth)
  claim if succeeds { scope == old scope }
  claim if succeeds {
    agrees_with_rest(program, call, [], scope, outer.slots, result, slack)
  }

  most_lets = call.arguments.value.count(source => not source.is_atom())
  if not outer.is_unfolding and outer.named_arguments + most_lets > max_named_arguments {
    return @leave_without_lets(program, call, edit scope, outer)
  }

  var arguments = List<Argument>(), place = outer
  for at, source in call.arguments.value {
    invariant arguments.size == at and place.depth == outer.depth
    invariant place.slots == slots_before(arguments, outer.slots, at)
    invariant are_reduced(program, call, scope, outer.slots, arguments, slack)

    argument = Argument { residue: @reduce(program, source, edit scope, place), slot: place.slots }
    if argument.takes_work() { place = place.under_argument() }
    arguments.push(argument)
  }

  atoms = arguments.map(argument => argument.atom())
  var whole = if place.is_unfolding {
    @unfold(program, call, atoms, place)
  } else {
    @unfold_within_limit(program, call, atoms, place)
  }

  for at, argument in reverse arguments {
    invariant agrees_with_rest(
      program,
      call,
      atoms[..at],
      scope,
      slots_before(arguments, outer.slots, at),
      whole,
      slack,
    )

    spec rest = whole
    whole = argument.bound_in(whole, program.functions[call.function].parameters[at])
    proof an_argument_agrees(
      program,
      call,
      atoms[..at],
      scope,
      argument,
      atoms[at],
      rest,
      whole,
      slack,
    )
  }

  whole
}

// Leaves a call for run time, with its arguments where they were written.
fn Reducer.leave_without_lets(
  edit self,
  program: Program,
  call: Call,
  edit scope: List<Residue>,
  place: Place,
) -> Residue {
  decreases (room(place.depth), 1 + meaning.total_size(call.arguments.value), 0)
  spec slack = room(place.depth)
  claim if succeeds { scope == old scope }
  claim if succeeds {
    agrees_with_rest(program, call, [], scope, place.slots, result, slack)
  }

  var arguments = List<Residue>()
  for at, source in call.arguments.value {
    invariant arguments.size == at
      and all_agree(program, call, scope, place.slots, arguments, slack)

    arguments.push(@reduce(program, source, edit scope, place))
  }

  left = delayed(@wait_for(call, arguments), :itself, :unfold_limit(call.span, :nesting))
  proof staying_in_place_agrees(program, call, scope, place.slots, arguments, left, slack)
  left
}

fn Argument.takes_work(self) -> Bool { @residue is :delayed(code, _) and not code.is_atom() }

fn Argument.atom(self) -> Residue {
  if @takes_work() and @residue is :delayed(_, delay) {
    in_slot(@slot, delay.cause)
  } else {
    @residue
  }
}

// Puts the argument's `let`, if it needs one, around the rest of its call.
fn Argument.bound_in(self, take rest: Residue, name: Str) -> Residue {
  if @takes_work() and @residue is :delayed(code, delay) {
    why = rest.delay() else Delay { route: :argument, cause: delay.cause }
    :delayed(syntax.bind(nowhere, name, code, rest.code()), why)
  } else {
    rest
  }
}

// Unfolds an outermost call in full or not at all, since half of a runaway recursion is just bulk.
// It's tried without notes first, since notes that could be taken back would need memory for each
// step.
fn Reducer.unfold_within_limit(
  edit self,
  program: Program,
  call: Call,
  atoms: [Residue],
  place: Place,
) -> Residue {
  decreases (room(place.depth), 0, 1)
  claim if succeeds {
    agrees_with_call(program, call.function, atoms, place.slots, code_of(result), room(place.depth))
  }

  variant = variant_of(call, atoms)
  if copy @effort.recall(variant, place.depth) is some(runaway) {
    return @leave(call, atoms, runaway)
  }

  start = @checkpoint()
  @undecided = Set()
  @begin_unfolding(call)
  tried = @unfold(program, call, atoms, Place { ..place, context: none }) catch stop {
    :limit(exceeded) = stop else panic("a call that must wait is still made")
    @effort.count_calls(@unfold_limit - @calls_left)
    runaway = @give_up(atoms, start, place, exceeded)
    @effort.remember(variant, runaway)
    return @leave(call, atoms, runaway)
  }

  @effort.count_calls(@unfold_limit - @calls_left)
  if excess_of(tried, @steady) is some(exceeded) {
    runaway = @give_up(atoms, start, place, exceeded)
    return @leave(call, atoms, runaway)
  }

  @roll_back(start)
  @begin_unfolding(call)
  @unfold(program, call, atoms, place) catch _ { panic("it goes just as it did when it was tried") }
}

fn Reducer.begin_unfolding(edit self, call: Call) {
  @calls_left = @unfold_limit
  @operations = 0
  @outermost_function = call.function
  @entered = Set()
}

fn variant_of(call: Call, atoms: [Residue]) -> Variant {
  Variant { function: call.function, known: atoms.map(atom => atom.code().constant()) }
}

fn Reducer.give_up(
  edit self,
  atoms: [Residue],
  start: Checkpoint,
  place: Place,
  exceeded: Exceeded,
) -> Runaway {
  @roll_back(start)
  is_steady = List.filled_by(
    atoms.size,
    at => atoms[at] is :known(value) and is_known_as(@latest_atoms[at], value),
  )
  Runaway { exceeded, depth: place.depth, is_steady, entered: @entered }
}

fn excess_of(unfolded: Residue, steady: Set<Parameter>) -> Exceeded? {
  :delayed(code, _) = unfolded else return none
  if not code.nests_within(max_unfolded_nesting) { return :nesting }
  if weight(code, steady) > max_unfolded_weight { :size } else { none }
}

// Counts the expressions, and the items of each constant wherever it will be used.
fn weight(expr: Expr, steady: Set<Parameter>) -> i128 {
  if expr.form is :literal(value) { return 1 + value.weight() }
  var total: i128 = 1
  for position, child in expr.children() {
    is_built_in = child.form is :literal(_)
      and expr.form is :call(function, _)
      and steady.has(Parameter { function, position })
    if not is_built_in { total += weight(child, steady) }
  }

  total
}

// Leaves a call for run time. The known arguments that its recursion was changing are hidden, or
// its copy would only run into the limit again. The steady ones are still worth specializing for.
fn Reducer.leave(edit self, call: Call, atoms: [Residue], runaway: Runaway) -> Residue {
  claim every program: Program {
    every slots: Size {
      agrees_with_call(program, call.function, atoms, slots, code_of(result), 0)
    }
  }

  cause: Cause = :unfold_limit(call.span, runaway.exceeded)
  var arguments = List<Residue>()
  for position, atom in atoms {
    if atom is :known(_) and not runaway.is_steady[position] {
      arguments.push(delayed(syntax.unary(nowhere, :later, atom.code()), :itself, cause))
    } else {
      arguments.push(atom)
    }
  }

  code = @wait_for(call, arguments)
  prove every program: Program {
    every slots: Size {
      agrees_with_call(program, call.function, atoms, slots, code, 0)
    }
  } by {
    hiding_agrees(program, call.function, atoms, arguments, slots, code, 0)
  }

  delayed(code, :itself, cause)
}

fn is_known_as(atom: Residue, value: Value) -> Bool {
  atom is :known(held) and values.are_equal(held, value)
}

fn Reducer.unfold(
  edit self,
  program: Program,
  call: Call,
  atoms: [Residue],
  outer: Place,
) -> Residue {
  decreases (room(outer.depth), 0, 0)
  spec slack = room(outer.depth)
  claim if succeeds {
    agrees_with_call(program, call.function, atoms, outer.slots, code_of(result), slack)
  }

  if call.function == @outermost_function { @latest_atoms = copy atoms }
  if @calls_left == 0 { fail Stop.limit(:calls) }
  if outer.depth > max_depth_of_unfolding { fail Stop.limit(:nesting) }
  if not @entered.has(call.function) { @enter(call, atoms, outer) }
  @calls_left -= 1

  start = @checkpoint()
  number = @calls_left
  undecided_before = @undecided.size
  is_kept = outer.context is not none and not @undecided.has(number)
  context: Size? = if is_kept { @context_of(call.function, atoms) } else { none }
  place = Place { ..outer, context, is_unfolding: true }
  var scope = copy atoms
  residue = @reduce(
    program,
    program.functions[call.function].body,
    edit scope,
    place,
  ) catch :must_wait(cause) {
    @note_undecided(number, undecided_before)
    @roll_back(start)
    code = @wait_for(call, atoms)
    proof waiting_agrees(program, call.function, atoms, outer.slots, code, slack)
    return delayed(code, :copied, cause)
  }

  proof unfolding_agrees(program, call.function, atoms, outer.slots, residue, slack - 1)
  residue.by(:unfolded)
}

// Keeps just the first `before` of the others. The rest were inside this call, so they'll get no
// notes anyway, and keeping them would take memory for each step.
fn Reducer.note_undecided(edit self, number: Size, before: Size) {
  while @undecided.size > before {
    decreases @undecided.size

    latest = copy @undecided.key_at(@undecided.size - 1)
    _ = @undecided.swap_remove(latest)
  }

  @undecided.add(number)
}

// Stops at once if a function's first call is one that ran away before. One that leads back to the
// outermost function has to be followed, to see which of that one's arguments it changes.
fn Reducer.enter(edit self, call: Call, atoms: [Residue], place: Place) {
  @entered.add(call.function)
  runaway = @effort.recall(variant_of(call, atoms), place.depth) else return
  if runaway.entered.has(@outermost_function) { return }
  @entered.add_all(runaway.entered)
  fail Stop.limit(runaway.exceeded)
}

fn Reducer.wait_for(edit self, call: Call, arguments: [Residue]) -> Expr {
  claim is_call_on(result, call.function, arguments)

  @waiting_calls.push(WaitingCall { function: call.function, arguments: copy arguments })
  syntax.call(call.span, call.function, arguments.map(argument => argument.code()))
}

fn Reducer.checkpoint(self) -> Checkpoint {
  Checkpoint { waiting_calls: @waiting_calls.size, operations: @operations }
}

fn Reducer.roll_back(edit self, checkpoint: Checkpoint) {
  @waiting_calls.truncate(checkpoint.waiting_calls)
  @operations = checkpoint.operations
}
