// A plain model of README.md's "How it decides". It makes no code and remembers no runaway. For the
// copies that were made, it lists the work that should be left, and every reason that would be
// true.
import ./lexer { Span, nowhere }
import ./needs { Need, Needs }
import ./notes { Cause, Context, Delay, Knowledge, Route }
import ./operators { Answer, Fault }
import ./samples
import ./shapes { Path, Shape }
import ./specializer { Limits, Specialized }
import ./syntax { Expr, Parameter, Program }
import ./values { Value }
import ./variants { Variant }

// One time that an expression was reached. It has no reasons if it was computed.
pub data Visit { context: Context, span: Span, reasons: List<Delay> }

// A made-up program, what the specializer made of it, and what the model expects.
pub data Study {
  source: Text,
  program: Program,
  limits: Limits,
  specialized: Specialized,
  visits: List<Visit>,
  built: List<Visit>,  // The partly known lists that turned out to be needed whole.
  left: List<Left>,    // For each copy.
}

// A partly known list may be built later than it was written, so `lists` is sorted, and `work` has
// no `::` from the same place.
pub data Left { work: List<Task>, lists: List<Span> }

// One that changes nothing may be left out. src/identities.tests says when it has to be.
pub data Task { span: Span, changes_nothing: Bool }

type Fact = known(Value) | list(Frozen<Cell>) | waits(List<Delay>)

// A partly known list. It's `made` unless a copy was given it.
data Cell { id: Int, made: Made?, head: Fact, tail: Fact }

data Made { span: Span, context: Context, shown_at: Span }

// An operation, a test or a call that's left for run time. `arguments` has what it's given.
data Work { expr: Expr, arguments: List<Fact> = [], is_over_limit: Bool = false }

type Halt = undecided(Fact) | over_limit | too_large

type Walker {
  program: read Program,
  unfold_limit: Int,
  needs: Needs?,
  calls_left: Int = 0,
  cells: Int = 0,
  visits: List<Visit> = [],
  work: List<Work> = [],
}

data Frame {
  context: Context,
  scope: List<Fact>,
  is_unfolding: Bool,
  is_needed_whole: Bool,
  spelled: Span = nowhere,  // The nearest expression that the source spells out.
}

// Returns none if a value grows large, since the model leaves out the limits on size.
// Whether a variable is sure to be needed whole changes the reasons that are shown, but not the
// work that's left. So the model only asks the real code about that `for_reasons`.
pub fn study(seed: u32, for_reasons: Bool) -> Study? {
  var sample = samples.either(seed)
  program = sample.program()
  entry = variants.of(0, sample.some_inputs())
  limits = Limits {
    unfolding: sample.pick([Size(0), 1, 3, 30, 30]),
    copies: sample.pick([Size(0), 2, 8, 8]),
  }

  specialized = specializer.specialize(program, entry, limits)
  found: Needs? = if for_reasons { needs.of(program) } else { none }
  var walker = Walker { program, unfold_limit: limits.unfolding, needs: found }, left = List<Left>()
  var built = List<Visit>()
  var scopes = Map<Size, List<Fact>>()
  inputs = program.functions[0].parameters.map(name => begins(:input(name)))
  scopes[0] =
    List.filled_by(inputs.size, at => walker.given(entry.known[at], inputs[at], inputs[at]))
  for number, variant in specialized.variants {
    scope = copy scopes.get(number) else break
    answer = walker.enter(variant.function, scope, false, true) catch :too_large { return none }
    work = replace(edit walker.work, [])
    var cells = Map<Int, Cell>()
    answer.add_cells(edit cells)
    for one in work {
      if one.expr.form is not :call(_, _) {
        for operand in one.arguments { operand.add_cells(edit cells) }
      }
    }

    calls = work.filter(one => one.expr.form is :call(_, _))
    body = specialized.program.functions[number].body
    for at, made in work_in(body).filter(expr => expr.form is :call(_, _)) {
      :call(callee, _) = made.form else continue
      call = calls[at]
      called = specialized.variants[callee]
      for position, shape in called.known { call.arguments[position].add_passed(shape, edit cells) }
      for part in specialized.wholes[callee] {
        call.arguments[part.position].at(part.path).add_cells(edit cells)
      }

      // A copy's parameters are unknown for the reasons of its first call.
      if not scopes.has(callee) {
        scopes[callee] = List.filled_by(
          called.known.size,
          position => walker.given(
            called.known[position],
            call.arguments[position],
            call.hidden(called, position),
          ),
        )
      }
    }

    // It's passed just the lists that it needs whole.
    wholes = specialized.wholes[number].map(part => scope[part.position].at(part.path))
    expect Set.of(wholes.map(whole => whole.id()))
      == Set.of(cells.values().filter(cell => cell.made is none).map(cell => cell.id))
    expect wholes.size == cells.count((_, cell) => cell.made is none)

    var lists = List<Span>()
    for _, cell in cells {
      made = cell.made else continue
      lists.push(made.span)
      reasons = Fact.list(Frozen.of(cell)).whole().by(:operand).reasons()
      built.push(Visit { context: made.context, span: made.shown_at, reasons })
    }

    expected = work.filter(one => one.expr.form is not :unary(:later, _))
    left.push(sorted_out(expected, lists, lists))
  }

  visits = copy walker.visits
  Study { source: sample.source(), program, limits, specialized, visits, built, left }
}

// `places` are where the lists that should be built were written.
pub fn left_in(body: Expr, places: [Span]) -> Left {
  sorted_out(work_in(body).map(expr => Work { expr }), places, [])
}

// Whether `found` is just this work, in this order, but for some that changes nothing.
pub fn Left.allows(self, found: Left) -> Bool {
  var matched = Set.of([0])  // Each count of found tasks that those so far could account for.
  for task in @work {
    next = matched.keys().filter(count => found.work.get(count)?.span == task.span)
    if not task.changes_nothing { matched = Set() }
    matched.extend(next.map(count => count + 1))
  }

  matched.has(found.work.size) and found.lists == @lists
}

fn Work.changes_nothing(self) -> Bool {
  match (@expr.form, @arguments[..]) {
    (:binary(:add | :subtract, _, _), [_, :known(:number(0))]) => true
    (:binary(:multiply | :divide, _, _), [_, :known(:number(1))]) => true
    (:binary(:add, _, _), [:known(:number(0)), _]) => true
    (:binary(:multiply, _, _), [:known(:number(1)), _]) => true
    (:branch(_, _, _), [_, :known(:truth(true)), :known(:truth(false))]) => true
    else => false
  }
}

fn sorted_out(work: [Work], places: [Span], lists: [Span]) -> Left {
  var left = Left { work: [], lists: copy lists }
  for one in work {
    if one.expr.form is :binary(:prepend, _, _) and places.has(one.expr.span) {
      left.lists.push(one.expr.span)
    } else {
      left.work.push(Task { span: place_of(one.expr), changes_nothing: one.changes_nothing() })
    }
  }

  left.lists.sort_by(span => (span.start, span.end))
  left
}

// The operations, tests and calls, each after its parts.
fn work_in(expr: Expr) -> List<Expr> {
  inner = expr.children().flat_map(child => work_in(child))
  if expr.form is :literal(_) | :variable(_) | :bind(_, _, _) { inner } else { inner + [expr] }
}

// A test that's left doesn't keep its span.
fn place_of(work: Expr) -> Span {
  if work.form is :branch(_, _, _) { nowhere } else { work.span }
}

// What a copy knows of an argument. `hidden` is the reason for what it could have known.
fn Walker.given(edit self, shape: Shape, argument: Fact, hidden: Fact) -> Fact {
  match shape {
    :known(value) => :known(value)
    :unknown => if argument is :waits(_) { argument } else { hidden }
    :pair(head, tail) => {
      first = @given(head.value, argument.halves().0, hidden)
      rest = @given(tail.value, argument.halves().1, hidden)
      @cell(none, first, rest)
    }
  }
}

// Only a limit can be why something that's known is passed at run time.
fn Work.hidden(self, called: Variant, position: Size) -> Fact {
  parameter = Parameter { function: called.function, position }
  if called.known[position] is :pair(_, _) { return begins(:changing_item(parameter)) }
  varies = begins(:copy_limit(parameter))
  if @is_over_limit { varies.also(begins(:unfold_limit(@expr.span, :calls))) } else { varies }
}

fn Fact.halves(self) -> (Fact, Fact) {
  match self {
    :list(cell) => (cell.head, cell.tail)
    :known(:pair(pair)) => (:known(pair.head), :known(pair.tail))
    else => panic("a copy expects a list that its caller doesn't have")
  }
}

fn Fact.at(self, path: Path) -> Fact {
  match path {
    :whole => self
    :head(before) => @at(before.value).halves().0
    :tail(before) => @at(before.value).halves().1
  }
}

fn Fact.id(self) -> Int {
  if self is :list(cell) { cell.id } else { 0 }
}

// Adds the lists that have to be built for a copy with this shape.
fn Fact.add_passed(self, shape: Shape, edit cells: Map<Int, Cell>) {
  if shape is :unknown { @add_cells(edit cells) }
  if shape is :pair(head, tail) {
    @halves().0.add_passed(head.value, edit cells)
    @halves().1.add_passed(tail.value, edit cells)
  }
}

fn begins(cause: Cause) -> Fact { :waits([Delay { route: :itself, cause }]) }

fn Fact.knowledge(self) -> Knowledge {
  match self {
    :known(_) => :whole
    :list(_) => :part
    :waits(_) => :nothing
  }
}

// A list that's needed whole waits for each of its unknown items.
fn Fact.whole(self) -> Fact {
  :list(cell) = self else return self
  Fact.waits(cell.head.whole().reasons() + cell.tail.whole().reasons()).by(:variable)
}

fn Fact.add_cells(self, edit cells: Map<Int, Cell>) {
  :list(cell) = self else return
  cells[cell.id] = cell.value
  if cell.made is none { return }
  cell.head.add_cells(edit cells)
  cell.tail.add_cells(edit cells)
}

// Returns none unless it's known to be a list.
fn Fact.items(self) -> List<Fact>? {
  match self {
    :known(:empty) => []
    :known(:pair(pair)) => [Fact.known(pair.head)] + try Fact.known(pair.tail).items()
    :list(cell) => [cell.head] + try cell.tail.items()
    else => none
  }
}

fn Fact.weight(self) -> Int { (@items() else []).sum(item => 1 + item.weight()) }

fn are_different(a: Fact, b: Fact) -> Bool {
  if a is :waits(_) or b is :waits(_) { return false }
  if a is :known(first) and b is :known(second) { return first != second }
  ours = a.items() else return true
  theirs = b.items() else return true
  ours.size != theirs.size or any at in 0..ours.size { are_different(ours[at], theirs[at]) }
}

fn Fact.reasons(self) -> List<Delay> {
  if self is :waits(reasons) { reasons } else { [] }
}

fn Fact.by(self, route: Route) -> Fact {
  :waits(reasons) = self else return self
  :waits(Set.of(reasons.map(reason => Delay { route, cause: reason.cause })).keys())
}

// This fact, unless there's another to wait for too.
fn Fact.also(self, other: Fact) -> Fact {
  if other is :waits(reasons) { :waits(@reasons() + reasons) } else { self }
}

fn Walker.enter(
  edit self,
  function: Size,
  scope: [Fact],
  is_unfolding: Bool,
  is_needed_whole: Bool,
) -> Fact {
  context = Context { function, known: scope.map(fact => fact.knowledge()) }
  frame = Frame { context, scope: copy scope, is_unfolding, is_needed_whole }
  @walk(copy @program.functions[function].body, frame)
}

fn Walker.walk(edit self, expr: Expr, frame: Frame) -> Fact {
  var own_lets = Fact.known(:empty)  // They're shown as a delay, even if the result is known.
  (fact, route) = match expr.form {
    :literal(value) => (Fact.known(value), Route.itself)
    :variable(slot) => (frame.scope[slot].by(:variable), Route.variable)
    :bind(_, value, body) => {
      (bound, is_work) = @walk_value(value.value, @needs.map(all => all.of_let(expr.span)), frame)
      rest = @walk(body.value, Frame { ..frame, scope: frame.scope + [bound] }).by(:body)
      if is_work { own_lets = bound.by(:bound_value) }
      (if rest is :waits(_) { rest.also(own_lets) } else { rest }, Route.body)
    }
    :branch(_, _, _) => (@branch(expr, frame), Route.branch_taken)
    :unary(_, _) | :binary(_, _, _) => (@operation(expr, frame), Route.itself)
    :call(function, _) => (@call(expr, function, frame, edit own_lets), Route.unfolded)
  }

  shown = if frame.is_needed_whole and route != :itself and fact is :list(_) {
    fact.whole().by(route)
  } else {
    fact
  }

  reasons = shown.also(own_lets).reasons()
  @visits.push(Visit { context: frame.context, span: expr.span, reasons })
  fact
}

// Also returns whether the value is unknown and takes work, and so needs a `let`.
fn Walker.walk_value(edit self, expr: Expr, need: Need?, frame: Frame) -> (Fact, Bool) {
  before = @work.size
  is_needed_whole = need is some(:whole) or (need is some(:like_result) and frame.is_needed_whole)
  fact = @walk(expr, Frame { ..frame, is_needed_whole })
  (fact, fact is :waits(_) and @work.size > before)
}

fn Walker.branch(edit self, expr: Expr, frame: Frame) -> Fact {
  [condition, yes, no] = expr.children() else panic("a branch has three parts")
  whole = Frame { ..frame, is_needed_whole: true }
  decided = @walk(condition, whole)
  undecided = match decided {
    :known(:truth(holds)) => return @walk(if holds { yes } else { no }, frame).by(:branch_taken)
    :known(other) => begins(:failure(condition.span, Fault.wrong_type(:truth, other).message()))
    waiting => waiting.whole()
  }

  if frame.is_unfolding { fail Halt.undecided(undecided) }
  arguments = [decided, @walk(yes, whole), @walk(no, whole)]
  @work.push(Work { expr, arguments })
  undecided.by(:condition)
}

fn Walker.operation(edit self, expr: Expr, frame: Frame) -> Fact {
  var operands = List<Fact>()
  spelled = if expr.span == nowhere { frame.spelled } else { expr.span }
  for child in expr.children() {
    is_needed_whole = match expr.form {
      :unary(:head | :tail | :is_empty | :is_list | :is_number | :is_text, _) => false
      :binary(:equal | :unequal, _, _) => operands.first() is some(:waits(_))
      :binary(:prepend, _, _) => frame.is_needed_whole
      else => true
    }

    operands.push(@walk(child, Frame { ..frame, is_needed_whole, spelled }))
  }

  fact = match (expr.form, operands[..]) {
    (:unary(:later, _), [:known(_)]) => begins(:later(expr.span))
    (:unary(operator, _), [:known(a)]) => computed(expr.span, operator.apply(a))
    (:binary(operator, _, _), [:known(a), :known(b)]) => computed(expr.span, operator.apply(a, b))
    (:unary(:head, _), [:list(cell)]) => return cell.head.by(:variable)
    (:unary(:tail, _), [:list(cell)]) => cell.tail
    (:unary(:is_list, _), [:list(_)]) => Fact.known(:truth(true))
    (:unary(:is_empty | :is_number | :is_text, _), [:list(_)]) => Fact.known(:truth(false))
    (:binary(:equal, _, _), [a, b]) if are_different(a, b) => Fact.known(:truth(false))
    (:binary(:unequal, _, _), [a, b]) if are_different(a, b) => Fact.known(:truth(true))
    (:binary(:prepend, _, _), [head, tail])
      if not frame.is_needed_whole and tail.items() is not none =>
        @cell(Made { span: expr.span, context: frame.context, shown_at: spelled }, head, tail)
    else => Fact.waits(operands.flat_map(operand => operand.whole().reasons())).by(:operand)
  }

  if fact.weight() > 500 { fail Halt.too_large }
  if fact is :waits(_) { @work.push(Work { expr, arguments: operands }) }
  fact
}

fn Walker.cell(edit self, made: Made?, head: Fact, tail: Fact) -> Fact {
  @cells += 1
  :list(Frozen.of(Cell { id: @cells, made, head, tail }))
}

fn computed(span: Span, answer: Answer) -> Fact {
  match answer {
    :value(value) if value.weight() > 500 => fail Halt.too_large
    :value(value) => :known(value)
    :fault(fault) => begins(:failure(span, fault.message()))
  }
}

fn Walker.call(edit self, expr: Expr, function: Size, frame: Frame, edit own_lets: Fact) -> Fact {
  var arguments = List<Fact>(), worked_on = Fact.known(:empty)
  for position, child in expr.children() {
    need = @needs.map(all => all.of_parameter(Parameter { function, position }))
    (argument, is_work) = @walk_value(child, need, frame)
    if is_work { worked_on = worked_on.also(argument) }
    arguments.push(argument)
  }

  (visits, work) = (@visits.size, @work.size)
  if not frame.is_unfolding { @calls_left = @unfold_limit }
  unfolded = @unfold(function, arguments, frame.is_needed_whole) catch halt {
    fact = match halt {
      :undecided(condition) => condition.by(:copied)
      :over_limit if not frame.is_unfolding => begins(:unfold_limit(expr.span, :calls))
      else => fail halt
    }

    @visits.truncate(visits)
    @work.truncate(work)
    @work.push(Work { expr, arguments, is_over_limit: halt is :over_limit })
    return fact
  }

  if unfolded is not :waits(_) { own_lets = worked_on.by(:argument) }
  unfolded.by(:unfolded)
}

fn Walker.unfold(edit self, function: Size, arguments: [Fact], is_needed_whole: Bool) -> Fact {
  if @calls_left == 0 { fail Halt.over_limit }
  @calls_left -= 1
  @enter(function, arguments, true, is_needed_whole)
}
