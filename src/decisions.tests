// A plain model of README.md's "How it decides". It makes no code and remembers no runaway. For the
// copies that were made, it lists the work that should be left, and every reason that would be
// true.
import ./lexer { Span, nowhere }
import ./notes { Cause, Context, Delay, Route }
import ./operators { Answer, Fault }
import ./samples
import ./specializer { Limits, Specialized }
import ./syntax { Expr, Parameter, Program }
import ./values { Value }
import ./variants { Variant }

// One time that an expression was reached. It has no reasons if it was computed.
pub data Visit { context: Context, span: Span, reasons: List<Delay> }

// A made-up program, what the specializer made of it, and what the model expects.
pub data Study {
  source: Text,
  program: Program,
  limits: Limits,
  specialized: Specialized,
  visits: List<Visit>,
  work_left: List<List<Span>>,  // For each copy.
}

type Fact = known(Value) | waits(List<Delay>)

// An operation, a test or a call that's left for run time.
data Work { expr: Expr, arguments: List<Fact> = [], is_over_limit: Bool = false }

type Halt = undecided(Fact) | over_limit | too_large

type Walker {
  program: read Program,
  unfold_limit: Int,
  calls_left: Int = 0,
  visits: List<Visit> = [],
  work: List<Work> = [],
}

data Frame { context: Context, scope: List<Fact>, is_unfolding: Bool }

// Returns none if a value grows large, since the model leaves out the limits on size.
pub fn study(seed: u32) -> Study? {
  var sample = samples.new(seed)
  program = sample.program()
  entry = Variant { function: 0, known: sample.some_inputs() }
  limits = Limits {
    unfolding: sample.pick([Size(0), 1, 3, 30, 30]),
    copies: sample.pick([Size(0), 2, 8, 8]),
  }

  specialized = specializer.specialize(program, entry, limits)
  var walker = Walker { program, unfold_limit: limits.unfolding }, work_left = List<List<Span>>()
  var scopes = Map<Size, List<Fact>>()
  scopes[0] = scope_of(entry, at => begins(:input(program.functions[0].parameters[at])))
  for number, variant in specialized.variants {
    scope = copy scopes.get(number) else break
    _ = walker.enter(variant.function, scope, is_unfolding: false) catch :too_large { return none }
    expected = replace(edit walker.work, []).filter(work => work.expr.form is not :unary(:later, _))
    work_left.push(expected.map(work => place_of(work.expr)))

    // A copy's parameters are unknown for the reasons of its first call.
    for at, made in work_in(specialized.program.functions[number].body) {
      :call(callee, _) = made.form else continue
      if not scopes.has(callee) and expected.get(at) is some(call) and call.expr.span == made.span {
        called = specialized.variants[callee]
        scopes[callee] = scope_of(called, position => call.passed(called.function, position))
      }
    }
  }

  visits = copy walker.visits
  Study { source: sample.source(), program, limits, specialized, visits, work_left }
}

// The operations, tests and calls, each after its parts.
pub fn work_in(expr: Expr) -> List<Expr> {
  inner = expr.children().flat_map(child => work_in(child))
  if expr.form is :literal(_) | :variable(_) | :bind(_, _, _) { inner } else { inner + [expr] }
}

// A test that's left doesn't keep its span.
pub fn place_of(work: Expr) -> Span {
  if work.form is :branch(_, _, _) { nowhere } else { work.span }
}

fn scope_of(variant: Variant, unknown: fn(Size) -> Fact) -> List<Fact> {
  var scope = List<Fact>()
  for at, known in variant.known {
    scope.push(if known is some(value) { :known(value) } else { unknown(at) })
  }

  scope
}

// Only a limit can be why a known argument is passed at run time.
fn Work.passed(self, function: Size, position: Size) -> Fact {
  if @arguments[position] is :waits(_) { return @arguments[position] }
  varies = begins(:copy_limit(Parameter { function, position }))
  if @is_over_limit { varies.also(begins(:unfold_limit(@expr.span, :calls))) } else { varies }
}

fn begins(cause: Cause) -> Fact { :waits([Delay { route: :itself, cause }]) }

fn Fact.reasons(self) -> List<Delay> {
  if self is :waits(reasons) { reasons } else { [] }
}

fn Fact.by(self, route: Route) -> Fact {
  :waits(reasons) = self else return self
  :waits(Set.of(reasons.map(reason => Delay { route, cause: reason.cause })).keys())
}

// This fact, unless there's another to wait for too.
fn Fact.also(self, other: Fact) -> Fact {
  if other is :waits(reasons) { :waits(@reasons() + reasons) } else { self }
}

fn Walker.enter(edit self, function: Size, scope: [Fact], is_unfolding: Bool) -> Fact {
  context = Context { function, is_known: scope.map(fact => fact is :known(_)) }
  @walk(copy @program.functions[function].body, Frame { context, scope: copy scope, is_unfolding })
}

fn Walker.walk(edit self, expr: Expr, frame: Frame) -> Fact {
  var own_lets = Fact.known(:empty)  // They're shown as a delay, even if the result is known.
  fact = match expr.form {
    :literal(value) => Fact.known(value)
    :variable(slot) => frame.scope[slot].by(:variable)
    :bind(_, value, body) => {
      (bound, is_work) = @walk_value(value.value, frame)
      rest = @walk(body.value, Frame { ..frame, scope: frame.scope + [bound] }).by(:body)
      if is_work { own_lets = bound.by(:bound_value) }
      if rest is :waits(_) { rest.also(own_lets) } else { rest }
    }
    :branch(_, _, _) => @branch(expr, frame)
    :unary(_, _) | :binary(_, _, _) => @operation(expr, frame)
    :call(function, _) => @call(expr, function, frame, edit own_lets)
  }

  @visits.push(Visit {
    context: frame.context,
    span: expr.span,
    reasons: fact.also(own_lets).reasons(),
  })

  fact
}

// Also returns whether the value is unknown and takes work, and so needs a `let`.
fn Walker.walk_value(edit self, expr: Expr, frame: Frame) -> (Fact, Bool) {
  before = @work.size
  fact = @walk(expr, frame)
  (fact, fact is :waits(_) and @work.size > before)
}

fn Walker.branch(edit self, expr: Expr, frame: Frame) -> Fact {
  [condition, yes, no] = expr.children() else panic("a branch has three parts")
  undecided = match @walk(condition, frame) {
    :known(:truth(holds)) => return @walk(if holds { yes } else { no }, frame).by(:branch_taken)
    :known(other) => begins(:failure(condition.span, Fault.wrong_type(:truth, other).message()))
    waiting => waiting
  }

  if frame.is_unfolding { fail Halt.undecided(undecided) }
  _ = @walk(yes, frame)
  _ = @walk(no, frame)
  @work.push(Work { expr })
  undecided.by(:condition)
}

fn Walker.operation(edit self, expr: Expr, frame: Frame) -> Fact {
  var operands = List<Fact>()
  for child in expr.children() { operands.push(@walk(child, frame)) }
  fact = match (expr.form, operands[..]) {
    (:unary(:later, _), [:known(_)]) => begins(:later(expr.span))
    (:unary(operator, _), [:known(a)]) => computed(expr.span, operator.apply(a))
    (:binary(operator, _, _), [:known(a), :known(b)]) => computed(expr.span, operator.apply(a, b))
    else => Fact.waits(operands.flat_map(operand => operand.reasons())).by(:operand)
  }

  if fact is :waits(_) { @work.push(Work { expr }) }
  fact
}

fn computed(span: Span, answer: Answer) -> Fact {
  match answer {
    :value(value) if value.weight() > 500 => fail Halt.too_large
    :value(value) => :known(value)
    :fault(fault) => begins(:failure(span, fault.message()))
  }
}

fn Walker.call(edit self, expr: Expr, function: Size, frame: Frame, edit own_lets: Fact) -> Fact {
  var arguments = List<Fact>(), worked_on = Fact.known(:empty)
  for child in expr.children() {
    (argument, is_work) = @walk_value(child, frame)
    if is_work { worked_on = worked_on.also(argument) }
    arguments.push(argument)
  }

  (visits, work) = (@visits.size, @work.size)
  if not frame.is_unfolding { @calls_left = @unfold_limit }
  unfolded = @unfold(function, arguments) catch halt {
    fact = match halt {
      :undecided(condition) => condition.by(:copied)
      :over_limit if not frame.is_unfolding => begins(:unfold_limit(expr.span, :calls))
      else => fail halt
    }

    @visits.truncate(visits)
    @work.truncate(work)
    @work.push(Work { expr, arguments, is_over_limit: halt is :over_limit })
    return fact
  }

  if unfolded is not :waits(_) { own_lets = worked_on.by(:argument) }
  unfolded.by(:unfolded)
}

fn Walker.unfold(edit self, function: Size, arguments: [Fact]) -> Fact {
  if @calls_left == 0 { fail Halt.over_limit }
  @calls_left -= 1
  @enter(function, arguments, is_unfolding: true)
}
