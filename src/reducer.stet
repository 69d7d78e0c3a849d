// Reduces one function's body for the arguments that are known. It computes what it can, and
// unfolds each call whose tests can all be decided. The calls that are left still go to the
// original functions.
import ./lexer { Span }
import ./operators { Answer }
import ./syntax { Expr, Program }
import ./values { Value }

// A function, and the value of each of its parameters that's known.
pub data Variant { function: Size, known: List<Value?> }

// The reducer recurses, so it stops unfolding before it could run out of stack.
const max_depth_of_unfolding = 50_000

// An unfolding that nests deeper than this is too much code to be worth having.
const max_unfolded_nesting = 1_000

// A few calls can build a list that's too large to print, so past these it's built at run time.
const max_built_weight = 100_000
const max_built_nesting = 1_000

type Reducer {
  program: read Program,
  unfold_limit: Size,
  calls_left: Size = 0,
  // The function of the outermost call that's being unfolded, and its latest call's arguments.
  outermost_function: Size = 0,
  latest_atoms: List<Expr> = [],
}

// Where the code that's being made will go.
data Place {
  slots: Size,  // How many variables the reduced code has there.
  depth: Size = 0,
  is_unfolding: Bool = false,
}

fn Place.deeper(self) -> Place { Place { ..self, depth: @depth + 1 } }

fn Place.under_let(self) -> Place { Place { ..self, slots: @slots + 1 } }

data Call { span: Span, function: Size, arguments: Frozen<List<Expr>> }

// Why an unfolding is abandoned. `must_wait` gives up the innermost call, and `limit` the
// outermost.
type Stop = must_wait | limit

// Returns a body whose parameters are the variant's unknown ones. Each call in the original body
// may unfold into `unfold_limit` calls, counting itself.
pub fn reduce(program: Program, variant: Variant, unfold_limit: Size) -> Expr {
  function = program.functions[variant.function]
  var scope = List<Expr>(), slots: Size = 0
  for known in variant.known {
    if known is some(value) {
      scope.push(syntax.literal(function.span, value))
    } else {
      scope.push(syntax.variable(function.span, slots))
      slots += 1
    }
  }

  var reducer = Reducer { program, unfold_limit }
  reducer.reduce(function.body, scope, Place { slots }) catch _ { panic("only an unfolding stops") }
}

// `scope` has the atom that stands for each of the source's variables.
fn Reducer.reduce(edit self, expr: Expr, scope: [Expr], outer: Place) -> Expr {
  place = outer.deeper()
  match expr.form {
    :literal(_) => expr
    :variable(slot) => scope[slot]
    :bind(name, value, body) => {
      bound = @reduce(value.value, scope, place)
      if bound.is_atom() { return @reduce(body.value, scope + [bound], place) }

      // The `let` stays even if nothing uses it, since its value may fail or never end.
      shared = syntax.variable(expr.span, place.slots)
      rest = @reduce(body.value, scope + [shared], place.under_let())
      syntax.bind(expr.span, name, bound, rest)
    }
    :branch(condition, yes, no) => {
      decided = @reduce(condition.value, scope, place)
      if decided.form is :literal(:truth(holds)) {
        return @reduce(if holds { yes.value } else { no.value }, scope, place)
      }

      if place.is_unfolding { fail Stop.must_wait }
      if_true = @reduce(yes.value, scope, place)
      if_false = @reduce(no.value, scope, place)
      syntax.branch(expr.span, decided, if_true, if_false)
    }
    :unary(operator, operand) => {
      inner = @reduce(operand.value, scope, place)
      code = syntax.unary(expr.span, operator, inner)
      :literal(value) = inner.form else return code
      if operator is :later { return code }
      computed(code, operator.apply(value))
    }
    :binary(operator, left, right) => {
      first = @reduce(left.value, scope, place)
      second = @reduce(right.value, scope, place)
      code = syntax.binary(expr.span, operator, first, second)
      (:literal(a), :literal(b)) = (first.form, second.form) else return code
      answer = operator.apply(a, b)
      if answer is :value(built) and is_too_large(built) { code } else { computed(code, answer) }
    }
    :call(function, arguments) =>
      @bind_arguments(Call { span: expr.span, function, arguments }, [], scope, place)
  }
}

fn is_too_large(value: Value) -> Bool {
  value.weight() > max_built_weight or value.nesting() > max_built_nesting
}

// An operation that fails is kept, so that it fails at run time, and only if it's reached.
fn computed(code: Expr, answer: Answer) -> Expr {
  if answer is :value(value) { syntax.literal(code.span, value) } else { code }
}

// Turns the rest of the arguments into atoms, and then makes the call. One that takes work gets a
// `let`, so that unfolding can't repeat that work, drop it or change its order.
fn Reducer.bind_arguments(
  edit self,
  call: Call,
  atoms: [Expr],
  scope: [Expr],
  outer: Place,
) -> Expr {
  place = outer.deeper()
  argument = call.arguments.value.get(atoms.size) else {
    return if place.is_unfolding {
      @unfold(call, atoms, place)
    } else {
      @unfold_within_limit(call, atoms, place)
    }
  }

  bound = @reduce(argument, scope, place)
  if bound.is_atom() { return @bind_arguments(call, atoms + [bound], scope, place) }

  shared = syntax.variable(argument.span, place.slots)
  rest = @bind_arguments(call, atoms + [shared], scope, place.under_let())
  syntax.bind(call.span, @program.functions[call.function].parameters[atoms.size], bound, rest)
}

// Unfolds an outermost call in full or not at all, since half of a runaway recursion is just bulk.
fn Reducer.unfold_within_limit(edit self, call: Call, atoms: [Expr], place: Place) -> Expr {
  @calls_left = @unfold_limit
  @outermost_function = call.function
  unfolded = @unfold(call, atoms, place) catch _ { return @leave(call, atoms) }
  if unfolded.nests_within(max_unfolded_nesting) { unfolded } else { @leave(call, atoms) }
}

// Leaves a call for run time. The known arguments that its recursion was changing are hidden, or
// its copy would only run into the limit again. The steady ones are still worth specializing for.
fn Reducer.leave(self, call: Call, atoms: [Expr]) -> Expr {
  var arguments = List<Expr>()
  for position, atom in atoms {
    is_changing = atom.form is :literal(value) and not is_constant(@latest_atoms[position], value)
    arguments.push(if is_changing { syntax.unary(atom.span, :later, atom) } else { atom })
  }

  call.with_arguments(arguments)
}

fn is_constant(expr: Expr, value: Value) -> Bool {
  expr.form is :literal(held) and values.are_equal(held, value)
}

fn Reducer.unfold(edit self, call: Call, atoms: [Expr], place: Place) -> Expr {
  if call.function == @outermost_function { @latest_atoms = copy atoms }
  if @calls_left == 0 or place.depth > max_depth_of_unfolding { fail Stop.limit }
  @calls_left -= 1
  body = copy @program.functions[call.function].body
  @reduce(body, atoms, Place { ..place, is_unfolding: true }) catch :must_wait {
    call.with_arguments(atoms)
  }
}

fn Call.with_arguments(self, arguments: [Expr]) -> Expr {
  syntax.call(@span, @function, copy arguments)
}
