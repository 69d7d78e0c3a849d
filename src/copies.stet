// The copies that the specialized program is made of, and which copy each call goes to.
import ./meaning
import ./notes { Cause }
import ./reducer { WaitingCall }
import ./syntax { Expr, Parameter, Program }
import ./values { Value }
import ./variants { Variant, unknown_before }

// A function has reached the limit on copies, and this parameter is the most to blame.
pub data TooManyCopies { parameter: Parameter }

// A copy's number is its position in `variants`.
pub type Copies {
  pub readonly variants: List<Variant> = [],
  pub readonly causes: List<List<Cause>> = [],  // Why each copy's first caller left its parameters.
  numbers: Map<Variant, Size> = Map(),
  pub readonly steady: Set<Parameter>,  // The others are passed at run time, even if they're known.
  allowances: List<Size>,               // How many more copies each function may have.
  fallbacks: List<Variant>,             // Each function's variant that knows nothing.
}
  claim every number, variant in @variants { @numbers.get(variant) == number }
  claim every variant, number in @numbers { @variants.get(number) == variant }

// Whether `linked` is `expr`, with each call sent to a copy that fits its arguments.
pub spec fn is_linked(variants: [Variant], expr: Expr, linked: Expr) -> Bool {
  decreases (meaning.size(expr), 0)

  match (expr.form, linked.form) {
    (:literal(a), :literal(b)) => a == b
    (:variable(a), :variable(b)) => a == b
    (:bind(_, a, c), :bind(_, b, d)) =>
      is_linked(variants, a.value, b.value) and is_linked(variants, c.value, d.value)
    (:branch(a, c, e), :branch(b, d, f)) => is_linked(variants, a.value, b.value)
      and is_linked(variants, c.value, d.value)
      and is_linked(variants, e.value, f.value)
    (:unary(ours, a), :unary(theirs, b)) => ours == theirs and is_linked(variants, a.value, b.value)
    (:binary(ours, a, c), :binary(theirs, b, d)) => ours == theirs
      and is_linked(variants, a.value, b.value)
      and is_linked(variants, c.value, d.value)
    (:call(function, arguments), :call(number, passed)) => number < variants.size
      and variants[number].function == function
      and variants[number].known.size == arguments.value.size
      and are_passed(
        variants,
        variants[number].known,
        arguments.value,
        arguments.value.size,
        passed.value,
      )
    else => false
  }
}

// Whether each of the first `count` arguments is either the known value, or is passed in its turn.
pub spec fn are_passed(
  variants: [Variant],
  known: [Value?],
  arguments: [Expr],
  count: Int,
  passed: [Expr],
) -> Bool {
  decreases (1 + meaning.total_size(arguments), 0)

  count <= known.size
    and count <= arguments.size
    and passed.size == unknown_before(known, count)
    and every i in 0..count {
      match known[i] {
        some(value) => arguments[i].form is :literal(written) and written == value
        none => unknown_before(known, i) < passed.size
          and is_linked(variants, arguments[i], passed[unknown_before(known, i)])
      }
    }
}

// How many more copies could be made. Each one uses some of this up, so the making of them ends.
pub spec fn Copies.room(self) -> Int {
  claim result >= 0

  @allowances.sum() + @fallbacks.count(fallback => not @numbers.has(fallback))
}

// The entry is copy 0, and keeps all of its known values.
pub fn Copies.new(
  program: Program,
  entry: Variant,
  causes: [Cause],
  steady: Set<Parameter>,
  limit: Size,
) -> Copies {
  claim result.variants == [entry] and identical(result.steady, steady)

  var fallbacks = List<Variant>()
  for function, original in program.functions {
    fallbacks.push(Variant { function, known: original.parameters.map(_ => none) })
  }

  var copies = Copies { steady, allowances: List.filled(fallbacks.size, limit), fallbacks }
  copies.add(entry, causes)
  copies
}

// Makes sure that there's a copy for the call. There's always room for the copy that knows nothing,
// which any call can fall back on.
pub fn Copies.request(edit self, call: WaitingCall) {
  claim (old @variants).is_prefix_of(@variants) and identical(@steady, old @steady)
  claim @variants.size + @room() <= (old @variants).size + (old self).room()
  claim if fails TooManyCopies { parameter } { @steady.has(parameter) }

  variant = @variant_for(call.function, call.arguments.map(argument => argument.code()))
  if @numbers.has(variant) { return }
  if @allowances[call.function] == 0 and variant != @fallbacks[call.function] {
    fail TooManyCopies { parameter: @most_varied(variant) }
  }

  var causes = List<Cause>()
  for position, argument in call.arguments {
    if argument.cause() is some(cause) {
      causes.push(cause)
    } else if variant.known[position] is none {
      causes.push(:copy_limit(Parameter { function: call.function, position }))
    }
  }

  @add(variant, causes)
}

// Sends each call to its copy, and drops the arguments that the copy has built in.
pub fn Copies.link(self, expr: Expr) -> Expr {
  claim is_linked(@variants, expr, result)

  if expr.label is not none { return expr }
  match expr.form {
    :literal(_) | :variable(_) => expr
    :bind(name, value, body) => syntax.bind(expr.span, name, @link(value.value), @link(body.value))
    :branch(condition, yes, no) =>
      syntax.branch(expr.span, @link(condition.value), @link(yes.value), @link(no.value))
    :unary(operator, operand) => syntax.unary(expr.span, operator, @link(operand.value))
    :binary(operator, left, right) =>
      syntax.binary(expr.span, operator, @link(left.value), @link(right.value))
    :call(function, arguments) => {
      variant = @variant_for(function, arguments.value)
      number = @numbers.get(variant) else panic("a call is requested before it's linked")
      var passed = List<Expr>()
      for position, argument in arguments.value {
        invariant are_passed(@variants, variant.known, arguments.value, position, passed)

        if variant.known[position] is none { passed.push(@link(argument)) }
      }

      syntax.call(expr.span, number, passed)
    }
  }
}

fn Copies.variant_for(self, function: Size, arguments: [Expr]) -> Variant {
  claim result.function == function and result.known.size == arguments.size
  claim every i, known in result.known { known is none or known == arguments[i].constant() }

  var known = List<Value?>()
  for position, argument in arguments {
    known.push(
      if @steady.has(Parameter { function, position }) { argument.constant() } else { none }
    )
  }

  Variant { function, known }
}

fn Copies.add(edit self, variant: Variant, causes: [Cause]) {
  proved require not @numbers.has(variant)
  claim if ((old @allowances).get(variant.function) else 0) > 0 or (old @fallbacks).has(variant) {
    @room() < (old self).room()
  }

  @numbers[variant] = @variants.size
  @variants.push(variant)
  @causes.push(copy causes)
  if @allowances[variant.function] > 0 and variant != @fallbacks[variant.function] {
    @allowances[variant.function] -= 1
  }
}

// A counter takes a new value in each copy, and a setting doesn't, so this picks the counter.
fn Copies.most_varied(self, latest: Variant) -> Parameter {
  claim @steady.has(result)

  siblings = @variants.filter(variant => variant.function == latest.function) + [latest]
  var best: Parameter? = none, most_values = 0
  for position in 0..latest.known.size {
    parameter = Parameter { function: latest.function, position }
    values = Set.of(siblings.filter_map(variant => variant.known[position])).size
    if values > most_values and @steady.has(parameter) {
      best = parameter
      most_values = values
    }
  }

  best else panic("the latest variant knows a parameter, which has to be a steady one")
}
