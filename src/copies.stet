// The copies that the specialized program is made of, and which copy each call goes to.
import ./notes { Cause }
import ./reducer { WaitingCall }
import ./syntax { Expr, Parameter }
import ./values { Value }
import ./variants { Variant }

// A function has reached the limit on copies, and this parameter is the most to blame.
pub data TooManyCopies { parameter: Parameter }

// A copy's number is its position in `variants`.
pub type Copies {
  pub readonly variants: List<Variant> = [],
  pub readonly causes: List<List<Cause>> = [],  // Why each copy's first caller left its parameters.
  numbers: Map<Variant, Size> = Map(),
  count_by_function: Map<Size, Int> = Map(),
  varying: Set<Parameter>,  // These are passed at run time, even if they're known.
  limit: Size,
}

// The entry is copy 0, and keeps all of its known values.
pub fn Copies.new(entry: Variant, causes: [Cause], varying: Set<Parameter>, limit: Size) -> Copies {
  var copies = Copies { varying, limit }
  copies.add(entry, causes)
  copies
}

// Makes sure that there's a copy for the call. There's always room for the copy that knows nothing,
// which any call can fall back on.
pub fn Copies.request(edit self, call: WaitingCall) {
  variant = @variant_for(call.function, call.arguments.map(argument => argument.code()))
  if @numbers.has(variant) { return }
  is_full = (@count_by_function.get(variant.function) else 0) >= @limit
  if is_full and variant.known.any(value => value is not none) {
    fail TooManyCopies { parameter: @most_varied(variant) }
  }

  var causes = List<Cause>()
  for position, argument in call.arguments {
    if argument is :delayed(_, delay) {
      causes.push(delay.cause)
    } else if variant.known[position] is none {
      causes.push(:copy_limit(Parameter { function: call.function, position }))
    }
  }

  @add(variant, causes)
}

// Sends each call to its copy, and drops the arguments that the copy has built in.
pub fn Copies.link(self, expr: Expr) -> Expr {
  match expr.form {
    :literal(_) | :variable(_) => expr
    :bind(name, value, body) => syntax.bind(expr.span, name, @link(value.value), @link(body.value))
    :branch(condition, yes, no) =>
      syntax.branch(expr.span, @link(condition.value), @link(yes.value), @link(no.value))
    :unary(operator, operand) => syntax.unary(expr.span, operator, @link(operand.value))
    :binary(operator, left, right) =>
      syntax.binary(expr.span, operator, @link(left.value), @link(right.value))
    :call(function, arguments) => {
      variant = @variant_for(function, arguments.value)
      number = @numbers.get(variant) else panic("a call is requested before it's linked")
      var passed = List<Expr>()
      for position, argument in arguments.value {
        if variant.known[position] is none { passed.push(@link(argument)) }
      }

      syntax.call(expr.span, number, passed)
    }
  }
}

fn Copies.variant_for(self, function: Size, arguments: [Expr]) -> Variant {
  var known = List<Value?>()
  for position, argument in arguments {
    known.push(
      if @varying.has(Parameter { function, position }) { none } else { argument.constant() }
    )
  }

  Variant { function, known }
}

fn Copies.add(edit self, variant: Variant, causes: [Cause]) {
  @numbers[variant] = @variants.size
  @variants.push(variant)
  @causes.push(copy causes)
  @count_by_function.increment(variant.function)
}

// A counter takes a new value in each copy, and a setting doesn't, so this picks the counter.
fn Copies.most_varied(self, latest: Variant) -> Parameter {
  siblings = @variants.filter(variant => variant.function == latest.function) + [latest]
  var best: Parameter? = none, most_values = 0
  for position in 0..latest.known.size {
    parameter = Parameter { function: latest.function, position }
    values = Set.of(siblings.filter_map(variant => variant.known[position])).size
    if values > most_values and not @varying.has(parameter) {
      best = parameter
      most_values = values
    }
  }

  best else panic("the latest variant knows a parameter, which can't be a varying one")
}
