// The copies that the specialized program is made of, and which copy each call goes to.
import ./catalog { Catalog }
import ./meaning
import ./notes { Cause }
import ./policy { Policy }
import ./reducer { WaitingCall }
import ./residues { Residue, has_value }
import ./shapes { Shape }
import ./syntax { Expr, Parameter, Program }
import ./variants { Part, Variant, unknown_before }

// A function has reached a limit on its copies, and under this policy it may not.
pub data StartAgain { policy: Policy }

pub type Copies {
  pub readonly variants: Catalog<Variant> = Catalog.new(),
  pub readonly causes: List<List<Cause>> = [],  // Why each copy's first caller left its parameters.
  pub readonly policy: Policy,
  limit: Size,
  allowances: List<Size>,    // How many more copies each function may have.
  fallbacks: List<Variant>,  // Each function's variant that knows nothing.
}

// Each copy's variant, and the lists that it's passed whole.
pub spec data Callees { variants: List<Variant>, wholes: List<List<Part>> }

// Whether `linked` is `expr`, with each call sent to a copy that fits its arguments.
pub spec fn Callees.are_linked(self, expr: Expr, linked: Expr, slots: Int) -> Bool {
  decreases (meaning.size(expr), 0)

  if expr == linked and has_value(expr, slots) { return true }
  match (expr.form, linked.form) {
    (:literal(a), :literal(b)) => a == b
    (:variable(a), :variable(b)) => a == b
    (:bind(_, a, c), :bind(_, b, d)) =>
      @are_linked(a.value, b.value, slots) and @are_linked(c.value, d.value, slots + 1)
    (:branch(a, c, e), :branch(b, d, f)) => @are_linked(a.value, b.value, slots)
      and @are_linked(c.value, d.value, slots)
      and @are_linked(e.value, f.value, slots)
    (:unary(ours, a), :unary(theirs, b)) => ours == theirs and @are_linked(a.value, b.value, slots)
    (:binary(ours, a, c), :binary(theirs, b, d)) => ours == theirs
      and @are_linked(a.value, b.value, slots)
      and @are_linked(c.value, d.value, slots)
    (:call(function, arguments), :call(number, passed)) => number < @variants.size
      and @variants[number].function == function
      and @is_call_of(number, arguments.value, passed.value, slots)
    else => false
  }
}

pub spec fn Callees.is_call_of(
  self,
  number: Int,
  arguments: [Expr],
  passed: [Expr],
  slots: Int,
) -> Bool {
  decreases (1 + meaning.total_size(arguments), 1)

  variant = @variants.get(number) else return false
  known = variant.known
  wholes = @wholes.get(number) else return false
  items = unknown_before(known, arguments.size)
  known.size == arguments.size
    and passed.size == items + wholes.size
    and @are_passed(known, arguments, arguments.size, passed[..items], slots)
    and are_wholes(wholes, known, arguments, passed[items..])
}

// Whether each of the first `count` arguments is passed in its turn, or else its unknown items are.
pub spec fn Callees.are_passed(
  self,
  known: [Shape],
  arguments: [Expr],
  count: Int,
  passed: [Expr],
  slots: Int,
) -> Bool {
  decreases (1 + meaning.total_size(arguments), 0)

  count <= known.size
    and count <= arguments.size
    and passed.size == unknown_before(known, count)
    and every i in 0..count {
      start = unknown_before(known, i)
      end = start + known[i].item_count()
      end <= passed.size
        and if known[i] is :unknown {
          @are_linked(arguments[i], passed[start], slots)
        } else {
          has_value(arguments[i], slots) and known[i].splits(arguments[i], passed[start..end])
        }
    }
}

spec fn all_fit(known: [Shape], arguments: [Expr]) -> Bool {
  known.size == arguments.size and every i, shape in known { shape.fits(arguments[i]) }
}

pub spec fn are_wholes(parts: [Part], known: [Shape], arguments: [Expr], lists: [Expr]) -> Bool {
  known.size == arguments.size and parts.size == lists.size and every i, part in parts {
    part.position < known.size
      and known[part.position] is not :unknown
      and part.path.leads_to(lists[i], arguments[part.position])
  }
}

// How many more copies could be made. Each one uses some of this up, so the making of them ends.
pub spec fn Copies.room(self) -> Int {
  claim result >= 0

  @allowances.sum() + @fallbacks.count(fallback => not @variants.entries.has(fallback))
}

// The entry is copy 0, and keeps all of its known values.
pub fn Copies.new(
  program: Program,
  entry: Variant,
  causes: [Cause],
  policy: Policy,
  limit: Size,
) -> Copies {
  claim result.variants.entries == [entry] and identical(result.policy, policy)

  var fallbacks = List<Variant>()
  for function, original in program.functions {
    fallbacks.push(Variant { function, known: original.parameters.map(_ => Shape.unknown) })
  }

  var copies = Copies { policy, limit, allowances: List.filled(fallbacks.size, limit), fallbacks }
  copies.add(entry, causes)
  copies
}

// Makes sure that there's a copy for the call, and returns its number. There's always room for the
// copy that knows nothing, which any call can fall back on.
pub fn Copies.request(edit self, call: WaitingCall) -> Size {
  claim (old @variants.entries).is_prefix_of(@variants.entries) and identical(@policy, old @policy)
  claim @variants.entries.size + @room() <= (old @variants.entries).size + (old self).room()
  claim if fails StartAgain { policy } { policy.is_below(@policy) }

  variant = @variant_for(call.function, call.arguments.map(argument => argument.code()))
  if @variants.number_of(variant) is some(number) { return number }
  if @policy.for_fewer_items(variant) is some(policy) { fail StartAgain { policy } }
  if @allowances[call.function] == 0 and variant != @fallbacks[call.function] {
    siblings = @variants.entries.filter(other => other.function == call.function) + [variant]
    fail StartAgain { policy: @policy.for_fewer_copies(siblings, @limit) }
  }

  var causes = List<Cause>()
  for position, argument in call.arguments {
    parameter = Parameter { function: call.function, position }
    hidden = @policy.cause_for(parameter, argument.code())
    add_causes(variant.known[position], argument, hidden, edit causes)
  }

  @add(variant, causes)
  @variants.entries.size - 1
}

// `hidden` is the reason for anything that the argument knows and the shape doesn't.
fn add_causes(shape: Shape, argument: Residue, hidden: Cause, edit causes: List<Cause>) {
  decreases shape.size()

  match shape {
    :known(_) => {}
    :unknown => add_cause(argument, hidden, edit causes)
    :pair(head, tail) => {
      (first, rest) = argument.halves() else panic("a shape only has a pair where its atom does")
      add_causes(head.value, first, hidden, edit causes)
      add_causes(tail.value, rest, hidden, edit causes)
    }
  }
}

fn add_cause(item: Residue, hidden: Cause, edit causes: List<Cause>) {
  causes.push(if item is :delayed(_, reason) { reason.cause.value } else { hidden })
}

// Sends each call to its copy, with just what that copy doesn't have built in. `wholes` has the
// lists that each copy needs whole, and `slots` is the number of variables in scope.
pub fn Copies.link(self, wholes: [List<Part>], expr: Expr, slots: Size) -> Expr {
  decreases (meaning.size(expr), 0)
  claim Callees { variants: @variants.entries, wholes }.are_linked(expr, result, slots)

  if expr.label is not none and residues.is_inert(expr, slots) { return expr }
  match expr.form {
    :literal(_) | :variable(_) => expr
    :bind(binder, value, body) => {
      bound = @link(wholes, value.value, slots)
      syntax.bind(expr.span, binder, bound, @link(wholes, body.value, slots + 1))
    }
    :branch(condition, yes, no) => {
      decided = @link(wholes, condition.value, slots)
      if_true = @link(wholes, yes.value, slots)
      syntax.branch(expr.span, decided, if_true, @link(wholes, no.value, slots))
    }
    :unary(operator, operand) =>
      syntax.unary(expr.span, operator, @link(wholes, operand.value, slots))
    :binary(operator, left, right) => {
      first = @link(wholes, left.value, slots)
      syntax.binary(expr.span, operator, first, @link(wholes, right.value, slots))
    }
    :call(function, arguments) => {
      variant = @variant_for(function, arguments.value)
      number = @variants.number_of(variant) else panic("a call is requested before it's linked")
      items = @passed(wholes, variant.known, arguments.value, slots)
      lists = wholes_in(wholes[number], variant.known, arguments.value)
      syntax.call(expr.span, number, items + lists)
    }
  }
}

fn Copies.passed(
  self,
  wholes: [List<Part>],
  known: [Shape],
  arguments: [Expr],
  slots: Size,
) -> List<Expr> {
  proved require all_fit(known, arguments)
  decreases (1 + meaning.total_size(arguments), 0)
  spec callees = Callees { variants: @variants.entries, wholes }
  claim callees.are_passed(known, arguments, arguments.size, result, slots)

  var passed = List<Expr>()
  for position, argument in arguments {
    if known[position] is :unknown {
      passed.push(@link(wholes, argument, slots))
    } else {
      if not residues.is_inert(argument, slots) { panic("only an atom has known parts") }
      known[position].add_items(argument, edit passed)
    }
  }

  passed
}

// The code of each of those lists, in the code of a call's arguments.
pub fn wholes_in(parts: [Part], known: [Shape], arguments: [Expr]) -> List<Expr> {
  require known.size == arguments.size
  claim are_wholes(parts, known, arguments, result)

  var lists = List<Expr>()
  for part in parts {
    if known[part.position] is :unknown { panic("a part is of an argument that's partly known") }
    lists.push(part.path.within(arguments[part.position]))
  }

  lists
}

fn Copies.variant_for(self, function: Size, arguments: [Expr]) -> Variant {
  // A call's arguments have the known values and parts that its copy expects.
  claim result.function == function and all_fit(result.known, arguments)

  var known = List<Shape>()
  for position, argument in arguments {
    known.push(@policy.shape_for(Parameter { function, position }, argument))
  }

  Variant { function, known }
}

fn Copies.add(edit self, variant: Variant, causes: [Cause]) {
  proved require not @variants.entries.has(variant)
  claim if ((old @allowances).get(variant.function) else 0) > 0 or (old @fallbacks).has(variant) {
    @room() < (old self).room()
  }

  _ = @variants.add(variant)
  @causes.push(copy causes)
  if @allowances[variant.function] > 0 and variant != @fallbacks[variant.function] {
    @allowances[variant.function] -= 1
  }
}
