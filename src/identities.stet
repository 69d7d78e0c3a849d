// Leaves out the operations that only hand back their operand, such as `e + 0`. Each of them also
// fails if its operand has the wrong type, so it only goes where that can't make a difference.
part proofs/identities

import ./lexer { Span }
import ./meaning
import ./operators { Binary, Kind }
import ./returns
import ./sorts { Inputs, Scope, Signature, Sort, are_right, checked, is_of }
import ./syntax { Expr, Function, Program, max_nesting }
import ./tidy { Setting }
import ./values { Value }

// An operation that gives the value of `operand`, once it has checked that for its kind.
data Identity { operand: Expr, kind: Kind }

// Some code without the operations that could go, what it gives, and what's sure once it has.
pub data Simplified { code: Expr, sort: Sort, after: Scope }

// The program has been tidied, and is tidied again where anything may have gone.
pub fn left_out(program: Program) -> Program {
  claim has_same_bodies(program, result)

  if not program.functions.any(function => has_identity(function.body)) { return program }
  signatures = returns.signatures_of(program)
  var functions = List<Function>()
  for function in program.functions {
    functions.push(Function { ..function, body: simplified_body(function, signatures) })
  }

  after = Program { functions }
  proof bodies_are_same(program, after, signatures)
  after
}

fn simplified_body(function: Function, signatures: [Signature]) -> Expr {
  claim is_simplified_body(function, result, signatures)

  if not has_identity(function.body) { return function.body }
  code = simplified(function.body, Scope.new(function.parameters.size), signatures).code
  tidied = tidy.tidied(code, function.parameters.size)
  if tidied.nests_within(max_nesting) { tidied } else { code }
}

fn has_identity(expr: Expr) -> Bool {
  identity_in(expr) is not none
    or (expr.form is :binary(operator, left, right)
      and after_work(operator, left.value, right.value) is not none)
    or expr.children().any(child => has_identity(child))
}

fn identity_in(expr: Expr) -> Identity? {
  claim if result is some(found) { is_identity(expr, found.operand, found.kind) }

  match expr.form {
    :binary(operator, left, right) => {
      unit = try unit_of(operator)
      if is_known_as(right.value, unit) { return Identity { operand: left.value, kind: :number } }
      if operator is not (:add | :multiply) or not is_known_as(left.value, unit) { return none }
      Identity { operand: right.value, kind: :number }
    }
    // `e and true` and `e or false` are both read as this.
    :branch(condition, yes, no)
      if is_known_as(yes.value, :truth(true)) and is_known_as(no.value, :truth(false)) => Identity {
        operand: condition.value,
        kind: :truth,
      }
    else => none
  }
}

// Turns `x + (let a = … in 0)` into `let a = … in x`. Only a variable can wait for that work.
fn after_work(operator: Binary, left: Expr, right: Expr) -> Expr? {
  claim if result is some(moved) { is_after_work(operator, left, right, moved) }

  if left.form is not :variable(_) { return none }
  if right.form is :bind(binder, value, body) {
    return syntax.bind(right.span, binder, value.value, try after_work(operator, left, body.value))
  }

  if is_known_as(right, try unit_of(operator)) { left } else { none }
}

// The right operand that changes nothing.
fn unit_of(operator: Binary) -> Value? {
  match operator {
    :add | :subtract => :number(0)
    :multiply | :divide => :number(1)
    else => none
  }
}

fn is_known_as(expr: Expr, value: Value) -> Bool {
  expr.form is :literal(found) and found == value and not expr.was_later
}

pub fn simplified(expr: Expr, scope: Scope, signatures: [Signature]) -> Simplified {
  decreases (meaning.size(expr), 1)
  claim result.is_right(expr, scope, signatures)

  match expr.form {
    :literal(_) | :variable(_) => Simplified { code: expr, sort: scope.of(expr), after: scope }
    :bind(_, _, _) => simplified_let(expr, scope, signatures)
    :branch(_, _, _) => simplified_branch(expr, scope, signatures)
    :unary(_, _) => simplified_unary(expr, scope, signatures)
    :binary(_, _, _) => simplified_binary(expr, scope, signatures)
    :call(_, _) => simplified_call(expr, scope, signatures)
  }
}

fn simplified_let(expr: Expr, scope: Scope, signatures: [Signature]) -> Simplified {
  decreases (meaning.size(expr), 0)
  claim result.is_right(expr, scope, signatures)

  :bind(binder, value, body) = expr.form else panic("this is a `let`")
  bound = simplified(value.value, scope, signatures)
  rest = simplified(body.value, bound.after.and_slot(bound.sort), signatures)
  held = let_value_without_check(bound.code, rest.code, scope)
  code = if held.form is :variable(earlier) and earlier < scope.size() and not value.is_atom() {
    tidy.renamed(rest.code, scope.size(), earlier)
  } else {
    syntax.bind(expr.span, binder, held, rest.code)
  }

  Simplified { code, sort: rest.sort, after: rest.after.without_last() }
}

fn simplified_branch(expr: Expr, scope: Scope, signatures: [Signature]) -> Simplified {
  decreases (meaning.size(expr), 0)
  claim result.is_right(expr, scope, signatures)

  :branch(condition, yes, no) = expr.form else panic("this is an `if`")
  decided = simplified(condition.value, scope, signatures)
  after = decided.after.accepting(decided.code, :truth)
  if_true = simplified(yes.value, after.given(decided.code, true), signatures)
  if_false = simplified(no.value, after.given(decided.code, false), signatures)
  code = branch(expr.span, decided, if_true.code, if_false.code)
  Simplified { code, sort: if_true.sort.joined(if_false.sort), after }
}

fn simplified_unary(expr: Expr, scope: Scope, signatures: [Signature]) -> Simplified {
  decreases (meaning.size(expr), 0)
  claim result.is_right(expr, scope, signatures)

  :unary(operator, operand) = expr.form else panic("this has one operand")
  inner = simplified(operand.value, scope, signatures)
  kind = sorts.needed_by(operator)
  code = syntax.unary(expr.span, operator, without_check(inner.code, kind))
  Simplified {
    code,
    sort: sorts.of_unary(operator),
    after: inner.after.accepting(inner.code, kind),
  }
}

fn simplified_binary(expr: Expr, scope: Scope, signatures: [Signature]) -> Simplified {
  decreases (meaning.size(expr), 0)
  claim result.is_right(expr, scope, signatures)

  :binary(operator, left, right) = expr.form else panic("this has two operands")
  first = simplified(left.value, scope, signatures)
  second = simplified(right.value, first.after, signatures)
  code = binary(expr.span, operator, first, second, scope)
  after = second.after.after_binary(operator, first.code, second.code)
  Simplified { code, sort: sorts.of_binary(operator), after }
}

fn simplified_call(expr: Expr, scope: Scope, signatures: [Signature]) -> Simplified {
  decreases (meaning.size(expr), 0)
  claim result.is_right(expr, scope, signatures)

  :call(function, arguments) = expr.form else panic("this is a call")
  var passed = List<Expr>(), after = copy scope
  for argument in arguments.value {
    one = simplified(argument, after, signatures)
    passed.push(one.code)
    after = one.after
  }

  sort = sorts.of_call(signatures[function], passed.size)
  whole = Simplified { code: syntax.call(expr.span, function, passed), sort, after }
  proof a_call_is_right(expr, whole, scope, signatures)
  whole
}

// The value of a `let`, without the checks that its body begins by making again.
fn let_value_without_check(value: Expr, body: Expr, scope: Scope) -> Expr {
  claim every setting: Setting {
    if scope.holds(setting.slots) { setting.of_let(result, body) == setting.of_let(value, body) }
  }

  inner = scope.and_slot(:anything)
  without_repeated_check(without_check(value, first_check(body, scope.size(), inner)), body, inner)
}

fn branch(span: Span, condition: Simplified, yes: Expr, no: Expr) -> Expr {
  claim every setting: Setting {
    if condition.sort.allows(setting.of(condition.code)) {
      setting.of(result) == setting.of(syntax.branch(span, condition.code, yes, no))
    }
  }

  whole = syntax.branch(span, condition.code, yes, no)
  if condition.sort.is_sure_to_be(:truth) and identity_in(whole) is some(identity) {
    return identity.operand
  }

  syntax.branch(span, without_check(condition.code, :truth), yes, no)
}

// An operator checks its operands once it has both, and the left one first.
fn binary(span: Span, operator: Binary, left: Simplified, right: Simplified, scope: Scope) -> Expr {
  claim every setting: Setting {
    if scope.holds(setting.slots) and are_sorted(setting, left, right) {
      setting.of(result) == setting.of(syntax.binary(span, operator, left.code, right.code))
    }
  }

  var first = copy left.code, second = copy right.code
  if sorts.needs_numbers(operator) {
    is_left_sure = left.sort.is_sure_to_be(:number)
    if is_left_sure
        and right.sort.is_sure_to_be(:number)
        and identity_in(syntax.binary(span, operator, first, second)) is some(identity) {
      return identity.operand
    }

    if is_left_sure
        and tidy.is_atom_before(first, scope.size())
        and after_work(operator, first, second) is some(moved) {
      return moved
    }

    bare = without_check(second, :number)
    if is_left_sure or (first.form is :variable(slot) and is_variable(bare, slot)) { second = bare }
    if tidy.is_atom_before(second, scope.size()) { first = without_check(first, :number) }
  }

  syntax.binary(span, operator, without_repeated_check(first, second, scope), second)
}

// The code for a place where its value is checked for that kind before anything else can fail.
fn without_check(expr: Expr, kind: Kind?) -> Expr {
  claim are_alike_if_checked(expr, result, kind)

  if kind is none { return expr }
  if identity_in(expr) is some(identity) and kind == identity.kind { return identity.operand }
  match expr.form {
    :bind(binder, value, body) =>
      syntax.bind(expr.span, binder, value.value, without_check(body.value, kind))
    :branch(condition, yes, no) => {
      if_true = without_check(yes.value, kind)
      syntax.branch(expr.span, condition.value, if_true, without_check(no.value, kind))
    }
    else => expr
  }
}

// Just the variable, if `expr` only checks one that `next` begins by checking too.
fn without_repeated_check(expr: Expr, next: Expr, scope: Scope) -> Expr {
  claim is_bare_before(expr, result, next, scope)

  if identity_in(expr) is some(identity)
      and identity.operand.form is :variable(slot)
      and first_check(next, slot, scope) == identity.kind {
    return identity.operand
  }

  expr
}

// The kind that the variable is checked for, if that's the first thing that can fail.
fn first_check(expr: Expr, slot: Size, scope: Scope) -> Kind? {
  claim if result is some(kind) { checks_first(expr, slot, kind, scope) }

  slots = scope.size()
  match expr.form {
    :literal(_) | :variable(_) => none
    :bind(_, value, _) => first_check(value.value, slot, scope)
    :branch(condition, _, _) if is_variable(condition.value, slot) => :truth
    :branch(condition, _, _) => first_check(condition.value, slot, scope)
    :unary(operator, operand) if is_variable(operand.value, slot) => sorts.needed_by(operator)
    :unary(_, operand) => first_check(operand.value, slot, scope)
    :binary(operator, left, right) => {
      if not tidy.is_atom_before(left.value, slots) { return first_check(left.value, slot, scope) }
      if not tidy.is_atom_before(right.value, slots) {
        return first_check(right.value, slot, scope)
      }

      is_first = is_variable(left.value, slot)
        or (is_variable(right.value, slot) and scope.of(left.value).is_sure_to_be(:number))
      if is_first and sorts.needs_numbers(operator) { :number } else { none }
    }
    :call(_, arguments) => {
      at = try arguments.value.find_where(argument => not tidy.is_atom_before(argument, slots))
      kind = try first_check(arguments.value[at], slot, scope)
      proof an_argument_checks_first(expr, at, slot, kind, scope)
      kind
    }
  }
}

fn is_variable(expr: Expr, slot: Size) -> Bool { expr.form is :variable(used) and used == slot }
