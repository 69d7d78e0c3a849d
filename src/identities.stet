// Leaves out the operations that only hand back their operand, such as `e + 0`. Each of them also
// fails if its operand has the wrong type, so it only goes where that can't make a difference.
import ./lexer { nowhere }
import ./operators { Binary, Kind }
import ./sorts { Scope, Sort }
import ./syntax { Expr, Function, Program, max_nesting }
import ./tidy
import ./values { Value }

// An operation that gives the value of `operand`, once it has checked that for its kind.
data Identity { operand: Expr, kind: Kind }

// Some code without the operations that could go, and what it gives.
data Lean { code: Expr, sort: Sort }

// The program has been tidied, and is tidied again where anything may have gone.
pub fn left_out(program: Program) -> Program {
  Program {
    functions: program.functions.map(function => Function {
      ..function,
      body: lean_body(function.body, function.parameters.size),
    }),
  }
}

fn lean_body(body: Expr, parameters: Size) -> Expr {
  if not has_identity(body) { return body }
  code = lean(body, Scope.new(parameters)).code
  tidied = tidy.tidied(code, parameters)
  if tidied.nests_within(max_nesting) { tidied } else { code }
}

fn has_identity(expr: Expr) -> Bool {
  identity_in(expr) is not none or expr.children().any(child => has_identity(child))
}

fn identity_in(expr: Expr) -> Identity? {
  match expr.form {
    :binary(operator, left, right) => {
      unit = try unit_of(operator)
      if is_known_as(right.value, unit) { return Identity { operand: left.value, kind: :number } }
      if operator is not (:add | :multiply) or not is_known_as(left.value, unit) { return none }
      Identity { operand: right.value, kind: :number }
    }
    // `e and true` and `e or false` are both read as this.
    :branch(condition, yes, no)
      if is_known_as(yes.value, :truth(true)) and is_known_as(no.value, :truth(false)) => Identity {
        operand: condition.value,
        kind: :truth,
      }
    else => none
  }
}

// The right operand that changes nothing.
fn unit_of(operator: Binary) -> Value? {
  match operator {
    :add | :subtract => :number(0)
    :multiply | :divide => :number(1)
    else => none
  }
}

// A constant only has a span if it was under a `later`.
fn is_known_as(expr: Expr, value: Value) -> Bool {
  expr.form is :literal(found) and found == value and expr.span == nowhere
}

fn lean(expr: Expr, scope: Scope) -> Lean {
  match expr.form {
    :literal(value) => Lean { code: expr, sort: sorts.of(value) }
    :variable(slot) => Lean { code: expr, sort: scope.of(slot) }
    :bind(name, value, body) => {
      bound = lean(value.value, scope)
      rest = lean(body.value, scope.and_slot(bound.sort))
      code = if bound.code.form is :variable(earlier) and not value.value.is_atom() {
        tidy.renamed(rest.code, scope.size(), earlier)
      } else {
        syntax.bind(expr.span, name, bound.code, rest.code)
      }

      Lean { code, sort: rest.sort }
    }
    :branch(condition, yes, no) => {
      decided = lean(condition.value, scope)
      if_true = lean(yes.value, scope)
      if_false = lean(no.value, scope)
      code = syntax.branch(expr.span, decided.code, if_true.code, if_false.code)
      sort = if_true.sort.joined(if_false.sort)
      if decided.sort.is_sure_to_be(:truth) and identity_in(code) is some(identity) {
        return Lean { code: identity.operand, sort }
      }

      Lean { code, sort }
    }
    :unary(operator, operand) => {
      code = syntax.unary(expr.span, operator, lean(operand.value, scope).code)
      Lean { code, sort: sorts.of_unary(operator) }
    }
    :binary(operator, left, right) => {
      first = lean(left.value, scope)
      second = lean(right.value, scope)
      code = syntax.binary(expr.span, operator, first.code, second.code)
      sort = sorts.of_binary(operator)
      are_numbers = first.sort.is_sure_to_be(:number) and second.sort.is_sure_to_be(:number)
      if are_numbers and identity_in(code) is some(identity) {
        return Lean { code: identity.operand, sort }
      }

      Lean { code, sort }
    }
    :call(function, arguments) => {
      passed = arguments.value.map(argument => lean(argument, scope).code)
      Lean { code: syntax.call(expr.span, function, passed), sort: :anything }
    }
  }
}
