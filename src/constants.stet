// Finds the large constants that a program would write more than once, so that they can be named.
import ./syntax { Expr, Function, Program }
import ./values { Value }

// Only a list or a text can be longer than this.
const max_unnamed_bytes = 60

// Makes each whole constant one literal, as the parser will. `later(1) :: [2]` leaves two literals,
// but they're printed as `[1, 2]`, and naming just one would add the steps of a `::`.
pub fn made_whole(program: Program) -> Program {
  Program {
    functions: program.functions.map(function => Function {
      ..function,
      body: joined(function.body),
    }),
  }
}

fn joined(expr: Expr) -> Expr {
  match expr.form {
    :literal(_) | :variable(_) => expr
    :bind(binder, value, body) =>
      syntax.bind(expr.span, binder, joined(value.value), joined(body.value))
    :branch(condition, yes, no) =>
      syntax.branch(expr.span, joined(condition.value), joined(yes.value), joined(no.value))
    :unary(operator, operand) => syntax.unary(expr.span, operator, joined(operand.value))
    :binary(:prepend, item, rest) =>
      syntax.prepend(expr.span, joined(item.value), joined(rest.value))
    :binary(operator, left, right) =>
      syntax.binary(expr.span, operator, joined(left.value), joined(right.value))
    :call(function, arguments) =>
      syntax.call(expr.span, function, arguments.value.map(argument => joined(argument)))
  }
}

data Usage { value: Value, places: Int = 0 }

// The large literals that are at two or more places, in the order of their first uses.
pub fn repeated(program: Program) -> List<Value> {
  var by_source = Map<Text, Usage>()
  for function in program.functions { count_places(function.body, edit by_source) }
  by_source.values().filter(usage => usage.places > 1).map(usage => usage.value)
}

fn count_places(expr: Expr, edit by_source: Map<Text, Usage>) {
  if expr.form is :literal(value) {
    source = value.source()
    if source.size > max_unnamed_bytes {
      by_source.get_or_insert(source, Usage { value }).places += 1
    }
  }

  for child in expr.children() { count_places(child, edit by_source) }
}
