// Finds the variables whose values are sure to be needed whole, and are never taken apart. A list
// that's bound to one is just built where it's written, with its items' work in place.
import ./lexer { Span }
import ./operations
import ./syntax { Expr, Parameter, Program }

// `like_result` is needed whole if the result of its call or `let` is. Where there are several
// uses, the last of these applies.
pub type Need = unused | whole | like_result | parts

pub type Needs { parameters: List<List<Need>>, lets: Map<Span, Need> = Map() }

pub fn Needs.of_parameter(self, parameter: Parameter) -> Need {
  @parameters[parameter.function][parameter.position]
}

pub fn Needs.of_let(self, span: Span) -> Need { @lets[span] }

// Each round can only find more. Going both ways in turn suits callees above or below their
// callers.
pub fn of(program: Program) -> Needs {
  count = program.functions.size
  var needs = Needs {
    parameters: program.functions.map(function => function.parameters.map(_ => Need.parts)),
  }

  for round in 0..=count {
    before = copy needs.parameters
    for at in 0..count {
      needs.update(program, if round % 2 == 0 { count - 1 - at } else { at })
    }

    if needs.parameters == before { break }
  }

  needs
}

// A function with a test may be left for run time, and then its copy wants to know the parts.
fn Needs.update(edit self, program: Program, function: Size) {
  body = program.functions[function].body
  var scope = program.functions[function].parameters.map(_ => Need.unused)
  @add_uses(body, :like_result, 0, edit scope)
  if not has_test(body) { @parameters[function] = scope.map(need => settled(need)) }
}

fn has_test(expr: Expr) -> Bool {
  expr.form is :branch(_, _, _) or expr.children().any(child => has_test(child))
}

// A list that isn't used shouldn't be built.
fn settled(need: Need) -> Need {
  if need is :unused { :parts } else { need }
}

// The first `outer` variables were bound outside a branch that this is in, and that may not be
// taken.
fn Needs.add_uses(edit self, expr: Expr, need: Need, outer: Size, edit scope: List<Need>) {
  match expr.form {
    :literal(_) => {}
    :variable(slot) => {
      here: Need = if slot < outer { :parts } else { need }
      if Int(here) > Int(scope[slot]) { scope[slot] = here }
    }
    :bind(_, value, body) => {
      scope.push(:unused)
      @add_uses(body.value, need, outer, edit scope)
      bound = settled(scope.pop() else panic("it was just pushed"))
      @lets[expr.span] = bound
      @add_uses(value.value, bound, outer, edit scope)
    }
    :branch(condition, yes, no) => {
      @add_uses(condition.value, :whole, outer, edit scope)
      @add_uses(yes.value, need, scope.size, edit scope)
      @add_uses(no.value, need, scope.size, edit scope)
    }
    :unary(operator, operand) => {
      inner: Need = if operations.takes_apart(operator) { :parts } else { :whole }
      @add_uses(operand.value, inner, outer, edit scope)
    }
    :binary(operator, left, right) => {
      inner: Need = match operator {
        :prepend => need
        :equal | :unequal => :parts
        else => :whole
      }

      @add_uses(left.value, inner, outer, edit scope)
      @add_uses(right.value, inner, outer, edit scope)
    }
    :call(function, arguments) => for position, argument in arguments.value {
      passed = @parameters[function][position]
      @add_uses(argument, if passed is :like_result { need } else { passed }, outer, edit scope)
    }
  }
}
