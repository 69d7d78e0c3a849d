// Does an operation now if what's known of its operands settles it, and otherwise makes its code.
import ./lexer { Span }
import ./notes { Delay }
import ./operators { Binary, Fault, Unary }
import ./residues { Outcome, Residue }
import ./syntax
import ./values { Value }

// A few calls can build a list that's too large to print, so past these it's built at run time.
const max_built_weight = 100_000
const max_built_nesting = 1_000

pub fn unary(span: Span, operator: Unary, operand: Residue) -> Outcome {
  delay = match operand {
    :delayed(_, delay) => Delay { route: :operand, cause: delay.cause }
    :known(_) if operator is :later => Delay { route: :itself, cause: :later(span) }
    :known(value) => match operator.apply(value) {
      :value(answer) => return Outcome { residue: :known(answer) }
      :fault(fault) => failure(span, fault)
    }
  }

  Outcome { residue: :delayed(syntax.unary(span, operator, operand.code()), delay) }
}

pub fn binary(span: Span, operator: Binary, left: Residue, take right: Outcome) -> Outcome {
  delay = match (left, right.residue) {
    (:delayed(_, delay), _) | (_, :delayed(_, delay)) => Delay {
      route: :operand,
      cause: delay.cause,
    }
    (:known(first), :known(second)) => match operator.apply(first, second) {
      :value(built) if is_too_large(built) => Delay { route: :itself, cause: :too_large }
      :value(value) => return Outcome { lets: take right.lets, residue: :known(value) }
      :fault(fault) => failure(span, fault)
    }
  }

  Outcome { residue: :delayed(syntax.binary(span, operator, left.code(), right.code()), delay) }
}

fn is_too_large(value: Value) -> Bool {
  value.weight() > max_built_weight or value.nesting() > max_built_nesting
}

// An operation that fails is kept, so that it fails at run time, and only if it's reached.
fn failure(span: Span, fault: Fault) -> Delay {
  Delay { route: :itself, cause: :failure(span, fault.message()) }
}
