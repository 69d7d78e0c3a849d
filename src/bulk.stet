// Measures the reducer's code, for the limits. A partly known list counts as a constant does.
import ./syntax { Expr, Parameter }
import ./tidy

pub fn nests_within(expr: Expr, levels: Size) -> Bool {
  levels > 0 and parts(expr).all(part => nests_within(part, levels - 1))
}

// Counts the expressions, and the items of each constant wherever it will be used. A copy has its
// known arguments built in, for the parameters that are `steady`.
pub fn weight(expr: Expr, steady: Set<Parameter>) -> i128 {
  if expr.form is :literal(value) { return 1 + value.weight() }
  if expr.label is some(label) { return 1 + label.measures.weight }
  var total: i128 = 1
  for position, part in parts(expr) {
    is_built_in = part.form is :literal(_)
      and expr.form is :call(function, _)
      and steady.has(Parameter { function, position })
    if not is_built_in { total += weight(part, steady) }
  }

  total
}

fn parts(expr: Expr) -> List<Expr> {
  if expr.label is not none { return [] }
  if expr.form is :bind(name, item, list) and name == tidy.needless_let {
    return [item.value, list.value.children()[1]]
  }

  expr.children()
}
