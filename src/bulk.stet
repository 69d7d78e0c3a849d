// Measures the reducer's code, for the limits. They apply to its outline, in which a partly known
// list has no parts, as a constant has none, and a needless `let` is already back in its `::`.
import ./meaning
import ./policy { Policy }
import ./syntax { Expr, Parameter }

// `Expr.nests_within` counts every level, and so may find more.
pub fn outline_nests_within(expr: Expr, levels: Size) -> Bool {
  levels > 0 and outline_parts(expr).all(part => outline_nests_within(part, levels - 1))
}

// Counts the expressions, and the items of each constant wherever it will be used. What a copy has
// built in doesn't count.
pub fn weight(expr: Expr, policy: Policy) -> i128 {
  decreases meaning.size(expr)

  if expr.form is :literal(value) { return 1 + value.weight() }
  if expr.label is some(label) { return 1 + label.measures.weight }
  var total: i128 = 1
  for position, part in outline_parts(expr) {
    if expr.form is :call(function, _)
        and policy.builds_in(Parameter { function, position }, part) {
      total += part.label?.measures.unknown_items else 0
    } else {
      total += weight(part, policy)
    }
  }

  total
}

fn outline_parts(expr: Expr) -> List<Expr> {
  claim every part in result { meaning.size(part) < meaning.size(expr) }

  if expr.label is not none { return [] }
  if expr.form is :bind(binder, item, list)
      and binder.is_needless
      and list.form is :binary(_, _, rest) {
    return [item.value, rest.value]
  }

  expr.children()
}
