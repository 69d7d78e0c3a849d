// Works out what the notes are to say of an expression, from what the reducer made of it.
import ./notes { Context, Delay, Knowledge, Notes, Route }
import ./residues { Outcome, Residue }
import ./syntax { Expr }

// Where the reducer came to an expression.
pub data Site {
  context: Size,
  depth: Size,  // The `let`s that were made for this very expression have it as their `owner`.
  is_needed_whole: Bool,
}

pub fn context_of(function: Size, atoms: [Residue]) -> Context {
  Context { function, known: atoms.map(atom => knowledge_of(atom)) }
}

table knowledge_of(atom: Residue) -> Knowledge {
  :known(_)      => :whole
  :partial(_)    => :part
  :delayed(_, _) => :nothing
}

pub fn note(edit notes: Notes, expr: Expr, outcome: Outcome, site: Site) {
  is_new_list = expr.form is :binary(_, _, _) and outcome.residue is :partial(_)
  has_parts_left = is_new_list or not outcome.lets.is_empty()
  notes.mark(site.context, expr.span, delay_of(expr, outcome, site), has_parts_left)
}

// A `let` or a call that leaves a `let` of its own has to wait for that, even if its result
// doesn't. A partly known list only has to wait where it's needed whole.
fn delay_of(expr: Expr, outcome: Outcome, site: Site) -> Delay? {
  if outcome.residue is :delayed(_, reason) {
    return Delay { route: reason.route, cause: reason.cause.value }
  }

  if expr.form is :call(_, _) | :bind(_, _, _)
      and outcome.lets.last_where(one => one.owner == site.depth) is some(own) {
    route: Route = if expr.form is :call(_, _) { :argument } else { :bound_value }
    return Delay { route, cause: own.cause.value }
  }

  if not site.is_needed_whole { return none }
  cause = (try outcome.residue.cause()).value
  match expr.form {
    :variable(_) => Delay { route: :variable, cause }
    :bind(_, _, _) => Delay { route: :body, cause }
    :branch(_, _, _) => Delay { route: :branch_taken, cause }
    :call(_, _) => Delay { route: :unfolded, cause }
    :literal(_) | :unary(_, _) | :binary(_, _, _) => none
  }
}
