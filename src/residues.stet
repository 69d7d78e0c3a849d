// What's left of an expression once it's reduced: its value, as far as that's known, and the work
// that has to be done before it.
part proofs/residues

import ./lexer { Span, nowhere }
import ./meaning
import ./notes { Cause, Delay, Route }
import ./operators { Answer }
import ./syntax { Expr }
import ./tidy { Setting }
import ./values { Value }

pub type Residue = known(Value) | delayed(Expr, Delay)

// A `let` of the reduced code. It stays even if nothing uses it, since its value may fail or never
// end. `owner` is the expression of the source that it was made for.
pub data Let { name: Text, value: Expr, owner: Span, cause: Cause }

// The residue may use the variables of the `let`s. They're kept apart from it for as long as it's
// known, so that it can still be computed with.
pub data Outcome { lets: List<Let> = [], residue: Residue }

pub fn delayed(take code: Expr, route: Route, take cause: Cause) -> Residue {
  :delayed(code, Delay { route, cause })
}

pub fn in_slot(slot: Size, cause: Cause) -> Residue {
  delayed(syntax.variable(nowhere, slot), :variable, cause)
}

pub fn Residue.code(self) -> Expr {
  match self {
    :known(value) => syntax.literal(nowhere, value)
    :delayed(code, _) => code
  }
}

// The others are atoms, which may be copied or dropped.
pub fn Residue.takes_work(self) -> Bool { self is :delayed(code, _) and not code.is_atom() }

// The same outcome, as the outcome of an expression around this one.
pub fn Outcome.by(take self, route: Route) -> Outcome {
  var outcome = self
  if edit outcome.residue is :delayed(_, delay) { delay.route = route }
  outcome
}

pub fn Outcome.because(take self, route: Route, cause: Cause) -> Outcome {
  var outcome = self
  if edit outcome.residue is :delayed(_, delay) { delay = Delay { route, cause } }
  outcome
}

// One residue for the whole outcome, which has to wait if there are any `let`s.
pub fn Outcome.in_place(take self) -> Residue {
  first = @lets.first() else return take @residue
  delayed(@code(), :bound_value, first.cause)
}

pub fn Outcome.code(self) -> Expr { wrapped(@lets, @residue.code()) }

fn wrapped(lets: [Let], take body: Expr) -> Expr {
  var code = body
  for one in reverse lets { code = syntax.bind(nowhere, one.name, one.value, code) }
  code
}

// Puts some `let`s before this outcome.
pub fn Outcome.after(take self, take lets: List<Let>) -> Outcome {
  if lets.is_empty() { return self }
  var all = lets
  all.append(take @lets)
  match take @residue {
    :delayed(code, delay) => Outcome { residue: :delayed(wrapped(all, code), delay) }
    residue => Outcome { lets: all, residue }
  }
}

// Makes the residue an atom, by giving it a `let` if it takes work. `slots` is the number of
// variables in scope.
pub fn Outcome.named(take self, name: Str, owner: Span, slots: Size) -> Outcome {
  if not @residue.takes_work() { return self }
  :delayed(value, delay) = take @residue else panic("only a delayed residue takes work")
  var lets = take @lets
  residue = in_slot(slots + lets.size, delay.cause)
  lets.push(Let { name, value, owner, cause: delay.cause })
  Outcome { lets, residue }
}
