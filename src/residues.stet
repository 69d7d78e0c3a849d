// What's left of an expression once it's reduced: its value, as far as that's known, and the work
// that has to be done before it.
part proofs/residues

import ./lexer { Span, nowhere }
import ./meaning
import ./notes { Cause, Route }
import ./operators { Answer }
import ./syntax { Binder, Expr }
import ./tidy { Setting }
import ./values { Value }

// The reducer holds several of these at each level of its recursion, so they're kept small.
pub type Residue = known(Value) | partial(Frozen<Cell>) | delayed(Frozen<Expr>, Reason)

pub data Reason { route: Route, cause: Frozen<Cause> }

// A partly known list. Its items are atoms, so it takes no work until it's needed whole. Then
// `code` is written at each place that needs it, and `building` later has those places share one
// list.
pub type Cell { pub readonly code: Expr, pub readonly head: Residue, pub readonly tail: Residue }
  claim @code.form is :binary(:prepend, head, tail)
    and head.value == code_of(@head)
    and tail.value == code_of(@tail)

// Marks the code of a partly known list. Code with the same number stands for the very same list.
pub data Label { source: Source, cause: Frozen<Cause>, measures: Measures }

// The `::` that made a list, and the name for a `let` that holds it.
pub data Source { number: Size, name: Text, span: Span, context: Size? }

// The first two are counted as they are for a value.
pub data Measures { weight: Int, nesting: Int, unknown_items: Int }

// A `let` of the reduced code. It stays even if nothing uses it, since its value may fail or never
// end. `owner` is the reducer's depth at the expression that it was made for.
pub data Let { binder: Frozen<Binder>, value: Expr, owner: Size, cause: Frozen<Cause> }

// The residue may use the variables of the `let`s. They're kept apart from it for as long as it's
// known, so that it can still be computed with.
pub data Outcome { lets: List<Let> = [], residue: Residue }

pub fn delayed(take code: Expr, route: Route, take cause: Frozen<Cause>) -> Residue {
  :delayed(Frozen.of(code), Reason { route, cause })
}

pub fn in_slot(slot: Size, cause: Frozen<Cause>) -> Residue {
  delayed(syntax.variable(nowhere, slot), :variable, cause)
}

pub fn Residue.code(self) -> Expr {
  claim result == code_of(self)

  match self {
    :known(value) => syntax.literal(nowhere, value)
    :partial(cell) => cell.code
    :delayed(code, _) => code.value
  }
}

// Why it isn't wholly known. For a list, that's the reason of its first unknown item.
pub fn Residue.cause(self) -> Frozen<Cause>? {
  match self {
    :known(_) => none
    :partial(cell) => cell.label().cause
    :delayed(_, reason) => reason.cause
  }
}

pub fn Residue.is_list(self) -> Bool { self is :partial(_) | :known(:empty | :pair(_)) }

// Its head and its tail, if it's known to have them.
pub fn Residue.halves(self) -> (Residue, Residue)? {
  claim if result is some((head, tail)) { are_halves(code_of(head), code_of(tail), code_of(self)) }
  claim if result is some((head, tail)) {
    max(meaning.size(code_of(head)), meaning.size(code_of(tail)))
      <= meaning.size(code_of(self)) - if self is :partial(_) { 1 } else { 0 }
  }

  claim (result is none) == (self is not (:partial(_) | :known(:pair(_))))

  match self {
    :known(:pair(pair)) => (:known(pair.head), :known(pair.tail))
    :partial(cell) => (cell.head, cell.tail)
    :known(_) | :delayed(_, _) => none
  }
}

pub fn Residue.measures(self) -> Measures {
  match self {
    :known(value) => Measures { weight: value.weight(), nesting: value.nesting(), unknown_items: 0 }
    :partial(cell) => cell.label().measures
    :delayed(_, _) => Measures { weight: 0, nesting: 0, unknown_items: 1 }
  }
}

pub fn Cell.label(self) -> read Label {
  if @code.label is some(label) { label.value } else { panic("a cell's code has a label") }
}

// Puts an atom before a list, where at least one of them isn't wholly known.
pub fn partial(span: Span, take source: Source, head: Residue, tail: Residue) -> Residue {
  claim result is :partial(cell) and cell.head == head and cell.tail == tail

  (first, rest) = (head.measures(), tail.measures())
  measures = Measures {
    weight: 1 + first.weight + rest.weight,
    nesting: max(1 + first.nesting, rest.nesting),
    unknown_items: first.unknown_items + rest.unknown_items,
  }

  cause = head.cause() else tail.cause() else panic("a known list is a value")
  code = Expr {
    ..syntax.binary(span, :prepend, head.code(), tail.code()),
    label: Frozen.of(Label { source, cause, measures }),
  }

  :partial(Frozen.of(Cell { code, head, tail }))
}

// Whether this is the code of an atom, which is sure to have a value among so many variables.
pub fn is_inert(expr: Expr, slots: Size) -> Bool {
  claim if result { has_value(expr, slots) }

  match expr.form {
    :literal(_) => true
    :variable(slot) => slot < slots
    :binary(:prepend, head, tail) => tail.form is :binary(:prepend, _, _)
        | :literal(:empty | :pair(_))
      and is_inert(head.value, slots)
      and is_inert(tail.value, slots)
    else => false
  }
}

// The others are atoms, which may be copied or dropped.
pub fn Residue.takes_work(self) -> Bool {
  claim result == not is_atom(self)

  self is :delayed(code, _) and not code.value.is_atom()
}

// The same residue, as the residue of an expression around this one.
pub inline fn Residue.by(self, route: Route) -> Residue {
  claim code_of(result) == code_of(self) and is_atom(result) == is_atom(self)

  match self {
    :known(value) => :known(value)
    :partial(cell) => :partial(cell)
    :delayed(code, reason) => :delayed(code, Reason { ..reason, route })
  }
}

pub fn Outcome.by(take self, route: Route) -> Outcome {
  claim result.is_like(self)

  var outcome = self
  if edit outcome.residue is :delayed(_, reason) { reason.route = route }
  outcome
}

pub fn Outcome.because(take self, route: Route, cause: Frozen<Cause>) -> Outcome {
  claim result.is_like(self)

  var outcome = self
  if edit outcome.residue is :delayed(_, reason) { reason = Reason { route, cause } }
  outcome
}

// Gives up what's known of a list, or of a result with `let`s, because of a limit.
pub fn Outcome.hidden(take self, take limit: Cause) -> Residue {
  claim Outcome { residue: result }.is_like(self)

  cause = Frozen.of(limit)
  if @residue is :partial(_) {
    return delayed(syntax.unary(nowhere, :later, @code()), :itself, cause)
  }

  if @lets.is_empty() { take @residue } else { delayed(@code(), :itself, cause) }
}

pub fn Outcome.code(self) -> Expr {
  claim every setting: Setting { setting.of(result) == @answer(setting) }
  claim @lets.is_empty() or result.form is :bind(_, _, _)

  wrapped(@lets, @residue.code())
}

fn wrapped(lets: [Let], body: Expr) -> Expr {
  claim every setting: Setting { setting.of(result) == answer_after(setting, lets, body) }
  claim lets.is_empty() or result.form is :bind(_, _, _)

  var code = copy body
  for at, one in reverse lets {
    invariant every setting: Setting {
      answer_after(setting, lets[..at], code) == answer_after(setting, lets, body)
    }

    code = syntax.bind(nowhere, one.binder, one.value, code)
  }

  code
}

// Puts some `let`s before this outcome.
pub fn Outcome.after(take self, take lets: List<Let>) -> Outcome {
  claim result.follows(lets, self)

  if lets.is_empty() { self } else { @joined_to(lets) }
}

fn Outcome.joined_to(take self, take lets: List<Let>) -> Outcome {
  proved require not lets.is_empty()
  claim result.follows(lets, self)

  spec rest = self
  spec before = lets
  var all = lets
  all.append(take @lets)
  joined = Outcome { lets: all, residue: take @residue }
  proof joining_follows(before, rest, joined)
  if joined.residue is :delayed(_, reason) {
    return Outcome { residue: delayed(joined.code(), reason.route, reason.cause) }
  }

  joined
}

// Makes the residue an atom, by giving it a `let` if it takes work. `slots` is the number of
// variables in scope.
pub fn Outcome.named(take self, name: Str, owner: Size, slots: Size) -> Outcome {
  claim is_atom(result.residue) and result.is_like_among(self, slots)

  if not @residue.takes_work() { return self }
  :delayed(value, reason) = take @residue else panic("only a delayed residue takes work")
  var lets = take @lets
  residue = in_slot(slots + lets.size, reason.cause)
  lets.push(Let { binder: syntax.named(name), value: value.value, owner, cause: reason.cause })
  Outcome { lets, residue }
}

pub fn Outcome.with_last_let_needless(take self) -> Outcome {
  claim result.is_like(self) and result.lets.size == @lets.size and result.residue == @residue

  var outcome = self
  edit last = outcome.lets[outcome.lets.size - 1]
  last.binder = Frozen.of(Binder { ..last.binder.value, is_needless: true })
  outcome
}
