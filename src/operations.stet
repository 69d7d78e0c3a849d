// Does an operation now if what's known of its operands settles it, and otherwise makes its code.
part proofs/operations

import ./lexer { Span }
import ./meaning
import ./notes { Cause }
import ./operators { Answer, Binary, Fault, Unary }
import ./residues { Cell, Outcome, Reason, Residue, Source, code_of, is_atom, value_of }
import ./syntax
import ./tidy { Setting }
import ./values

// A few calls can build a list that's too large to print, so past these it's built at run time.
pub const max_built_weight = 100_000
pub const max_built_nesting = 1_000

pub fn unary(span: Span, operator: Unary, operand: Residue) -> Outcome {
  claim is_unary(result, operator, operand) by { taking_apart(result, operator, operand) }

  reason = match operand {
    :delayed(_, reason) => Reason { route: :operand, cause: reason.cause }
    :partial(cell) => {
      if taken_apart(operator, cell.value) is some(residue) {
        return Outcome { residue: residue.by(:variable) }
      }

      Reason { route: :operand, cause: cell.label().cause }
    }
    :known(_) if operator is :later => begins(:later(span))
    :known(value) => match operator.apply(value) {
      :value(answer) => return Outcome { residue: :known(answer) }
      :fault(fault) => failure(span, fault)
    }
  }

  Outcome { residue: :delayed(Frozen.of(syntax.unary(span, operator, operand.code())), reason) }
}

// The others need a list whole.
pub fn takes_apart(operator: Unary) -> Bool {
  operator is not (:negate | :invert | :raise | :later)
}

fn taken_apart(operator: Unary, cell: Cell) -> Residue? {
  match operator {
    :head => cell.head
    :tail => cell.tail
    :is_list => :known(:truth(true))
    :is_empty | :is_number | :is_text => :known(:truth(false))
    :negate | :invert | :raise | :later => none
  }
}

// A `::` only makes a partly known list if there's a `source` for it.
pub fn binary(
  span: Span,
  operator: Binary,
  left: Residue,
  take right: Outcome,
  take source: Source?,
) -> Outcome {
  claim is_binary(result, operator, left, right)

  residue = settled(span, operator, left, right.residue, source) catch reason {
    code = syntax.binary(span, operator, left.code(), right.code())
    return Outcome { residue: :delayed(Frozen.of(code), reason) }
  }

  spec before = right
  outcome = Outcome { lets: take right.lets, residue }
  proof settling(outcome, operator, left, before)
  outcome
}

// Fails with the reason if the operation has to wait.
fn settled(
  span: Span,
  operator: Binary,
  left: Residue,
  right: Residue,
  take source: Source?,
) -> Residue {
  claim if succeeds { settles(result, operator, left, right) }

  if left is :known(first) and right is :known(second) {
    return match operator.apply(first, second) {
      :value(value) => within_limits(:known(value))
      :fault(fault) => fail failure(span, fault)
    }
  }

  if operator is :prepend
      and take source is some(origin)
      and right.is_list()
      and not left.takes_work() {
    return within_limits(residues.partial(span, origin, left, right))
  }

  if operator is :equal | :unequal and differ(left, right) {
    return :known(:truth(operator is :unequal))
  }

  cause = left.cause() else right.cause() else panic("one of them isn't known")
  fail Reason { route: :operand, cause }
}

fn within_limits(take built: Residue) -> Residue {
  measures = built.measures()
  if measures.weight > max_built_weight or measures.nesting > max_built_nesting {
    fail begins(:too_large)
  }

  built
}

// Whether a length, a kind or a known item shows that they differ.
fn differ(left: Residue, right: Residue) -> Bool {
  decreases meaning.size(code_of(left)) + meaning.size(code_of(right))
  claim if result {
    is_atom(left) and is_atom(right) and never_equal(left, right)
  }

  var ours = copy left, theirs = copy right
  loop {
    invariant if never_equal(ours, theirs) { never_equal(left, right) }
    invariant (ours == left and theirs == right) or (is_atom(left) and is_atom(right))
    decreases meaning.size(code_of(ours)) + meaning.size(code_of(theirs))

    if ours is :delayed(_, _) or theirs is :delayed(_, _) { return false }
    if ours is :known(a) and theirs is :known(b) { return not values.are_equal(a, b) }
    (our_head, our_tail) = ours.halves() else return true
    (their_head, their_tail) = theirs.halves() else return true
    if differ(our_head, their_head) { return true }
    ours = our_tail
    theirs = their_tail
  }
}

// An operation that fails is kept, so that it fails at run time, and only if it's reached.
fn failure(span: Span, fault: Fault) -> Reason { begins(:failure(span, fault.message())) }

fn begins(take cause: Cause) -> Reason { Reason { route: :itself, cause: Frozen.of(cause) } }
