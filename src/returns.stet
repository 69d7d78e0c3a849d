// Finds the sort of value that each copy returns, so that `f(x) + 0` can lose its `+ 0` too.
part proofs/returns

import ./identities { simplified }
import ./sorts { Scope, Signature, Sort, are_right }
import ./syntax { Expr, Program }
import ./tidy { Setting }

// A function that calls another. `returns_at_most` is what it returns of those calls' results if
// they may be anything. That's `nothing` if it never returns one, and `number` or `truth` if it
// only does once that has been accepted as such.
data Caller { function: Size, returns_at_most: Sort }

// What it returns of those results if the callee gives `given`. Accepting a value only narrows its
// sort from `anything`, so any other sort is returned as it is, if it's returned at all.
fn Caller.returns(self, given: Sort) -> Sort {
  if @returns_at_most is :nothing { return :nothing }
  if given is :anything { @returns_at_most } else { given }
}

// Supposes that no function gives anything, and then widens that until each body bears it out.
pub fn signatures_of(program: Program) -> List<Signature> {
  claim are_for(result, program) and every at in 0..result.size { bears_out(program, result, at) }

  callers = callers_in(program)
  var signatures = all_giving(program, :nothing)
  loop {
    decreases room(signatures)

    if not widen(edit signatures, program, callers) { return signatures }
  }
}

fn all_giving(program: Program, sort: Sort) -> List<Signature> {
  program.functions.map(function => Signature {
    parameters: function.parameters.size,
    result: sort,
  })
}

// Each function's callers, in order.
fn callers_in(program: Program) -> List<List<Caller>> {
  unsure = all_giving(program, :anything)
  var callers: List<List<Caller>> = program.functions.map(_ => [])
  for at, function in program.functions {
    var uses = Uses { variables: function.parameters.map(_ => Sort.nothing) }
    uses.add_calls(function.body)
    uses.add_returned(function.body, :anything, Scope.new(function.parameters.size), unsure)
    for callee, returns_at_most in uses.callees {
      callers[callee].push(Caller { function: at, returns_at_most })
    }
  }

  callers
}

// What one function returns because of each callee and each variable, if that may be anything.
type Uses { callees: Map<Size, Sort> = Map(), variables: List<Sort> }

fn Uses.add_calls(edit self, expr: Expr) {
  if expr.form is :call(function, _) { @callees[function] = :nothing }
  for child in expr.children() { @add_calls(child) }
}

// `sort` is what the function returns because of `expr`. It's narrower for a variable that has been
// accepted on the way.
fn Uses.add_returned(edit self, expr: Expr, sort: Sort, scope: Scope, unsure: [Signature]) {
  match expr.form {
    :literal(_) | :unary(_, _) | :binary(_, _, _) => {}
    :call(function, _) => @callees[function] = @callees[function].joined(sort)
    :variable(slot) => {
      accepted = scope.of(expr)
      @variables[slot] =
        @variables[slot].joined(if accepted is :anything { sort } else { accepted })
    }
    :bind(_, value, body) => {
      inner = simplified(value.value, scope, unsure).after.and_slot(:anything)
      @variables.push(:nothing)
      @add_returned(body.value, sort, inner, unsure)
      held = @variables.pop() else panic("it was just pushed")
      if held is not :nothing { @add_returned(value.value, held, scope, unsure) }
    }
    :branch(condition, yes, no) => {
      decided = simplified(condition.value, scope, unsure)
      @add_returned(yes.value, sort, decided.after.given(decided.code, true), unsure)
      @add_returned(no.value, sort, decided.after.given(decided.code, false), unsure)
    }
  }
}

// Looks at each function, and again at the callers of any that it widens. Returns whether it did.
// A caller is passed over if that can't widen it too, or a large one would be gone through once for
// each of its callees. It still waits its turn, since the order can affect what's found.
fn widen(edit signatures: List<Signature>, program: Program, callers: [List<Caller>]) -> Bool {
  proved require are_for(signatures, program)
  claim are_for(signatures, program)
  claim if result {
    room(signatures) < room(old signatures)
  } else {
    every at in 0..signatures.size { bears_out(program, signatures, at) }
  }

  var pending = Set.of(List.filled_by(signatures.size, at => Size(at))), has_widened = false
  var may_widen = List.filled(signatures.size, true)
  while pending.size > 0 {
    invariant if has_widened {
      room(signatures) < room(old signatures)
    } else {
      signatures == old signatures and every at in 0..signatures.size {
        (pending.has(at) and may_widen[at]) or bears_out(program, signatures, at)
      }
    }

    decreases (room(signatures), pending.size)

    at = copy pending.key_at(pending.size - 1)
    _ = pending.swap_remove(at)
    before = signatures[at].result
    if before is :anything or not may_widen[at] { continue }
    may_widen[at] = false
    scope = Scope.new(signatures[at].parameters)
    found = simplified(program.functions[at].body, scope, signatures).sort
    after = before.joined(found)
    if after == before { continue }
    signatures[at].result = after
    has_widened = true
    for caller in callers[at] {
      pending.add(caller.function)
      so_far = signatures[caller.function].result
      if so_far.joined(caller.returns(after)) != so_far { may_widen[caller.function] = true }
    }
  }

  has_widened
}
