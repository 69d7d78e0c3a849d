// What's sure about the type of a value that isn't known.
part proofs/sorts

import ./meaning
import ./operators { Answer, Binary, Kind, Unary }
import ./syntax { Expr, Program }
import ./tidy { Setting }
import ./values { Value }

// Code that's sure to fail, or to run forever, gives `nothing`.
pub type Sort = nothing | number | truth | anything

fn of(value: Value) -> Sort {
  match value {
    :number(_) => :number
    :truth(_) => :truth
    else => :anything
  }
}

pub table of_unary(operator: Unary) -> Sort {
  :negate                  => :number
  :invert or :is_empty or :is_list or :is_number or :is_text => :truth
  :raise                   => :nothing
  :head or :tail or :later => :anything
}

pub table of_binary(operator: Binary) -> Sort {
  :add or :subtract or :multiply or :divide or :remainder => :number
  :equal or :unequal or :less or :at_most or :greater or :at_least => :truth
  :prepend => :anything
}

// The kind that it fails without, if that's a number, or true or false.
pub table needed_by(operator: Unary) -> Kind? {
  :negate => :number
  :invert => :truth
  _       => none
}

pub fn needs_numbers(operator: Binary) -> Bool { operator is not (:equal | :unequal | :prepend) }

pub fn Sort.is_sure_to_be(self, kind: Kind) -> Bool {
  (self, kind) is (:nothing, _) | (:number, :number) | (:truth, :truth)
}

pub fn Sort.joined(self, other: Sort) -> Sort {
  if self is :nothing { return other }
  if other is :nothing or other == self { self } else { :anything }
}

// The sort of the variable in each slot.
pub type Scope { sorts: Frozen<List<Sort>> }

pub fn Scope.new(parameters: Size) -> Scope {
  claim result.count() == parameters
  claim every setting: Setting {
    if setting.slots.size == parameters { result.holds(setting.slots) }
  }

  Scope { sorts: Frozen.of(List.filled(parameters, Sort.anything)) }
}

pub fn Scope.size(self) -> Size { @sorts.value.size }

pub fn Scope.of(self, atom: Expr) -> Sort {
  match atom.form {
    :literal(value) => of(value)
    :variable(slot) => @sorts.value[slot]
    else => :anything
  }
}

pub fn Scope.and_slot(self, sort: Sort) -> Scope {
  Scope { sorts: Frozen.of(@sorts.value + [sort]) }
}

pub fn Scope.without_last(self) -> Scope {
  Scope { sorts: Frozen.of(copy @sorts.value[..@size() - 1]) }
}

// What's sure once the operand has turned out to be of that kind.
pub fn Scope.accepting(self, operand: Expr, kind: Kind?) -> Scope {
  claim result.count() == @count()
  claim every setting: Setting {
    if @holds(setting.slots) and checked(kind, setting.of(operand)) is some(:value(_)) {
      result.holds(setting.slots)
    }
  }

  :variable(slot) = operand.form else return self
  if kind is not some(:number | :truth) or @sorts.value[slot] is not :anything { return self }
  var sorts = copy @sorts.value
  sorts[slot] = if kind is some(:number) { :number } else { :truth }
  Scope { sorts: Frozen.of(sorts) }
}

pub fn Scope.after_binary(self, operator: Binary, left: Expr, right: Expr) -> Scope {
  if needs_numbers(operator) { @accepting(left, :number).accepting(right, :number) } else { self }
}

// What's sure in the branch that's taken if the condition `holds`, or else in the other.
pub fn Scope.given(self, condition: Expr, holds: Bool) -> Scope {
  claim result.count() == @count()
  claim every setting: Setting {
    if @holds(setting.slots) and setting.of(condition) == :value(:truth(holds)) {
      result.holds(setting.slots)
    }
  }

  match condition.form {
    :unary(:is_number, operand) if holds => @accepting(operand.value, :number)
    :unary(:invert, operand) => @given(operand.value, not holds)
    :binary(operator, left, right) => @after_binary(operator, left.value, right.value)
    // An `and` that holds, or an `or` that doesn't, has been through both of its sides.
    :branch(first, yes, no) if holds and no.form is :literal(:truth(false)) =>
      @given(first.value, true).given(yes.value, true)
    :branch(first, yes, no) if not holds and yes.form is :literal(:truth(true)) =>
      @given(first.value, false).given(no.value, false)
    else => @accepting(condition, :truth)
  }
}

// What a function gives, if it's passed as many arguments as it has parameters.
pub data Signature { parameters: Size, result: Sort }

pub fn of_call(signature: Signature, arguments: Size) -> Sort {
  if arguments == signature.parameters { signature.result } else { :anything }
}
