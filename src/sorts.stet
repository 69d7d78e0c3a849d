// What's sure about the type of a value that isn't known.
import ./operators { Binary, Kind, Unary }
import ./syntax { Expr }
import ./values { Value }

// Code that's sure to fail, or to run forever, gives `nothing`.
pub type Sort = nothing | number | truth | anything

fn of(value: Value) -> Sort {
  match value {
    :number(_) => :number
    :truth(_) => :truth
    else => :anything
  }
}

pub table of_unary(operator: Unary) -> Sort {
  :negate                  => :number
  :invert or :is_empty or :is_list or :is_number or :is_text => :truth
  :raise                   => :nothing
  :head or :tail or :later => :anything
}

pub table of_binary(operator: Binary) -> Sort {
  :add or :subtract or :multiply or :divide or :remainder => :number
  :equal or :unequal or :less or :at_most or :greater or :at_least => :truth
  :prepend => :anything
}

// The kind that it fails without, if that's a number, or true or false.
pub table needed_by(operator: Unary) -> Kind? {
  :negate => :number
  :invert => :truth
  _       => none
}

pub fn needs_numbers(operator: Binary) -> Bool { operator is not (:equal | :unequal | :prepend) }

pub fn Sort.is_sure_to_be(self, kind: Kind) -> Bool {
  (self, kind) is (:nothing, _) | (:number, :number) | (:truth, :truth)
}

pub fn Sort.joined(self, other: Sort) -> Sort {
  if self is :nothing { return other }
  if other is :nothing or other == self { self } else { :anything }
}

// The sort of the variable in each slot.
pub type Scope { sorts: Frozen<List<Sort>> }

pub fn Scope.new(parameters: Size) -> Scope {
  Scope { sorts: Frozen.of(List.filled(parameters, Sort.anything)) }
}

pub fn Scope.size(self) -> Size { @sorts.value.size }

pub fn Scope.of(self, atom: Expr) -> Sort {
  match atom.form {
    :literal(value) => of(value)
    :variable(slot) => @sorts.value[slot]
    else => :anything
  }
}

pub fn Scope.and_slot(self, sort: Sort) -> Scope {
  Scope { sorts: Frozen.of(@sorts.value + [sort]) }
}
