part of sorts

pub spec fn Sort.has(self, value: Value) -> Bool {
  match self {
    :nothing => false
    :number => value is :number(_)
    :truth => value is :truth(_)
    :anything => true
  }
}

// This is only for showing that widening comes to an end.
pub spec fn Sort.room(self) -> Int {
  match self {
    :nothing => 2
    :number | :truth => 1
    :anything => 0
  }
}

pub spec fn Sort.allows(self, answer: Answer?) -> Bool {
  if answer is some(:value(value)) { @has(value) }
}

pub spec fn is_of(kind: Kind, value: Value) -> Bool {
  match kind {
    :number => value is :number(_)
    :truth => value is :truth(_)
    :list => value is :empty | :pair(_)
  }
}

// The answer, once its value has been checked for any kind that's wanted.
pub spec fn checked(kind: Kind?, answer: Answer?) -> Answer? {
  if kind is some(wanted) and answer is some(:value(value)) and not is_of(wanted, value) {
    :fault(:wrong_type(wanted, value))
  } else {
    answer
  }
}

pub spec fn Scope.count(self) -> Int { @sorts.value.size }

pub spec fn Scope.holds(self, slots: [Value]) -> Bool {
  slots.size == @sorts.value.size and every i in 0..slots.size { @sorts.value[i].has(slots[i]) }
}

pub spec data Inputs { values: List<Value> }

// Whether each call that the setting could make gives what its signature says.
pub spec fn are_right(signatures: [Signature], program: Program, fuel: Int) -> Bool {
  every function, signature in signatures {
    every inputs: Inputs {
      if inputs.values.size == signature.parameters {
        signature.result.allows(meaning.of_call(program, function, inputs.values, fuel))
      }
    }
  }
}
