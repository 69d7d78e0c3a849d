part of returns

// Whether the function's body gives what its own signature says, if the calls in it do.
pub spec fn bears_out(program: Program, signatures: [Signature], at: Int) -> Bool {
  0 <= at < signatures.size and at < program.functions.size and every setting: Setting {
    if setting.slots.size == signatures[at].parameters
        and are_right(signatures, setting.program, setting.fuel) {
      signatures[at].result.allows(setting.of(program.functions[at].body))
    }
  }
}

pub spec fn are_for(signatures: [Signature], program: Program) -> Bool {
  signatures.size == program.functions.size and every at, signature in signatures {
    signature.parameters == program.functions[at].parameters.size
  }
}

spec fn room(signatures: [Signature]) -> Int {
  claim result >= 0

  signatures.sum(signature => signature.result.room())
}
