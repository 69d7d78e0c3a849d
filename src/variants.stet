// What a function is specialized for, and what it means for a body to do that job.
import ./meaning
import ./reducer { calls_per_body }
import ./syntax { Expr, Program }
import ./values { Value }

// A function, and the value of each of its parameters that's known.
pub data Variant { function: Size, known: List<Value?> }

// Whether a call with these inputs is one that the variant stands for.
pub spec fn Variant.covers(self, inputs: [Value]) -> Bool {
  inputs.size == @known.size
    and every i in 0..inputs.size { @known[i] is none or @known[i] == inputs[i] }
}

// The inputs that aren't known, in order.
pub spec fn Variant.remaining(self, inputs: [Value]) -> [Value] {
  decreases inputs.size
  claim if inputs.size <= @known.size { result.size == unknown_before(@known, inputs.size) }

  last = inputs.last() else return []
  before = @remaining(inputs[..inputs.size - 1])
  if @known.get(inputs.size - 1) is some(some(_)) { before } else { before + [last] }
}

pub spec fn unknown_before(known: [Value?], position: Int) -> Int {
  decreases max(position, 0)
  claim result >= 0

  if position <= 0 or position > known.size { return 0 }
  unknown_before(known, position - 1) + if known[position - 1] is none { 1 } else { 0 }
}

// Any inputs and any fuel. Unlike in code, these have no limit on their size.
pub spec data Trial { inputs: List<Value>, fuel: Int }

// Whether the function and the body each end as the other does.
pub spec fn Trial.is_passed_by(self, program: Program, variant: Variant, body: Expr) -> Bool {
  reduced = meaning.of(program, body, variant.remaining(@inputs), @fuel)
  enough = max(@fuel, 0) + calls_per_body
  meaning.keeps(meaning.of_call(program, variant.function, @inputs, @fuel + 1), reduced)
    and meaning.keeps(reduced, meaning.of_call(program, variant.function, @inputs, enough))
}

// Whether `body` does the variant's work, given its remaining inputs.
pub spec fn is_body_for(program: Program, variant: Variant, body: Expr) -> Bool {
  every trial: Trial {
    if variant.covers(trial.inputs) { trial.is_passed_by(program, variant, body) }
  }
}
