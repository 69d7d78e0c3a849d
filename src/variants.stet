// What a function is specialized for, and what it means for a body to do that job.
import ./catalog { Digested }
import ./meaning
import ./reducer { calls_per_body }
import ./shapes { Path, Shape }
import ./syntax { Expr, Program }
import ./values { Value }

// A function, and what's known of each of its parameters.
pub data Variant { function: Size, known: List<Shape> }

pub Variant is Digested {
  fn digest(self) -> u64 {
    var digest = u64(@function)
    for shape in @known { digest = values.combined(shape.digest(), digest) }
    digest
  }

  fn is_same_as(self, other: Variant) -> Bool {
    if @function != other.function or @known.size != other.known.size { return false }
    for position, shape in @known {
      if not shape.is_same_as(other.known[position]) { return false }
    }

    true
  }
}

// A partly known list that's an argument, or is inside one.
pub data Part { position: Size, path: Path }

// The variant for which each parameter is wholly known or wholly unknown.
pub fn of(function: Size, known: [Value?]) -> Variant {
  shapes = known.map(given => if given is some(value) { Shape.known(value) } else { :unknown })
  Variant { function, known: shapes }
}

pub fn Variant.knows_nothing(self) -> Bool { @known.all(shape => shape is :unknown) }

// Whether a call with these inputs is one that the variant stands for.
pub spec fn Variant.covers(self, inputs: [Value]) -> Bool {
  inputs.size == @known.size and every i in 0..inputs.size { @known[i].covers(inputs[i]) }
}

// The inputs and items that aren't known, in order.
pub spec fn Variant.remaining(self, inputs: [Value]) -> [Value] {
  decreases inputs.size
  claim if inputs.size <= @known.size { result.size == unknown_before(@known, inputs.size) }

  last = inputs.last() else return []
  shape = @known.get(inputs.size - 1) else return []
  @remaining(inputs[..inputs.size - 1]) + shape.items(last)
}

pub spec fn Part.of(self, inputs: [Value]) -> Value { @path.of(inputs.get(@position) else :empty) }

// What a copy is passed: the remaining inputs, and then the lists that it needs whole.
pub spec fn Variant.passed(self, wholes: [Part], inputs: [Value]) -> [Value] {
  @remaining(inputs) + wholes.map(part => part.of(inputs))
}

pub spec fn unknown_before(known: [Shape], position: Int) -> Int {
  decreases max(position, 0)
  claim result >= 0

  if position <= 0 or position > known.size { return 0 }
  unknown_before(known, position - 1) + known[position - 1].item_count()
}

// Any inputs and any fuel. Unlike in code, these have no limit on their size.
pub spec data Trial { inputs: List<Value>, fuel: Int }

// Whether the function and the body each end as the other does.
pub spec fn Trial.is_passed_by(self, program: Program, variant: Variant, body: Expr) -> Bool {
  reduced = meaning.of(program, body, variant.remaining(@inputs), @fuel)
  enough = max(@fuel, 0) + calls_per_body
  meaning.keeps(meaning.of_call(program, variant.function, @inputs, @fuel + 1), reduced)
    and meaning.keeps(reduced, meaning.of_call(program, variant.function, @inputs, enough))
}

// Whether `body` does the variant's work, given its remaining inputs.
pub spec fn is_body_for(program: Program, variant: Variant, body: Expr) -> Bool {
  every trial: Trial {
    if variant.covers(trial.inputs) { trial.is_passed_by(program, variant, body) }
  }
}
