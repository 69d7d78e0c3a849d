// Specializes a whole program: the entry, and a copy for each call that's left in it, and so on.
part proofs/specializer

import ./building
import ./copies { Copies, TooManyCopies, are_passed, is_linked }
import ./effort { Effort }
import ./meaning
import ./notes { Cause, Notes }
import ./operators { Answer }
import ./printer
import ./reducer { calls_per_body }
import ./syntax { Expr, Function, Parameter, Program }
import ./tidy
import ./values { Value }
import ./variants { Trial, Variant, is_body_for, unknown_before }

pub data Limits {
  unfolding: Size,  // How many calls one call may unfold into.
  copies: Size,     // How many specialized copies one function may have.
}

// `variants` says what each of the program's functions is a copy of. The first is the entry.
pub data Specialized {
  program: Program,
  variants: List<Variant>,
  notes: Notes,
  unfolded_calls: Int,  // The work that it took, including all that was thrown away.
}

// Whether the function at `number`, given just the remaining inputs, ends as the original does,
// and only if it does. The original may need more fuel, for the calls that were unfolded.
pub spec fn is_copy_of(
  original: Program,
  variant: Variant,
  specialized: Program,
  number: Int,
) -> Bool {
  every trial: Trial {
    if variant.covers(trial.inputs) {
      meaning.keeps(
        meaning.of_call(original, variant.function, trial.inputs, trial.fuel),
        meaning.of_call(specialized, number, variant.remaining(trial.inputs), trial.fuel),
      )
        and meaning.keeps(
          meaning.of_call(specialized, number, variant.remaining(trial.inputs), trial.fuel),
          meaning.of_call(original, variant.function, trial.inputs, trial.fuel * calls_per_body),
        )
    }
  }
}

// Whether each function is a copy of its variant, and no variant has two.
pub spec fn Specialized.has_one_copy_each(self, original: Program) -> Bool {
  @program.functions.size == @variants.size
    and (every number, variant in @variants { is_copy_of(original, variant, @program, number) })
    and every number, variant in @variants {
      every earlier in 0..number { @variants[earlier] != variant }
    }
}

pub fn specialize(program: Program, entry: Variant, limits: Limits) -> Specialized {
  // On the remaining inputs, the specialized program gives the same answer as the original, and
  // runs forever where that does.
  claim is_copy_of(program, entry, result.program, 0)

  // A function specialized twice for the same known values is emitted once.
  claim result.has_one_copy_each(program)

  // Specializing always finishes.
  claim terminates

  causes =
    unknown_parameters(program.functions[entry.function], entry).map(name => Cause.input(name))

  // Starting again, without the parameter that kept changing, gives one loop where carrying on
  // would give a long chain of copies with that loop at its end.
  var steady = all_parameters(program), effort = Effort.new()
  loop {
    decreases steady.size

    copies = Copies.new(program, entry, causes, steady, limits.copies)
    specialized = attempt(program, copies, limits, edit effort) catch e {
      _ = steady.swap_remove(e.parameter)
      continue
    }

    return specialized
  }
}

fn all_parameters(program: Program) -> Set<Parameter> {
  var all = Set<Parameter>()
  for function, original in program.functions {
    for position in 0..original.parameters.size { all.add(Parameter { function, position }) }
  }

  all
}

fn attempt(
  program: Program,
  take copies: Copies,
  limits: Limits,
  edit effort: Effort,
) -> Specialized {
  claim if succeeds {
    result.has_one_copy_each(program) and copies.variants.is_prefix_of(result.variants)
  }

  claim if fails TooManyCopies { parameter } { copies.steady.has(parameter) }

  var bodies = List<Expr>(), notes = Notes.new()
  while bodies.size < copies.variants.size {
    invariant every number, body in bodies { is_body_for(program, copies.variants[number], body) }
    decreases copies.variants.size + copies.room() - bodies.size

    next = bodies.size
    reduced = reducer.reduce(
      program,
      copies.variants[next],
      copies.causes[next],
      copies.steady,
      limits.unfolding,
      edit notes,
      edit effort,
    )
    for call in reduced.calls { copies.request(call) }

    bodies.push(reduced.body)
  }

  var functions = List<Function>()
  spec var all_linked: List<Expr> = []
  for number, name in names(program, copies.variants) {
    invariant functions.size == number and all_linked.size == number
    invariant every at in 0..number {
      is_linked(copies.variants, bodies[at], all_linked[at])
        and tidy.are_alike(
          all_linked[at],
          functions[at].body,
          unknown_before(copies.variants[at].known, copies.variants[at].known.size),
        )
    }

    variant = copies.variants[number]
    original = program.functions[variant.function]
    parameters = unknown_parameters(original, variant)
    linked = copies.link(bodies[number])
    spec all_linked += [linked]
    plan = building.plan(linked)
    plan.mark_in(edit notes)
    body = tidy.tidied(plan.applied_to(linked, parameters.size), parameters.size)
    functions.push(Function { ..original, name, parameters, body })
  }

  specialized = Program { functions }
  proof every_copy_is_right(Stages {
    original: program,
    variants: copies.variants,
    bodies,
    linked: all_linked,
    specialized,
  })

  Specialized {
    program: specialized,
    variants: copies.variants,
    notes,
    unfolded_calls: effort.unfolded_calls,
  }
}

fn unknown_parameters(function: Function, variant: Variant) -> List<Text> {
  claim result.size == unknown_before(variant.known, variant.known.size)

  var unknown = List<Text>()
  for position, known in variant.known {
    if known is none { unknown.push(function.parameters[position]) }
  }

  unknown
}

// The entry keeps its name, and so does a copy that knows nothing. The others are numbered.
fn names(program: Program, variants: [Variant]) -> List<Text> {
  claim result.size == variants.size

  var taken = Set.of(program.functions.map(function => function.name)), chosen = List<Text>()
  var numbered = List.filled(program.functions.size, 0)  // How many of each function's copies.
  for number, variant in variants {
    original = program.functions[variant.function].name
    is_general = variant.known.all(known => known is none)
    if number == 0 or (is_general and variant.function != variants[0].function) {
      chosen.push(original)
      continue
    }

    numbered[variant.function] += 1
    name = printer.free_name(original, taken, numbered[variant.function])
    taken.add(name)
    chosen.push(name)
  }

  chosen
}

// Writes the specialized program, with a comment on each function that says what it knows.
pub fn Specialized.source(self, original: Program) -> Text {
  definitions = printer.definitions(@program)
  var sections = List<Text>()
  for number, function in definitions.functions {
    sections.push("# {description(original, @variants[number])}\n{function}\n")
  }

  for constant in definitions.constants { sections.push("{constant}\n") }
  sections.join("\n")
}

fn description(program: Program, variant: Variant) -> Text {
  function = program.functions[variant.function]
  var parts = List<Text>()
  for position, name in function.parameters {
    parts.push(
      if variant.known[position] is some(value) { "{name} = {value.summary()}" } else { name }
    )
  }

  "{function.name}({parts.join(", ")})"
}
