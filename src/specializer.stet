// Specializes a whole program: the entry, and a copy for each call that's left in it, and so on.
import ./copies { Copies }
import ./notes { Cause, Notes }
import ./printer
import ./reducer
import ./syntax { Expr, Function, Parameter, Program }
import ./tidy
import ./variants { Variant }

pub data Limits {
  unfolding: Size,  // How many calls one call may unfold into.
  copies: Size,     // How many specialized copies one function may have.
}

// `variants` says what each of the program's functions is a copy of. The first is the entry.
pub data Specialized { program: Program, variants: List<Variant>, notes: Notes }

pub fn specialize(program: Program, entry: Variant, limits: Limits) -> Specialized {
  causes =
    unknown_parameters(program.functions[entry.function], entry).map(name => Cause.input(name))

  // Starting again, without the parameter that kept changing, gives one loop where carrying on
  // would give a long chain of copies with that loop at its end.
  var varying = Set<Parameter>()
  loop {
    copies = Copies.new(entry, causes, varying, limits.copies)
    specialized = attempt(program, copies, limits) catch e {
      varying.add(e.parameter)
      continue
    }

    return specialized
  }
}

fn attempt(program: Program, take copies: Copies, limits: Limits) -> Specialized {
  var bodies = List<Expr>(), notes = Notes.new()
  while bodies.size < copies.variants.size {
    next = bodies.size
    reduced = reducer.reduce(
      program,
      copies.variants[next],
      copies.causes[next],
      limits.unfolding,
      edit notes,
    )
    for call in reduced.calls { copies.request(call) }
    bodies.push(reduced.body)
  }

  var functions = List<Function>()
  for number, name in names(program, copies.variants) {
    variant = copies.variants[number]
    original = program.functions[variant.function]
    parameters = unknown_parameters(original, variant)
    body = tidy.tidied(copies.link(bodies[number]), parameters.size)
    functions.push(Function { ..original, name, parameters, body })
  }

  Specialized { program: Program { functions }, variants: copies.variants, notes }
}

fn unknown_parameters(function: Function, variant: Variant) -> List<Text> {
  var unknown = List<Text>()
  for position, known in variant.known {
    if known is none { unknown.push(function.parameters[position]) }
  }

  unknown
}

// The entry keeps its name, and so does a copy that knows nothing. The others are numbered.
fn names(program: Program, variants: [Variant]) -> List<Text> {
  var taken = Set.of(program.functions.map(function => function.name)), chosen = List<Text>()
  for number, variant in variants {
    original = program.functions[variant.function].name
    is_general = variant.known.all(known => known is none)
    keeps_name = number == 0 or (is_general and variant.function != variants[0].function)
    name = if keeps_name { original } else { printer.free_name(original, taken, 1) }
    taken.add(name)
    chosen.push(name)
  }

  chosen
}

// Writes the specialized program, with a comment on each function that says what it knows.
pub fn Specialized.source(self, original: Program) -> Text {
  var sections = List<Text>()
  for number, function in @program.functions {
    comment = description(original, @variants[number])
    sections.push("# {comment}\n{printer.function_source(@program, function)}\n")
  }

  sections.join("\n")
}

fn description(program: Program, variant: Variant) -> Text {
  function = program.functions[variant.function]
  var parts = List<Text>()
  for position, name in function.parameters {
    parts.push(
      if variant.known[position] is some(value) { "{name} = {value.summary()}" } else { name }
    )
  }

  "{function.name}({parts.join(", ")})"
}
