// A slow, plain version of the language, written from its description. It shares nothing with the
// real code, and looks everything up by name.

pub type Datum = number(Int) | truth(Bool) | text(Text) | list(List<Datum>)

// `apply` covers operators, `if`, list brackets, built-in functions and calls.
pub type Term = constant(Datum) | name(Text) | bind(Text, List<Term>) | apply(Text, List<Term>)

pub data Definition { name: Text, parameters: List<Text>, body: Term }

type Stop = fault(Text) | too_long

const infix: List<Text> = [
  "+", "-", "*", "/", "%", "<", "<=", ">", ">=", "==", "!=", "::", "and", "or",
]

pub fn Datum.source(self) -> Text {
  match self {
    :number(number) => "{number}"
    :truth(holds) => "{holds}"
    :text(contents) => "\"{contents.char_list().map(c => escaped(c)).join("")}\""
    :list(items) => "[{items.map(item => item.source()).join(", ")}]"
  }
}

fn escaped(c: Char) -> Text {
  match c {
    '\n' => `\n`
    '\t' => `\t`
    '"' | '\\' => "\\{c}"
    else => "{c}"
  }
}

fn Term.source(self) -> Text {
  match self {
    :constant(datum) => datum.source()
    :name(name) => name
    :bind(name, parts) => "(let {name} = {parts[0].source()} in\n{parts[1].source()})"
    :apply(name, operands) => {
      parts = operands.map(operand => operand.source())
      if name == "if" { return "(if {parts[0]} then {parts[1]}\nelse {parts[2]})" }
      if name == "[]" { return "[{parts.join(", ")}]" }
      if name == "negate" { return "(-({parts[0]}))" }
      if infix.has(name) { "({parts[0]} {name} {parts[1]})" } else { "{name}({parts.join(", ")})" }
    }
  }
}

pub fn source(definitions: [Definition]) -> Text {
  definitions
    .map(one => "def {one.name}({one.parameters.join(", ")}) = {one.body.source()}\n")
    .join("")
}

// Returns the first function's answer, or the kind of its failure, or none if it takes too long.
pub fn outcome(definitions: [Definition], inputs: [Datum]) -> Text? {
  var model = Model { definitions, calls_left: 200 }
  answer = model.call(definitions[0], inputs) catch stop {
    return if stop is :fault(kind) { "failed: {kind}" } else { none }
  }

  answer.source()
}

type Model { definitions: [Definition], calls_left: Int }

fn Model.call(edit self, definition: Definition, arguments: [Datum]) -> Datum {
  if @calls_left == 0 or arguments.any(argument => argument.source().size > 500) {
    fail Stop.too_long
  }

  @calls_left -= 1
  var variables = Map<Text, Datum>()
  for at, name in definition.parameters { variables[name] = arguments[at] }
  @evaluate(definition.body, variables)
}

fn Model.evaluate(edit self, term: Term, variables: Map<Text, Datum>) -> Datum {
  match term {
    :constant(datum) => datum
    :name(name) => variables[name]
    :bind(name, parts) => {
      var inner = copy variables
      inner[name] = @evaluate(parts[0], variables)
      @evaluate(parts[1], inner)
    }
    :apply("if" | "and" | "or", parts) => {
      holds = truth_of(@evaluate(parts[0], variables))
      if term is :apply("and", _) and not holds { return :truth(false) }
      if term is :apply("or", _) and holds { return :truth(true) }
      @evaluate(parts[if term is :apply("if", _) and not holds { 2 } else { 1 }], variables)
    }
    :apply(name, parts) => {
      var operands = List<Datum>()
      for part in parts { operands.push(@evaluate(part, variables)) }
      definition =
        copy @definitions.first_where(one => one.name == name) else return built_in(name, operands)
      @call(definition, operands)
    }
  }
}

fn built_in(name: Str, operands: [Datum]) -> Datum {
  match name {
    "[]" => :list(copy operands)
    "==" => :truth(operands[0] == operands[1])
    "!=" => :truth(operands[0] != operands[1])
    "::" => :list(operands[..1] + items_of(operands[1]))
    "not" => :truth(not truth_of(operands[0]))
    "head" => items_of(operands[0]).first() else fail Stop.fault("empty")
    "tail" => {
      items = items_of(operands[0])
      if items.is_empty() { fail Stop.fault("empty") }
      :list(copy items[1..])
    }
    "is_empty" => :truth(operands[0] == :list([]))
    "is_list" => :truth(operands[0] is :list(_))
    "is_number" => :truth(operands[0] is :number(_))
    "is_text" => :truth(operands[0] is :text(_))
    "fail" => fail Stop.fault(operands[0].source())
    "later" => operands[0]
    "negate" => fitted(-number_of(operands[0]))
    else => arithmetic(name, number_of(operands[0]), number_of(operands[1]))
  }
}

fn arithmetic(name: Str, a: i128, b: i128) -> Datum {
  match name {
    "<" => :truth(a < b)
    "<=" => :truth(a <= b)
    ">" => :truth(a > b)
    ">=" => :truth(a >= b)
    "+" => fitted(a + b)
    "-" => fitted(a - b)
    "*" => fitted(a * b)
    "/" | "%" if b == 0 => fail Stop.fault("zero")
    "/" => fitted(a / b)
    "%" => fitted(a % b)
    else => panic("the samples use no other name")
  }
}

fn fitted(wide: i128) -> Datum { :number(Int.of(wide) else fail Stop.fault("overflow")) }

fn number_of(datum: Datum) -> i128 {
  :number(number) = datum else fail Stop.fault("{datum.source()} isn't a number")
  i128(number)
}

fn truth_of(datum: Datum) -> Bool {
  :truth(holds) = datum else fail Stop.fault("{datum.source()} isn't true or false")
  holds
}

fn items_of(datum: Datum) -> List<Datum> {
  :list(items) = datum else fail Stop.fault("{datum.source()} isn't a list")
  items
}
