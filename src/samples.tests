// Makes up programs and inputs from a seed. Most are well typed and most of their loops end, so
// that they get far enough to be interesting, but some fail and some run forever.
import random
import ./model { Datum, Definition, Term }
import ./operators { Answer }
import ./parser
import ./syntax { Program }
import ./values { Value }

// A `list` holds numbers. A `tree` is a list of items, and an `item` is any value.
type Sort = number | truth | list | tree | item

data Variable { name: Text, sort: Sort }

// The first parameter is a number that a recursive call usually counts down.
data Signature { name: Text, parameters: List<Variable>, sort: Sort }

pub type Sample {
  pub definitions: List<Definition>,
  signatures: List<Signature>,
  rng: random.Rng,
  is_about_lists: Bool,  // It mostly makes lists, passes them around and takes them apart.
}

// These names shadow each other, and clash with the names that a printer is likely to make up.
const function_names: List<Text> = ["f", "f_1", "g", "a"]
const variable_names: List<Text> = ["n", "a", "a_2", "b"]

// Texts are made of what a printer has to escape, and what a parser might take for code.
const text_pieces: List<Text> = [
  "a", "b", "n", " ", "\n", "\t", "\"", "\\", "#", "é", "日本", "def f() = 1", "], [", "-1",
]

// The test is run for both kinds of program.
pub fn either(seed: u32) -> Sample { new(seed, each(false, true)) }

pub fn new(seed: u32, is_about_lists: Bool = false) -> Sample {
  var sample = Sample { definitions: [], signatures: [], rng: random.new(seed), is_about_lists }
  for name in function_names[sample.rng.below(2)..2 + sample.rng.below(3)] {
    var parameters: List<Variable> = [Variable { name: "n", sort: :number }]
    for other in variable_names[1..1 + sample.rng.below(4)] {
      parameters.push(Variable { name: other, sort: sample.sort() })
    }

    sort = sample.sort()
    sample.signatures.push(Signature { name, parameters, sort })
  }

  for signature in copy sample.signatures {
    body = sample.body(signature)
    parameters = signature.parameters.map(parameter => parameter.name)
    sample.definitions.push(Definition { name: signature.name, parameters, body })
  }

  sample
}

pub fn Sample.source(self) -> Text { model.source(@definitions) }

pub fn Sample.program(self) -> Program { parser.parse_program(@source()) }

// Makes up a value for each parameter of the first function.
pub fn Sample.inputs(edit self) -> List<Datum> {
  var inputs = List<Datum>()
  for parameter in copy @signatures[0].parameters { inputs.push(@datum(parameter.sort)) }
  inputs
}

// Makes up a value for about half of them.
pub fn Sample.some_inputs(edit self) -> List<Value?> {
  @inputs().map(input => if @rng.chance(0.5) { some(to_value(input)) } else { none })
}

// The inputs of one run, as those that are known early and those that are left for the run itself.
pub data Split { known: List<Value?> = [], remaining: List<Value> = [] }

// Makes about half of the inputs known.
pub fn Sample.split(edit self, inputs: [Datum]) -> Split {
  var split = Split {}
  for value in to_values(inputs) {
    is_known = @pick([true, false])
    split.known.push(if is_known { value } else { none })
    if not is_known { split.remaining.push(value) }
  }

  split
}

pub fn to_values(data: [Datum]) -> List<Value> { data.map(datum => to_value(datum)) }

pub fn to_value(datum: Datum) -> Value { parser.parse_value(datum.source()) }

// Words an answer as the model does.
pub fn outcome(answer: Answer) -> Text {
  match answer {
    :value(value) => value.source()
    :fault(:overflow) => "failed: overflow"
    :fault(:division_by_zero) => "failed: zero"
    :fault(:empty_list) => "failed: empty"
    :fault(:wrong_type(kind, found)) => "failed: {found.source()} isn't {kind.description}"
    :fault(:raised(value)) => "failed: {value.source()}"
  }
}

pub fn Sample.pick<T: Copy>(edit self, choices: [T]) -> T { choices[@rng.below(choices.size)] }

fn Sample.sort(edit self) -> Sort {
  if @is_about_lists and @rng.chance(0.7) { return @pick([Sort.list, :list, :tree]) }
  @pick([Sort.number, :number, :number, :truth, :truth, :list, :tree, :item])
}

fn Sample.datum(edit self, sort: Sort) -> Datum {
  match sort {
    _ if @rng.chance(0.01) => @text()
    :number if @rng.chance(0.02) => :number(@pick([Int.min_value(), Int.max_value()]))
    :number => :number(@rng.below(7) - 1)
    :truth => :truth(@rng.chance(0.5))
    :list if @is_about_lists => :list([Datum.number(@rng.below(3)), :number(2)])
    :list => :list(List.filled_by(@rng.below(4), at => Datum.number(at + 1)))
    :tree => @tree(3)
    :item => @item(3)
  }
}

// A few are longer than a line.
fn Sample.text(edit self) -> Datum {
  count = if @rng.chance(0.05) { 50 } else { @rng.below(4) }
  :text(List.filled_by(count, _ => @pick(text_pieces)).join(""))
}

fn Sample.tree(edit self, depth: Int) -> Datum {
  count = @rng.below(4)
  :list(List.filled_by(count, _ => @item(depth - 1)))
}

fn Sample.item(edit self, depth: Int) -> Datum {
  if depth > 0 and @rng.chance(0.4) { return @tree(depth) }
  if @rng.chance(0.6) { return @text() }
  sort = @pick([Sort.number, :truth])
  @datum(sort)
}

fn Sample.body(edit self, signature: Signature) -> Term {
  if @rng.chance(0.15) { return @term(signature.sort, signature.parameters, 3, true) }
  is_done: Term = :apply("<=", [:name("n"), :constant(:number(0))])
  base = @term(signature.sort, signature.parameters, 2, false)
  step = @term(signature.sort, signature.parameters, 4, true)
  :apply("if", [is_done, base, step])
}

fn Sample.term(edit self, wanted: Sort, scope: [Variable], depth: Int, may_call: Bool) -> Term {
  sort = if @rng.chance(0.01) { @sort() } else { wanted }
  if depth == 0 or @rng.chance(0.1) {
    fitting = scope.filter(variable => variable.sort == sort)
    if fitting.is_empty() or @rng.chance(0.25) { return :constant(@datum(sort)) }
    return :name(@pick(fitting).name)
  }

  if @rng.chance(0.15) {
    bound = Variable { name: @pick(variable_names[1..]), sort: @sort() }
    value = @term(bound.sort, scope, depth - 1, may_call)
    inner = scope.filter(variable => variable.name != bound.name) + [bound]
    return :bind(bound.name, [value, @term(sort, inner, depth - 1, may_call)])
  }

  callable = @signatures.filter(signature => signature.sort == sort)
  if may_call and not callable.is_empty() and @rng.chance(0.4) {
    callee = @pick(callable)
    var arguments = List<Term>()
    for parameter in callee.parameters {
      arguments.push(@term(parameter.sort, scope, depth - 1, true))
    }

    if @rng.chance(0.9) {
      arguments[0] = :apply("-", [:name("n"), :constant(:number(1))])
    }

    return :apply(callee.name, arguments)
  }

  (name, sorts) = @operator(sort)
  var operands = List<Term>()
  for operand in sorts { operands.push(@term(operand, scope, depth - 1, may_call)) }
  :apply(name, operands)
}

// Returns an operator that gives this sort, and the sorts of its operands.
fn Sample.operator(edit self, sort: Sort) -> (Text, List<Sort>) {
  if @rng.chance(0.15) { return ("if", [:truth, sort, sort]) }
  if @rng.chance(0.01) { return ("fail", [sort]) }
  if @rng.chance(0.02) { return ("later", [sort]) }
  if @is_about_lists and @rng.chance(0.6) { return @list_operator(sort) }
  any_sort = @sort()
  match (sort, @rng.below(6)) {
    (:number, 0) => if @rng.chance(0.5) { ("head", [:list]) } else { ("negate", [:number]) }
    (:number, _) => (@pick(["+", "+", "-", "-", "*", "*", "/", "%"]), [:number, :number])
    (:truth, 0) => (@pick(["is_empty", "is_list", "is_number", "is_text"]), [any_sort])
    (:truth, 1) => (@pick(["==", "!="]), [any_sort, any_sort])
    (:truth, 2) => (@pick(["and", "or"]), [:truth, :truth])
    (:truth, 3) => ("not", [:truth])
    (:truth, _) => (@pick(["<", "<=", ">", ">="]), [:number, :number])
    (:list, 0) => ("tail", [:list])
    (:list, 1) => ("[]", [:number, :number])
    (:list, _) => ("::", [:number, :list])
    // A tree is never put inside itself, since one that doubles at each call can't be compared.
    (:tree, 0) => ("tail", [:tree])
    (:tree, 1 | 2) => ("[]", [:item, :list])
    (:tree, _) => ("::", [@pick([Sort.truth, :list]), :tree])
    (:item, 0) => ("head", [:tree])
    (:item, 1 | 2) => ("::", [:item, :list])
    (:item, _) => ("if", [:truth, :item, :item])
  }
}

fn Sample.list_operator(edit self, sort: Sort) -> (Text, List<Sort>) {
  match (sort, @rng.below(6)) {
    (:number, _) => ("head", [:list])
    (:truth, 0) => ("==", [:tree, :tree])
    (:truth, _) => (@pick(["==", "!="]), [:list, :list])
    (:list, 0) => ("tail", [:list])
    (:list, 1) => ("::", [:number, :list])
    (:list, 2) => ("head", [:tree])
    (:list, _) => ("[]", [:number, :number, :number])
    (:tree, 0) => ("::", [:list, :tree])
    (:tree, _) => ("[]", [:list, :list])
    (:item, _) => ("head", [:tree])
  }
}
