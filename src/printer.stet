// Writes a program as text that the parser reads back.
import ./constants
import ./layout { Layout, group, indented, line, sequence, text, wrapped }
import ./operators { Binary }
import ./parser { Level, level_of }
import ./syntax { Expr, Function, Program }
import ./values { Value }

// The text of each definition.
pub data Definitions { functions: List<Text>, constants: List<Text> }

// `scope` has the name in each slot. No two are alike, so no variable can be captured.
type Printer {
  program: read Program,
  constant_names: read Map<Text, Text>,  // By each constant's source.
  scope: List<Text>,
  in_scope: Set<Text>,
}

// How an expression is laid out, and how tightly it then binds.
data Phrase { level: Level, layout: Layout }

// A large constant that would be written more than once gets a definition of its own.
pub fn definitions(program: Program) -> Definitions {
  whole = constants.made_whole(program)
  repeated = constants.repeated(whole)
  var names = Map<Text, Text>(), defined = List<Text>()
  for at, name in new_constant_names(whole, repeated.size) {
    names[repeated[at].source()] = name
    defined.push(definition(name, spelled(repeated[at])))
  }

  Definitions {
    functions: whole.functions.map(function => function_source(whole, function, names)),
    constants: defined,
  }
}

pub fn function_source(
  program: Program,
  function: Function,
  constant_names: Map<Text, Text> = Map(),
) -> Text {
  var printer = Printer {
    program,
    constant_names,
    scope: function.parameters,
    in_scope: Set.of(function.parameters),
  }

  header = "{function.name}({function.parameters.join(", ")})"
  definition(header, printer.phrase(function.body).layout)
}

fn definition(header: Str, take body: Layout) -> Text {
  sequence([text("def {header} ="), below(body)]).render()
}

// The first `count` names that no function or variable is printed with.
fn new_constant_names(program: Program, count: Size) -> List<Text> {
  if count == 0 { return [] }
  var taken = Set<Text>()
  for function in program.functions {
    taken.add(function.name)
    taken.extend(function.parameters)
    var in_scope = Set.of(function.parameters)
    add_let_names(function.body, edit in_scope, edit taken)
  }

  candidates = List.filled_by(count + taken.size, at => "constant_{at + 1}")
  copy candidates.filter(name => not taken.has(name))[..count]
}

fn add_let_names(expr: Expr, edit in_scope: Set<Text>, edit taken: Set<Text>) {
  if expr.form is :bind(binder, value, body) {
    add_let_names(value.value, edit in_scope, edit taken)
    name = let_name(binder.name, in_scope)
    taken.add(name)
    in_scope.add(name)
    add_let_names(body.value, edit in_scope, edit taken)
    _ = in_scope.swap_remove(name)
  } else {
    for child in expr.children() { add_let_names(child, edit in_scope, edit taken) }
  }
}

fn let_name(hint: Str, in_scope: Set<Text>) -> Text { free_name(hint, in_scope, 2) }

// Returns `name` if it's free, or else the first free name made by numbering it from `first`.
pub fn free_name(name: Str, taken: Set<Text>, first: Int) -> Text {
  if not taken.has(name) { return name }
  for number in first..=first + taken.size {
    candidate = "{name}_{number}"
    if not taken.has(candidate) { return candidate }
  }

  panic("there are more candidates than names that are taken")
}

// On the same line if it fits, or else indented on the next.
fn below(take inner: Layout) -> Layout { group(indented(sequence([line(), group(inner)]))) }

fn Printer.phrase(edit self, expr: Expr) -> Phrase {
  match expr.form {
    :literal(value) => atom(if @name_of(value) is some(name) { text(name) } else { spelled(value) })
    :variable(slot) => atom(text(@scope[slot]))
    :bind(binder, value, body) => @bind(binder.name, value.value, body.value)
    :branch(condition, yes, no) => @branch(condition.value, yes.value, no.value)
    :unary(:negate, operand) => {
      // Without parentheses, a minus and a number would be read as one negative number.
      negated = if operand.form is :literal(:number(_)) {
        @listed("(", [operand.value], ")")
      } else {
        @operand(operand.value, :negation)
      }

      Phrase { level: :negation, layout: sequence([text("-"), negated]) }
    }
    :unary(operator, operand) => atom(@listed("{operator.spelling}(", [operand.value], ")"))
    :binary(:prepend, _, _) => @list(expr)
    :binary(operator, left, right) => @binary(operator, left.value, right.value)
    :call(function, arguments) =>
      atom(@listed("{@program.functions[function].name}(", arguments.value, ")"))
  }
}

fn atom(take layout: Layout) -> Phrase { Phrase { level: :atom, layout } }

fn Printer.name_of(self, value: Value) -> read Text? {
  if @constant_names.is_empty() { none } else { @constant_names.get(value.source()) }
}

// Writes a constant out in full. Its parts are never named.
fn spelled(value: Value) -> Layout {
  if value.is_list() { enclosed("[", spelled_items(value), "]") } else { text(value.source()) }
}

fn spelled_items(list: Value) -> List<Layout> {
  var items = List<Layout>(), rest = copy list
  while copy rest is :pair(pair) {
    items.push(spelled(pair.head))
    rest = pair.tail
  }

  items
}

// Adds parentheses if the expression binds more loosely than `level`.
fn Printer.operand(edit self, expr: Expr, level: Level) -> Layout {
  phrase = @phrase(expr)
  is_tight = Int(phrase.level) >= Int(level)
  inner = self_contained(phrase)
  if is_tight { inner } else { sequence([text("("), inner, text(")")]) }
}

fn self_contained(take phrase: Phrase) -> Layout {
  if phrase.level is :open { group(indented(phrase.layout)) } else { phrase.layout }
}

fn Printer.listed(edit self, opening: Str, items: [Expr], closing: Str) -> Layout {
  enclosed(opening, items.map(item => @operand(item, :open)), closing)
}

fn enclosed(opening: Str, take items: List<Layout>, closing: Str) -> Layout {
  var parts: List<Layout> = [text(opening)]
  for at, item in take items {
    if at == 0 { parts.push(item) } else { parts.append([text(","), wrapped(item)]) }
  }

  parts.push(text(closing))
  sequence(parts)
}

fn Printer.bind(edit self, hint: Str, value: Expr, body: Expr) -> Phrase {
  bound = below(@phrase(value).layout)
  name = let_name(hint, @in_scope)
  @scope.push(name)
  @in_scope.add(name)
  written = @phrase(body).layout
  _ = @scope.pop()
  _ = @in_scope.swap_remove(name)
  rest = if body.form is :bind(_, _, _) { written } else { group(written) }
  Phrase {
    level: :open,
    layout: sequence([text("let {name} ="), bound, text(" in"), line(), rest]),
  }
}

fn Printer.branch(edit self, condition: Expr, yes: Expr, no: Expr) -> Phrase {
  // An `if` or a `let` reads better after `then` or `else` than in parentheses.
  if no.form is :literal(:truth(false)) and not is_open(yes) {
    return @infix(:both, condition, :comparison, "and", yes, :both)
  }

  if yes.form is :literal(:truth(true)) and not is_open(no) {
    return @infix(:either, condition, :both, "or", no, :either)
  }

  start = sequence([text("if "), @operand(condition, :either), text(" then")])
  middle = sequence([below(@phrase(yes).layout), line(), text("else")])
  otherwise = @phrase(no).layout
  end = if no.form is :branch(_, _, _) {
    sequence([text(" "), otherwise])
  } else {
    below(otherwise)
  }

  Phrase { level: :open, layout: sequence([start, middle, end]) }
}

fn is_open(expr: Expr) -> Bool {
  match expr.form {
    :bind(_, _, _) => true
    :branch(_, yes, no) =>
      yes.form is not :literal(:truth(true)) and no.form is not :literal(:truth(false))
    else => false
  }
}

// A chain of `::` that ends in a constant list is written in brackets, unless that has a name.
fn Printer.list(edit self, list: Expr) -> Phrase {
  var items = List<Expr>(), rest = copy list
  while copy rest.form is :binary(:prepend, item, after) {
    items.push(item.value)
    rest = after.value
  }

  if rest.form is :literal(end) and end.is_list() and @name_of(end) is none {
    var written = items.map(item => @operand(item, :open))
    written.append(spelled_items(end))
    return atom(enclosed("[", written, "]"))
  }

  var parts: List<Layout> = [@operand(items[0], :sum)]
  for operand in items[1..] + [rest] {
    parts.push(wrapped(sequence([text(":: "), @operand(operand, :sum)])))
  }

  Phrase { level: :prepend, layout: sequence(parts) }
}

fn Printer.binary(edit self, operator: Binary, left: Expr, right: Expr) -> Phrase {
  level = level_of(operator)
  tighter = Level.all[Int(level) + 1]
  @infix(
    level,
    left,
    if level is :comparison { tighter } else { level },
    operator.spelling,
    right,
    tighter,
  )
}

fn Printer.infix(
  edit self,
  level: Level,
  left: Expr,
  left_level: Level,
  mark: Str,
  right: Expr,
  right_level: Level,
) -> Phrase {
  first = @operand(left, left_level)
  second = sequence([text("{mark} "), @operand(right, right_level)])
  Phrase { level, layout: sequence([first, wrapped(second)]) }
}
