// Writes a program as text that the parser reads back.
import ./layout { Layout, group, indented, line, sequence, text, wrapped }
import ./operators { Binary }
import ./parser { Level, level_of }
import ./syntax { Expr, Function, Program }

// `scope` has the name in each slot. No two are alike, so no variable can be captured.
type Printer { program: read Program, scope: List<Text>, in_scope: Set<Text> }

// How an expression is laid out, and how tightly it then binds.
data Phrase { level: Level, layout: Layout }

pub fn function_source(program: Program, function: Function) -> Text {
  var printer = Printer {
    program,
    scope: function.parameters,
    in_scope: Set.of(function.parameters),
  }

  header = text("def {function.name}({function.parameters.join(", ")}) =")
  sequence([header, below(printer.phrase(function.body).layout)]).render()
}

// Returns `name` if it's free, or else the first free name made by numbering it from `first`.
pub fn free_name(name: Str, taken: Set<Text>, first: Int) -> Text {
  if not taken.has(name) { return name }
  for number in first..=first + taken.size {
    candidate = "{name}_{number}"
    if not taken.has(candidate) { return candidate }
  }

  panic("there are more candidates than names that are taken")
}

// On the same line if it fits, or else indented on the next.
fn below(take inner: Layout) -> Layout { group(indented(sequence([line(), group(inner)]))) }

fn Printer.phrase(edit self, expr: Expr) -> Phrase {
  match expr.form {
    :literal(:pair(_)) | :binary(:prepend, _, _) => @list(expr)
    :literal(value) => atom(text(value.source()))
    :variable(slot) => atom(text(@scope[slot]))
    :bind(hint, value, body) => @bind(hint, value.value, body.value)
    :branch(condition, yes, no) => @branch(condition.value, yes.value, no.value)
    :unary(:negate, operand) => {
      // Without parentheses, a minus and a number would be read as one negative number.
      negated = if operand.form is :literal(:number(_)) {
        @listed("(", [operand.value], ")")
      } else {
        @operand(operand.value, :negation)
      }

      Phrase { level: :negation, layout: sequence([text("-"), negated]) }
    }
    :unary(operator, operand) => atom(@listed("{operator.spelling}(", [operand.value], ")"))
    :binary(operator, left, right) => @binary(operator, left.value, right.value)
    :call(function, arguments) =>
      atom(@listed("{@program.functions[function].name}(", arguments.value, ")"))
  }
}

fn atom(take layout: Layout) -> Phrase { Phrase { level: :atom, layout } }

// Adds parentheses if the expression binds more loosely than `level`.
fn Printer.operand(edit self, expr: Expr, level: Level) -> Layout {
  phrase = @phrase(expr)
  is_tight = Int(phrase.level) >= Int(level)
  inner = self_contained(phrase)
  if is_tight { inner } else { sequence([text("("), inner, text(")")]) }
}

fn self_contained(take phrase: Phrase) -> Layout {
  if phrase.level is :open { group(indented(phrase.layout)) } else { phrase.layout }
}

fn Printer.listed(edit self, opening: Str, items: [Expr], closing: Str) -> Layout {
  var parts: List<Layout> = [text(opening)]
  for at, item in items {
    written = @operand(item, :open)
    if at == 0 { parts.push(written) } else { parts.append([text(","), wrapped(written)]) }
  }

  parts.push(text(closing))
  sequence(parts)
}

fn Printer.bind(edit self, hint: Str, value: Expr, body: Expr) -> Phrase {
  bound = below(@phrase(value).layout)
  name = free_name(hint, @in_scope, 2)
  @scope.push(name)
  @in_scope.add(name)
  written = @phrase(body).layout
  _ = @scope.pop()
  _ = @in_scope.swap_remove(name)
  rest = if body.form is :bind(_, _, _) { written } else { group(written) }
  Phrase {
    level: :open,
    layout: sequence([text("let {name} ="), bound, text(" in"), line(), rest]),
  }
}

fn Printer.branch(edit self, condition: Expr, yes: Expr, no: Expr) -> Phrase {
  // An `if` or a `let` reads better after `then` or `else` than in parentheses.
  if no.form is :literal(:truth(false)) and not is_open(yes) {
    return @infix(:both, condition, :comparison, "and", yes, :both)
  }

  if yes.form is :literal(:truth(true)) and not is_open(no) {
    return @infix(:either, condition, :both, "or", no, :either)
  }

  start = sequence([text("if "), @operand(condition, :either), text(" then")])
  middle = sequence([below(@phrase(yes).layout), line(), text("else")])
  otherwise = @phrase(no).layout
  end = if no.form is :branch(_, _, _) {
    sequence([text(" "), otherwise])
  } else {
    below(otherwise)
  }

  Phrase { level: :open, layout: sequence([start, middle, end]) }
}

fn is_open(expr: Expr) -> Bool {
  match expr.form {
    :bind(_, _, _) => true
    :branch(_, yes, no) =>
      yes.form is not :literal(:truth(true)) and no.form is not :literal(:truth(false))
    else => false
  }
}

// A chain of `::` that ends in a constant list is written in brackets.
fn Printer.list(edit self, list: Expr) -> Phrase {
  var items = List<Expr>(), rest = copy list
  while split_first(rest) is some((item, after)) {
    items.push(item)
    rest = after
  }

  if rest.form is :literal(:empty) { return atom(@listed("[", items, "]")) }
  var parts: List<Layout> = [@operand(items[0], :sum)]
  for operand in items[1..] + [rest] {
    parts.push(wrapped(sequence([text(":: "), @operand(operand, :sum)])))
  }

  Phrase { level: :prepend, layout: sequence(parts) }
}

fn split_first(list: Expr) -> (Expr, Expr)? {
  match list.form {
    :binary(:prepend, item, rest) => (item.value, rest.value)
    :literal(:pair(pair)) =>
      (syntax.literal(list.span, pair.head), syntax.literal(list.span, pair.tail))
    else => none
  }
}

fn Printer.binary(edit self, operator: Binary, left: Expr, right: Expr) -> Phrase {
  level = level_of(operator)
  tighter = Level.all[Int(level) + 1]
  @infix(
    level,
    left,
    if level is :comparison { tighter } else { level },
    operator.spelling,
    right,
    tighter,
  )
}

fn Printer.infix(
  edit self,
  level: Level,
  left: Expr,
  left_level: Level,
  mark: Str,
  right: Expr,
  right_level: Level,
) -> Phrase {
  first = @operand(left, left_level)
  second = sequence([text("{mark} "), @operand(right, right_level)])
  Phrase { level, layout: sequence([first, wrapped(second)]) }
}
