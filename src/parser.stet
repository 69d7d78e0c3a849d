// Reads a program, and resolves its names.
import ./lexer { Span, SyntaxError, Token, nowhere }
import ./operators { Binary, Unary }
import ./syntax { Expr, Function, Program, max_nesting }
import ./values { Value }

// How tightly each kind of expression binds, from the loosest up. `open` is `if` and `let`, which
// run as far to the right as they can.
pub type Level = open | either | both | comparison | prepend | sum | product | negation | atom

pub table level_of(operator: Binary) -> Level {
  :equal or :unequal or :less or :at_most or :greater or :at_least => :comparison
  :prepend                           => :prepend
  :add or :subtract                  => :sum
  :multiply or :divide or :remainder => :product
}

// What a call needs to know about a function, which may be defined further down.
data Header { name: Text, span: Span, parameters: List<Text>, body_at: Size }

type Parser {
  tokens: List<Token>,
  at: Size = 0,
  headers: List<Header> = [],
  functions_by_name: Map<Text, Size> = Map(),
  constants: Map<Text, Value> = Map(),
  scope: List<Text> = [],  // The name in each slot.
  depth: Int = 0,          // How many expressions are being read.
}

pub fn parse_program(source: Str) -> Program {
  var parser = Parser { tokens: lexer.tokens(source) }, functions = List<Function>()
  loop {
    parser.definition()
    if parser.next().kind is :end { break }
  }

  if parser.headers.is_empty() { fail parser.error("there's no function, only constants") }
  for header in copy parser.headers {
    parser.at = header.body_at
    parser.scope = header.parameters
    body = parser.whole_expression()
    if not parser.is_at_end_of_definition() { fail parser.error("expected an operator or `def`") }
    functions.push(Function {
      name: header.name,
      parameters: header.parameters,
      body,
      span: parser.span_from(header.span.start),
    })
  }

  Program { functions }
}

pub fn parse_value(source: Str) -> Value {
  var parser = Parser { tokens: lexer.tokens(source) }
  expr = parser.whole_expression()
  if parser.next().kind is not :end { fail parser.error("expected the end of the value") }
  expr.constant() else fail SyntaxError { message: "expected a constant", at: 0 }
}

fn built_in(name: Str) -> Unary? { Unary.all.first_where(operator => operator.spelling == name) }

fn Parser.next(self) -> read Token { @tokens[@at] }

fn Parser.is_at(self, mark: Str) -> Bool { @next().kind is :mark(found) and found == mark }

fn Parser.is_at_end_of_definition(self) -> Bool { @is_at("def") or @next().kind is :end }

fn Parser.error(self, message: Str) -> SyntaxError {
  SyntaxError { message, at: @next().span.start }
}

fn Parser.span_from(self, start: Size) -> Span { Span { start, end: @tokens[@at - 1].span.end } }

fn Parser.eat(edit self, mark: Str) -> Bool {
  is_there = @is_at(mark)
  if is_there { @at += 1 }
  is_there
}

fn Parser.skip(edit self, mark: Str) {
  if not @eat(mark) { fail @error("expected `{mark}`") }
}

fn Parser.name(edit self) -> Text {
  :name(name) = copy @next().kind else fail @error("expected a name")
  @at += 1
  name
}

// Moves past a comma or the closing mark, and returns whether there's another item to read.
fn Parser.has_item(edit self, closing: Str, items_read: Size) -> Bool {
  if items_read > 0 and not @eat(",") and not @is_at(closing) {
    fail @error("expected `,` or `{closing}`")
  }

  not @eat(closing)
}

// Reads a constant, or a function's header. A body has to wait until every name is known.
fn Parser.definition(edit self) {
  start = @next().span.start
  @skip("def")
  at = @next().span.start
  name = @name()
  if built_in(name) is not none { fail SyntaxError { message: "`{name}` is built in", at } }
  if @functions_by_name.has(name) or @constants.has(name) {
    fail SyntaxError { message: "`{name}` is defined twice", at }
  }

  if @eat("=") {
    value = @constant()
    @constants[name] = value
    return
  }

  if not @eat("(") { fail @error("expected `(` or `=`") }
  var parameters = List<Text>()
  while @has_item(")", parameters.size) {
    if @next().kind is :name(next) and parameters.has(next) {
      fail @error("`{next}` is already a parameter")
    }

    parameters.push(@name())
  }

  @skip("=")
  @functions_by_name[name] = @headers.size
  @headers.push(Header { name, span: @span_from(start), parameters, body_at: @at })
  @skip_definition()
}

fn Parser.skip_definition(edit self) {
  while not @is_at_end_of_definition() { @at += 1 }
}

fn Parser.constant(edit self) -> Value {
  not_constant = @error("expected a constant, with no names or operations")
  start = @at
  @skip_definition()
  if @tokens[start..@at].any(token => token.kind is :name(_)) { fail not_constant }

  @at = start
  value = @whole_expression().constant() else fail not_constant
  if not @is_at_end_of_definition() { fail @error("expected the end of the constant") }
  value
}

// A chain such as `a + b + c` makes the tree deeper without making the parser recurse, so the depth
// is checked in both ways.
fn Parser.whole_expression(edit self) -> Expr {
  too_deep = @error("this nests more than {max_nesting.with_commas()} levels deep")
  expr = @expression(:open) catch TooDeep(_) { fail too_deep }
  if not expr.nests_within(max_nesting) { fail too_deep }
  expr
}

// Reads an expression whose operators bind more tightly than `outer`.
fn Parser.expression(edit self, outer: Level) -> Expr {
  if @depth == 2 * max_nesting { fail TooDeep {} }  // Each level may be in parentheses.
  @depth += 1
  expr = @chain(outer)
  @depth -= 1
  expr
}

fn Parser.chain(edit self, outer: Level) -> Expr {
  start = @next().span.start
  var left = @operand()
  loop {
    if Int(outer) < Int(Level.either) and @eat("or") {
      right = @expression(:open)
      left = syntax.branch(@span_from(start), left, implied(:truth(true)), right)
    } else if Int(outer) < Int(Level.both) and @eat("and") {
      right = @expression(:either)
      left = syntax.branch(@span_from(start), left, right, implied(:truth(false)))
    } else if @binary_operator() is some(operator) and Int(outer) < Int(level_of(operator)) {
      @at += 1
      right = @right_operand(operator)
      left = syntax.binary(@span_from(start), operator, left, right)
    } else {
      return left
    }
  }
}

fn Parser.binary_operator(self) -> Binary? {
  Binary.all.first_where(operator => @is_at(operator.spelling))
}

// `::` groups to the right, arithmetic groups to the left, and comparisons don't group.
fn Parser.right_operand(edit self, operator: Binary) -> Expr {
  level = level_of(operator)
  right = @expression(if level is :prepend { :comparison } else { level })
  if level is :comparison and @binary_operator() is not none {
    fail @error("comparisons don't chain, so join them with `and`")
  }

  right
}

fn Parser.operand(edit self) -> Expr {
  token = copy @next()
  start = token.span.start
  if token.kind is not :end { @at += 1 }
  match token.kind {
    :digits(digits) => @number(start, digits)
    :text(contents) => syntax.literal(token.span, values.text(contents))
    :name(name) => if @eat("(") { @call(start, name) } else { @variable(token.span, name) }
    :mark("true") => syntax.literal(token.span, :truth(true))
    :mark("false") => syntax.literal(token.span, :truth(false))
    :mark("let") => @bind(start)
    :mark("if") => @branch(start)
    :mark("-") => @negation(start)
    :mark("[") => @list(start)
    :mark("(") => {
      inner = @expression(:open)
      @skip(")")
      inner
    }
    :mark(_) | :end => fail SyntaxError { message: "expected an expression", at: start }
  }
}

fn Parser.number(self, start: Size, digits: Str) -> Expr {
  number = digits.to_int()
    else fail SyntaxError { message: "this number doesn't fit in 64 bits", at: start }
  syntax.literal(@span_from(start), :number(number))
}

fn Parser.negation(edit self, start: Size) -> Expr {
  if copy @next().kind is :digits(digits) {
    @at += 1
    return @number(start, "-{digits}")
  }

  // A constant's name stands for its digits, so it makes a negative number too, and not an
  // operation.
  if @next().kind is :name(name)
      and @named_constant(name) is some(:number(number))
      and number >= 0
      and @tokens[@at + 1].kind is not :mark("(") {
    @at += 1
    return syntax.literal(@span_from(start), :number(-number))
  }

  operand = @expression(:negation)
  syntax.unary(@span_from(start), :negate, operand)
}

// Returns none if a parameter or a `let` hides it.
fn Parser.named_constant(self, name: Str) -> Value? {
  value = try @constants.get(name)
  if @scope.any(bound => bound == name) { none } else { value }
}

fn Parser.variable(self, span: Span, name: Str) -> Expr {
  if @named_constant(name) is some(value) { return syntax.literal(span, value) }
  slot = @scope.find_last_where(bound => bound == name)
    else fail SyntaxError { message: "`{name}` isn't a variable here", at: span.start }
  syntax.variable(span, slot)
}

fn Parser.bind(edit self, start: Size) -> Expr {
  name = @name()
  @skip("=")
  value = @expression(:open)
  @skip("in")
  @scope.push(name)
  body = @expression(:open)
  _ = @scope.pop()
  syntax.bind(@span_from(start), syntax.named(name), value, body)
}

fn Parser.branch(edit self, start: Size) -> Expr {
  condition = @expression(:open)
  @skip("then")
  yes = @expression(:open)
  @skip("else")
  no = @expression(:open)
  syntax.branch(@span_from(start), condition, yes, no)
}

fn Parser.items(edit self, closing: Str) -> List<Expr> {
  var items = List<Expr>()
  while @has_item(closing, items.size) { items.push(@expression(:open)) }
  items
}

// `[a, b]` stands for `a :: b :: []`, and a list of constants is a constant.
fn Parser.list(edit self, start: Size) -> Expr {
  items = @items("]")
  var list = implied(:empty)
  for item in reverse items { list = syntax.prepend(nowhere, item, list) }
  Expr { ..list, span: @span_from(start) }
}

fn Parser.call(edit self, at: Size, name: Str) -> Expr {
  arguments = @items(")")
  if built_in(name) is some(operator) {
    [operand] = arguments else fail wrong_count(at, name, 1, arguments.size)
    return syntax.unary(@span_from(at), operator, operand)
  }

  function = @functions_by_name.get(name)
    else fail SyntaxError { message: "there's no function `{name}`", at }
  wanted = @headers[function].parameters.size
  if arguments.size != wanted { fail wrong_count(at, name, wanted, arguments.size) }
  syntax.call(@span_from(at), function, arguments)
}

fn wrong_count(at: Size, name: Str, wanted: Int, given: Int) -> SyntaxError {
  SyntaxError { message: "`{name}` takes {wanted.with_noun("argument")}, not {given}", at }
}

fn implied(value: Value) -> Expr { syntax.literal(nowhere, value) }
