// Programs as trees. The original and the specialized program are both written with these.
import ./lexer { Span }
import ./operators { Binary, Unary }
import ./residues { Label }
import ./values { Value }

// Every pass over a tree recurses, so this keeps them all on the stack.
pub const max_nesting = 4_000

// A call names its function by its position here.
pub data Program { functions: List<Function> }

pub data Function { name: Text, parameters: List<Text>, body: Expr, span: Span }

pub data Parameter { function: Size, position: Size }

pub data Expr {
  span: Span,
  form: Form,
  label: Frozen<Label>? = none,  // Only the reducer's code has labels.
  was_later: Bool = false,       // Whether it's a constant that `tidy` took out of a `later`.
}

// A variable is the number of its slot. A function's parameters take the first slots, and each
// `let` takes the next one for as long as its body runs.
pub type Form =
  | literal(Value)
  | variable(Size)
  | bind(Frozen<Binder>, value: Frozen<Expr>, body: Frozen<Expr>)
  | branch(condition: Frozen<Expr>, yes: Frozen<Expr>, no: Frozen<Expr>)
  | unary(Unary, Frozen<Expr>)
  | binary(Binary, Frozen<Expr>, Frozen<Expr>)
  | call(function: Size, arguments: Frozen<List<Expr>>)

// What a `let` says of its variable. Each pass shares this, which keeps an `Expr` small.
pub data Binder {
  name: Text,  // This is only a hint for printing.

  // The reducer gives a list's item a `let` before it knows whether the list could be taken apart.
  // If it can't, the `let` is needless. Its body is the `::`, and `tidy` puts its value back there.
  is_needless: Bool = false,
}

pub fn named(name: Str) -> Frozen<Binder> { Frozen.of(Binder { name }) }

pub fn literal(span: Span, value: Value) -> Expr { Expr { span, form: :literal(value) } }

pub fn variable(span: Span, slot: Size) -> Expr { Expr { span, form: :variable(slot) } }

pub fn bind(span: Span, take binder: Frozen<Binder>, take value: Expr, take body: Expr) -> Expr {
  Expr { span, form: :bind(binder, Frozen.of(value), Frozen.of(body)) }
}

pub fn branch(span: Span, take condition: Expr, take yes: Expr, take no: Expr) -> Expr {
  Expr { span, form: :branch(Frozen.of(condition), Frozen.of(yes), Frozen.of(no)) }
}

pub fn unary(span: Span, operator: Unary, take operand: Expr) -> Expr {
  Expr { span, form: :unary(operator, Frozen.of(operand)) }
}

pub fn binary(span: Span, operator: Binary, take left: Expr, take right: Expr) -> Expr {
  Expr { span, form: :binary(operator, Frozen.of(left), Frozen.of(right)) }
}

// A constant before a constant list makes one constant, as it does inside brackets.
pub fn prepend(span: Span, take item: Expr, take list: Expr) -> Expr {
  if item.form is :literal(head) and list.form is :literal(tail) and tail.is_list() {
    return literal(span, values.prepend(head, tail))
  }

  binary(span, :prepend, item, list)
}

pub fn call(span: Span, function: Size, take arguments: List<Expr>) -> Expr {
  Expr { span, form: :call(function, Frozen.of(arguments)) }
}

pub fn Expr.constant(self) -> Value? {
  if @form is :literal(value) { value } else { none }
}

pub fn Expr.children(self) -> List<Expr> {
  match @form {
    :literal(_) | :variable(_) => []
    :bind(_, value, body) => [value.value, body.value]
    :branch(condition, yes, no) => [condition.value, yes.value, no.value]
    :unary(_, operand) => [operand.value]
    :binary(_, left, right) => [left.value, right.value]
    :call(_, arguments) => arguments.value
  }
}

pub fn Expr.nests_within(self, levels: Size) -> Bool {
  levels > 0 and @children().all(child => child.nests_within(levels - 1))
}

// An atom takes no work and can't fail, so it may be copied or dropped.
pub fn Expr.is_atom(self) -> Bool { @form is :literal(_) | :variable(_) }
