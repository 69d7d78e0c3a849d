# An interpreter for a tiny language. Specializing it for a script compiles that script.
#
# A script is a list of expressions, which are its functions. Each takes one argument, and the first
# is the one to run. An expression is a number, "x" for the argument, or one of these:
#   ["+", a, b]   ["-", a, b]   ["*", a, b]   ["<", a, b]
#   ["if", test, yes, no]
#   ["call", function, argument]
def interpret(script, x) = evaluate(script, head(script), x)

def evaluate(script, term, x) =
  if is_number(term) then term
  else if term == "x" then x
  else if head(term) == "if" then
    if operand(script, term, 1, x) then operand(script, term, 2, x)
    else operand(script, term, 3, x)
  else if head(term) == "call" then
    evaluate(script, item(script, item(term, 1)), operand(script, term, 2, x))
  else apply(head(term), operand(script, term, 1, x), operand(script, term, 2, x))

def operand(script, term, position, x) = evaluate(script, item(term, position), x)

def apply(operator, a, b) =
  if operator == "+" then a + b
  else if operator == "-" then a - b
  else if operator == "*" then a * b
  else if operator == "<" then a < b
  else fail(["unknown operator", operator])

def item(list, position) = if position == 0 then head(list) else item(tail(list), position - 1)
