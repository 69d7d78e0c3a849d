# mix

`mix` takes a program in a small functional language and some of its inputs, and prints a program
that needs only the rest. Then it prints the source, annotated with why each delayed expression
couldn't be computed early.

Build it with `stet build -o tmp/mix`.

```
$ tmp/mix specialize examples/power.fun n=3
# power(x, n = 3)
def power(x) = x * (x * (x * 1))

# Annotated source: --- is done now, ^^^ waits for run time, ... is never reached.
#
# power, with n known: specialized 4 times
#    1 | def power(x, n) =
#    2 |   if n == 0 then 1
#      |   ^^^^^^^^^^^^^^^^ the branch taken needs the input `x` (3 of 4 times)
#      |      ------ now
#    3 |   else x * power(x, n - 1)
#      |        ^^^^^^^^^^^^^^^^^^^ an operand needs the input `x`
#      |        ^ it needs the input `x`
#      |            ^^^^^^^^^^^^^^^ unfolded, but its result needs the input `x` (2 of 3 times)
#      |                  ^ it needs the input `x`
#      |                     ----- now
```

The annotations are comments, so the whole output can be run. `-q` leaves them out.

```
$ tmp/mix specialize examples/glob.fun 'pattern=["src", "**", "*", "test"]' > tmp/tests.fun
$ tmp/mix run tmp/tests.fun 'path=["src", "net", "tcp", "test"]'
true
```

Specializing an interpreter for a script compiles the script:

```
$ tmp/mix specialize examples/interpreter.fun -q 'script=[["*", "x", ["+", "x", 1]]]'
# interpret(script = [["*", "x", ["+", "x", 1]]], x)
def interpret(x) = x * (x + 1)
```

Both commands start at the file's first function, or at `--entry NAME`. `run --show-steps` says how
much work a run took, and `--max-steps N` stops it. The exit code is 1 if there's no answer, 2 for a
mistake in the program or the command line, and 3 if the output couldn't be written.

## The language

A program is a list of functions, each written `def name(a, b) = expression`. `#` starts a comment.
Evaluation is strict and goes from left to right, and types are checked as the program runs.

| Kind | Written as |
|-|-|
| Values | 64-bit integers, `true`, `false`, `"text"` (with `\n`, `\t`, `\"` and `\\`), and lists such as `[1, ["a"]]` |
| Forms | `let a = e in e`, `if e then e else e`, `f(e, e)`, `[e, e]` |
| Operators, loosest first | `or`; `and`; `==` `!=` `<` `<=` `>` `>=`; `::`, which puts an item before a list; `+` `-`; `*` `/` `%`; a leading `-` |
| Built-in functions | `not`, `head`, `tail`, `is_empty`, `is_list`, `is_number`, `is_text` |
| `fail(e)` | Stops the program, as overflow, division by zero and a wrong type do |
| `later(e)` | The value of `e`, which the specializer treats as unknown |

## How it decides

- An operation on known values is computed, unless it fails. Then it's kept, to fail at run time.
- A call is unfolded if each test that it reaches in that function can be decided. Otherwise it
  calls a copy of the function that's specialized for its known arguments.
- A call that would unfold into more than `--unfold-limit` calls (10,000) is left for run time. Its
  copy is still specialized for the known arguments that its recursion doesn't change.
- If a function would need more than `--copy-limit` copies (200), the parameter that varies most is
  passed at run time instead.

## What's proved, and what's tested

src/meaning.stet defines the language. These are proved against it, for every program, choice of
known inputs and limit. They're about the program's tree, after it's parsed and before it's printed.

- If the original ends, with a value or a failure, the specialized program ends in the same way on
  the remaining inputs. If the original runs forever, so does the specialized program. Both hold when
  a limit is reached, too.
- No two functions of the specialized program are copies of the same function for the same known
  values.
- Specializing always comes to an end: unfolding, the making of copies, and the fresh starts after a
  function reaches the copy limit.
- The value or failure that `run` arrives at is the one that the definition gives.

It's checked on every call that the remaining program, as printed, can be parsed.

The rest is only tested, on examples and on made-up programs that are compared with a separate, plain
interpreter:

- Parsing and printing keep a program's meaning.
- What could be computed early is computed, and the limits apply at the numbers given above.
- The specializer doesn't crash.
- Each operation and call that's left is shown with a reason, and the reasons are right.
