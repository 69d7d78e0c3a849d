# mix

`mix` takes a program in a small functional language and some of its inputs, and prints a program
that needs only the rest. Then it prints the source, annotated with why each delayed expression
couldn't be computed early.

Build it with `stet build -o tmp/mix`.

```
$ tmp/mix specialize examples/power.fun n=3
# power(x, n = 3)
def power(x) = x * (x * x)

# Annotated source: --- is done now, ^^^ waits for run time, ... is never reached.
#
# power, with n known: specialized 4 times
#    1 | def power(x, n) =
#    2 |   if n == 0 then 1
#      |   ^^^^^^^^^^^^^^^^ the branch taken needs the input `x` (3 of 4 times)
#      |      ------ now
#    3 |   else x * power(x, n - 1)
#      |        ^^^^^^^^^^^^^^^^^^^ an operand needs the input `x`
#      |        ^ it needs the input `x`
#      |            ^^^^^^^^^^^^^^^ unfolded, but its result needs the input `x` (2 of 3 times)
#      |                  ^ it needs the input `x`
#      |                     ----- now
```

The annotations are comments, so the whole output can be run. `-q` leaves them out.

```
$ tmp/mix specialize examples/glob.fun 'pattern=["src", "**", "*", "test"]' > tmp/tests.fun
$ tmp/mix run tmp/tests.fun 'path=["src", "net", "tcp", "test"]'
true
```

Specializing an interpreter for a script compiles the script:

```
$ tmp/mix specialize examples/interpreter.fun -q 'script=[["*", "x", ["+", "x", 1]]]'
# interpret(script = [["*", "x", ["+", "x", 1]]], x)
def interpret(x) = x * (x + 1)
```

Both commands start at the file's first function, or at `--entry NAME`. `run --show-steps` says how
much work a run took, and `--max-steps N` stops it. That counts `==` as one step, and printing the
answer as none, so it doesn't bound the time on a huge list.

The exit code is 1 if there's no answer, 2 for a mistake in the program or the command line, and 3 if
the output couldn't be written, or 141 if that's because a pipe was closed.

## The language

A program is a list of functions, each written `def name(a, b) = expression`. `#` starts a comment.
Evaluation is strict and goes from left to right, and types are checked as the program runs.

Constants may be defined anywhere among the functions, as in `def sizes = [1, 2, 4]`. The value is
written as on the command line, with no names or operations. In any function, the name means just what
the value would mean there, unless a parameter or a `let` hides it.

| Kind | Written as |
|-|-|
| Values | 64-bit integers, `true`, `false`, `"text"` (with `\n`, `\t`, `\"` and `\\`), and lists such as `[1, ["a"]]` |
| Forms | `let a = e in e`, `if e then e else e`, `f(e, e)`, `[e, e]` |
| Operators, loosest first | `or`; `and`; `==` `!=` `<` `<=` `>` `>=`; `::`, which puts an item before a list; `+` `-`; `*` `/` `%`; a leading `-` |
| Built-in functions | `not`, `head`, `tail`, `is_empty`, `is_list`, `is_number`, `is_text` |
| `fail(e)` | Stops the program, as overflow, division by zero and a wrong type do |
| `later(e)` | The value of `e`, which the specializer treats as unknown |

## How it decides

- An operation on known values is computed, unless it fails. Then it's kept, to fail at run time.
- A known result doesn't wait for unknown work that comes with it. That work gets a `let`, and is
  still done once and in its order, even if nothing uses it.
- A call is unfolded if each test that it reaches in that function can be decided. Otherwise it
  calls a copy of the function that's specialized for its known arguments.
- A call that would unfold into more than `--unfold-limit` calls (10,000) is left for run time. Its
  copy is still specialized for the known arguments that its recursion doesn't change. There are
  fixed limits on depth and size too, which NOTES.md gives, so a loop of over about 16,000 rounds
  is never unfolded.
- If a function would need more than `--copy-limit` copies (200), the parameter that was the last to
  take a new value is passed at run time instead, and specializing starts again. Of several, it's the
  one that has taken the most values. So a counter gives way, and a state that has run out of new
  values doesn't. That falls short where a state or a setting takes a new value after the counter's
  last: it gives way first, and isn't tried again. A machine that counts its steps and goes one of two
  ways in each may lose its states if it has over 73. Then raise the limit, or start the count at
  `later(0)`.
- A list or a text of over 60 bytes that would be written at two or more places is defined once, after
  the last function, as `constant_1`, `constant_2` and so on. Only whole constants count, and not their
  parts. One that ends a list counts too, as in `x :: constant_1`.

## Operations that change nothing

These are printed as just `e`, whether the 0, 1, `true` or `false` is written, given as an input or
computed early. A `let` that would then only rename a variable goes too.

- `e + 0`, `0 + e` and `e - 0`
- `e * 1`, `1 * e` and `e / 1`
- `e and true`, `e or false` and `if e then true else false`

Each of them also fails if `e` has the wrong type, and the specialized program has to fail just as the
original does. So one only goes if `e` is sure to have the right type, as in `x * y + 0`, or if what's
done next would fail in the same way, as in `(head(x) + 0) % 18`. A plain `x + 0` on an input stays,
since `x` might be a text. NOTES.md says how far `mix` looks to tell those apart.

Nothing else is simplified, so `e * 0` stays, and so does `e * later(1)`, which is printed as `e * 1`. In
the annotated source, an operation that's left out is still marked as waiting.

## Partly known lists

A list with unknown items is partly known if it's made by `[…]`, or by `::` onto a known or partly
known list. So an interpreter that keeps its variables or its stack in a list is compiled away too.

```
def f(n, x) = go(n, [x, 3])
def go(n, s) = if n == 0 then head(s) else go(n - 1, [head(s) * head(tail(s)), head(tail(s))])
```

becomes

```
# f(n, x)
def f(n, x) = go_1(n, x)

# go(n, s = [?, 3])
def go_1(n, s_1) = if n == 0 then s_1 else go_1(n - 1, s_1 * 3)
```

- `head`, `tail` and the `is_` tests on such a list are done now. So are `==` and `!=`, if a length, a
  kind or a known item shows that the sides differ. An item's work may get a `let` called `item`.
- `::` onto an unknown value is wholly unknown. So is `later(…)`, and the result of an `if` or a call
  that's left for run time.
- A list is only built if it's needed whole, and then no more often than the original built it.
- A copy takes each unknown item as a parameter. If it needs the list whole, it's passed that too.
- At the unfolding limit, a partly known list is passed whole if what's known of it differs between
  the first call and the last one that was reached. So it stays partly known if just its unknown items
  change, or if its known ones happen to be back where they started. The copy limit then still applies.
- If it's partly known lists that take a function past `--copy-limit`, the parameter that was the last
  to take a new one gives way, by the same rule. First the known items that keep changing become
  unknown, and a state that's in the same list as a counter may go with it. If that isn't enough, its
  partly known lists are passed whole. So are those of a parameter with over 1,000 unknown items.

## What's proved, and what's tested

src/meaning.stet defines the language. These are proved against it, for every program, choice of
known inputs and limit. They cover the work after the program and its inputs have been read, and before
the result is written out as text.

- If the original ends, with a value or a failure, the specialized program ends in the same way on
  the remaining inputs. If the original runs forever, so does the specialized program. Both hold when
  a limit is reached, too, and where operations that change nothing are left out.
- A call's arguments have the known values and known items that its copy expects.
- A function never gets two copies for the same known values and known items. For a partly known list,
  that relies on equal lists being recorded alike, which is only tested.
- Specializing never runs forever. That covers unfolding, making copies, and starting again after a
  limit is reached.
- If `run` arrives at a value or a failure, it's the one that the language defines.

None of the proofs limits time or memory, or rules out a crash, such as running out of stack on a huge
list. Three things that they rely on are checked each time that `mix` specializes, and it crashes if one
is false: each variable and shared list is in scope where it's used, an argument with known parts takes
no work, and a list that a copy needs whole is found in its argument.

`mix` also reads its whole output back each time, with the named constants and annotations. If that isn't
the specialized program, nothing is printed. It's proved that a text which passes this check ends just
as the original does, and that this text is what `specialize` prints.

The rest is only tested, on examples and on made-up programs. Those are compared with a separate, plain
interpreter (src/model.tests), and with a plain model of what has to wait (src/decisions.tests).

- The parser reads programs and inputs as the language says. Each `NAME=VALUE` reaches its parameter,
  and `--entry` and the other options take effect.
- `run` does arrive at an answer if the program has one, and prints it.
- The output passes its check, unless it nests too deeply. Its entry asks for just the unknown inputs,
  and nothing crashes.
- Just the large constants that would be repeated are named, so none is written twice. Naming changes
  no count of steps, and the output can be specialized again.
- A function gets as many copies as the limit allows, and no more. A counter costs a made-up state
  machine of up to 64 states none of its copies, if they're different parameters.
- The operations, tests and calls that are left are just those that have to wait, in their order, but
  for some that change nothing. A partly known list is only built, or passed whole, where it's needed
  whole. Only examples show which known arguments and items a copy is given, what else gives way at the
  copy limit, and that the limits on size and depth apply.
- An operation that changes nothing is left out if its operand's own operators show its type. Only
  examples show the other ways that one goes, and which `let`s go with it.
- Each delayed expression is shown with a reason. What a reason names does reach that expression, by
  the route that it gives, and the counts are right. Each mark is under its expression.
- The specialized program does no more operations, tests or calls than the original, however often a
  list is needed whole, and has no function that isn't called. `--show-steps` counts `let`s, and each
  item that a copy is passed, so it's usually lower but not always.
- The work of specializing is bounded by the limits. There's a fresh start each time that a parameter
  or some of its items give way, and each call in each copy unfolds up to the limit. So the limits
  multiply, and a program with hundreds of counting loops, or whose copies each run away in different
  calls, can take minutes.
- A known list of millions of items doesn't run specializing out of stack. Passing a large value along
  doesn't make a copy take longer, except that each call takes time for a list's length beyond 100,000.
  Leaving operations out adds little time, even where one function calls 20,000 others.
- Unfolding keeps no memory for the steps that it has finished, apart from the code that it's making.
  Unfoldings of 130,000 to 300,000 calls have to fit in a megabyte. No other use of memory is tested.
