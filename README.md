# mix

A general routine often runs thousands of times with the same configuration. `mix` does that
configuration's share of the work once, in advance. You give it a program in a small functional language
and some of the program's inputs, and it prints a program that needs only the rest. This is called
specializing. Then it prints the source, annotated with why each delayed expression couldn't be computed
early.

## Using it

Build it with `stet build -o tmp/mix`. This specializes a power function for the exponent 3:

```
$ tmp/mix specialize examples/power.fun n=3
# power(x, n = 3)
def power(x) = x * (x * x)

# Annotated source: --- is done now, ^^^ waits for run time, ... is never reached.
#
# power, with n known: specialized 4 times
#    1 | def power(x, n) =
#    2 |   if n == 0 then 1
#      |   ^^^^^^^^^^^^^^^^ the branch taken needs the input `x` (3 of 4 times)
#      |      ------ now
#    3 |   else x * power(x, n - 1)
#      |        ^^^^^^^^^^^^^^^^^^^ an operand needs the input `x`
#      |        ^ it needs the input `x`
#      |            ^^^^^^^^^^^^^^^ unfolded, but its result needs the input `x` (2 of 3 times)
#      |                  ^ it needs the input `x`
#      |                     ----- now
```

The annotations are comments, and `-q` leaves them out. `mix run` runs a program, whether it's yours or
one that `mix specialize` printed. This makes a matcher for one pattern, and then runs it on a path:

```
$ tmp/mix specialize examples/glob.fun 'pattern=["src", "**", "*", "test"]' > tmp/tests.fun
$ tmp/mix run tmp/tests.fun 'path=["src", "net", "tcp", "test"]'
true
```

Specializing an interpreter for a script compiles the script:

```
$ tmp/mix specialize examples/interpreter.fun -q 'script=[["*", "x", ["+", "x", 1]]]'
# interpret(script = [["*", "x", ["+", "x", 1]]], x)
def interpret(x) = x * (x + 1)
```

Both commands start at the file's first function, or at `--entry NAME`. `run --show-steps` says how
much work a run took, and `--max-steps N` stops it. That counts `==` as one step, and printing the
answer as none, so it doesn't bound the time on a huge list.

The exit code is 1 if there's no answer, 2 for a mistake in the program or the command line, and 3 if
the output couldn't be written, or 141 if that's because a pipe was closed.

## The language

A program is a list of functions, each written `def name(a, b) = expression`. `#` starts a comment.
Evaluation is strict and goes from left to right, and types are checked as the program runs.

Constants may be defined anywhere among the functions, as in `def sizes = [1, 2, 4]`. The value is
written as on the command line, with no names or operations. In any function, the name means just what
the value would mean there, unless a parameter or a `let` hides it.

| Kind | Written as |
|-|-|
| Values | 64-bit integers, `true`, `false`, `"text"` (with `\n`, `\t`, `\"` and `\\`), and lists such as `[1, ["a"]]` |
| Forms | `let a = e in e`, `if e then e else e`, `f(e, e)`, `[e, e]` |
| Operators, loosest first | `or`; `and`; `==` `!=` `<` `<=` `>` `>=`; `::`, which puts an item before a list; `+` `-`; `*` `/` `%`; a leading `-` |
| Built-in functions | `not`, `head`, `tail`, `is_empty`, `is_list`, `is_number`, `is_text` |
| `fail(e)` | Stops the program, as overflow, division by zero and a wrong type do |
| `later(e)` | The value of `e`, which the specializer treats as unknown |

Apart from `\n` and `\t`, which are written as escapes, a text can't hold a control character. That
includes the marks that set the direction of writing, such as U+200F, which pasted Hebrew or Arabic may
have.

A failure's message cuts a value short after 60 bytes, and puts `...` in place of the rest. So in
`fail([x, "a long explanation"])`, it's best to put the short part first.

## How it decides

A value is *known* if it can be worked out from the inputs that you gave. An operation on known values
is computed now, unless it fails. Then it's kept, to fail at run time. A call is dealt with in one of
two ways.

- If the test of each `if` that the call reaches in its function is known, the call is *unfolded*. That
  means that it's replaced by the function's body, with whatever is known there computed. Unfolding is
  how `power(x, 3)` became `x * (x * x)`.
- Otherwise it stays a call, but to a *copy* of the function. A copy has the known arguments built in,
  and takes only the others. It gets a name such as `go_1`, and a comment that says what it knows. Calls
  with the same known arguments share one copy.

A known result doesn't wait for unknown work that comes with it. That work gets a `let`, and is still
done once and in its order, even if nothing uses it.

A list or a text of over 60 bytes that would be written at two or more places is defined once, after the
last function, as `constant_1`, `constant_2` and so on. Only whole constants count, and not their parts.
One that ends a list counts too, as in `x :: constant_1`.

### Operations that change nothing

These are printed as just `e`, whether the 0, 1, `true` or `false` is written, given as an input or
computed early. A `let` that would then only rename a variable goes too, and no other does.

- `e + 0`, `0 + e` and `e - 0`
- `e * 1`, `1 * e` and `e / 1`
- `e and true`, `e or false` and `if e then true else false`

Each of them also fails if `e` has the wrong type, and the specialized program has to fail just as the
original does. So one only goes if `e` is sure to have the right type, as in `x * y + 0`, or if what's
done next would fail in the same way, as in `(head(x) + 0) % 18`. A plain `x + 0` on an input stays,
since `x` might be a text. NOTES.md says how far `mix` looks to tell those apart.

Nothing else is simplified, so `e * 0` stays, and so does `e * later(1)`, which is printed as `e * 1`. In
the annotated source, an operation that's left out is still marked as waiting.

### Partly known lists

A list with unknown items is partly known if it's made by `[…]`, or by `::` onto a known or partly
known list. So an interpreter that keeps its variables or its stack in a list is compiled away too.

```
def f(n, x) = go(n, [x, 3])
def go(n, s) = if n == 0 then head(s) else go(n - 1, [head(s) * head(tail(s)), head(tail(s))])
```

becomes

```
# f(n, x)
def f(n, x) = go_1(n, x)

# go(n, s = [?, 3])
def go_1(n, s_1) = if n == 0 then s_1 else go_1(n - 1, s_1 * 3)
```

- `head`, `tail` and the `is_` tests on such a list are done now. So are `==` and `!=`, if a length, a
  kind or a known item shows that the sides differ. An item's work may get a `let` called `item`.
- `::` onto an unknown value is wholly unknown. So is `later(…)`, and the result of an `if` or a call
  that's left for run time.
- A list is only built if it's needed whole, and then no more often than the original built it.
- A copy takes each unknown item as a parameter. If it needs the list whole, it's passed that too.

## Limits

### The unfolding limit

A call that would unfold into more than `--unfold-limit` calls (10,000) is left for run time. Its copy
is still specialized for the known arguments that its recursion doesn't change. A partly known list is
passed whole if what's known of it differs between the first call and the last one that was reached.

There are fixed limits on depth and size too, which NOTES.md gives, so a loop of over about 16,000
rounds is never unfolded.

### The copy limit

A loop with a known counter and an unknown end could need a copy for every count. So if a function would
need more than `--copy-limit` copies (200), one of its parameters *gives way*. That means that the copies
know less about it, and specializing starts again. The parameter is the one that was the last to take a
new value, and of several, the one that has taken the most. So a counter gives way, and a state that has
run out of new values doesn't. There are three ways of giving way:

1. If wholly known values are enough to pass the limit, the parameter is passed at run time.
2. Otherwise it's partly known lists that pass it, and the parameter is chosen by those. The known items
   that keep changing in its lists become unknown.
3. If that isn't enough, its partly known lists are passed whole. So are those of a parameter with over
   1,000 unknown items, whatever the limit is.

This can give up more than it has to, though the answers stay right:

- A state or a setting that takes a new value after the counter's last gives way first, and isn't tried
  again. A machine that counts its steps and goes one of two ways in each may lose its states if it has
  over 73. A state that's in the same list as a counter may go with it, too.
- A helper may lose its copies because of a loop's copies that are then thrown away. If each round of a
  counting loop calls `clamp(x, i)`, that can use up the copies of `clamp`. Then a `clamp(x, 255)`
  elsewhere gets none, even after `i` has given way.

Starting the count at `later(0)` avoids these, and raising the limit may help a machine with many states.

### Time

Each limit applies to one call or one function, and there's no budget for the whole job. Each call in
each copy may unfold up to the limit, and that's done again whenever a parameter gives way. So a program
with hundreds of counting loops, or whose copies each reach the unfolding limit in different calls, can
take minutes. A known list of over 100,000 items also slows each call that it's passed to.

## What's proved, and what's tested

src/meaning.stet defines the language. The following are **proved** against it, for every program,
choice of known inputs and limit. They cover the work after the program and its inputs have been read.

- On the remaining inputs, the specialized program ends just as the original does, with the same value
  or the same failure. If the original runs forever, so does it.
- A function never gets two copies for the same known values and known items. For a partly known list,
  that relies on equal lists being recorded alike, which is only tested.
- Specializing never runs forever, though writing the result out isn't covered by that proof.
- If `run` arrives at a value or a failure, it's the one that the language defines.

Some things are **checked each time** that `mix` specializes. It reads its whole output back, and prints
nothing unless that's the specialized program. It's proved that what it then prints ends just as the
original does. The proofs also rely on a few checks of its own bookkeeping, such as that each variable
is in scope, and it crashes if one fails. No proof rules out a crash, or limits time or memory.

Everything else is **only tested**, on examples and on made-up programs. Those are compared with a
separate, plain interpreter (src/model.tests), and with a plain model of what has to wait
(src/decisions.tests). So these are tested and not proved:

- Programs, inputs and options are read correctly, and `run` does arrive at an answer if there is one.
- All that can be computed early is, and the specialized program does no more work than the original,
  as rule 7 in NOTES.md counts it.
- The limits, the naming of constants and the choice of operations to leave out follow the rules above.
- Each delayed expression is marked in the right place, with a reason that's true.
- Specializing doesn't crash, and copes with very deep programs, tables of millions of items and
  programs of 20,000 functions. A long unfolding keeps no memory for its finished steps, and no other
  use of memory is tested.
