# Reviews

## 2027-01-07, at 9768172

I found no wrong answer. There's one crash, one slow case, and one rule that doesn't hold as it's written.
Times are for `stet build`'s program on four cores, often with other runs beside it.

### What I tried
- 140,000 made-up programs at various limits, against an interpreter of my own: answers, failures, counts
  of work, uncalled functions, and operations that should have gone. 8,000 of them were loops over
  changing, partly known lists. A fifth of the others were specialized a second time.
- For crashes alone, 4,500 with counts around the fixed limits, and 93,000 with odd comments, CR LF, long
  lines or damage.
- A Brainfuck interpreter, an interpreter with 60 loops, merge sort, queens and edit distance. Odd texts
  and numbers as inputs, values five million deep, huge tables, a pipe into itself, and a full disk.

### Bugs
1. **A table of a million items crashes `specialize`.**
   ```
   python3 -c "
   print('def f(i) = at(table, i)')
   print('def at(l, i) = if i == 0 then head(l) else at(tail(l), i - 1)')
   print('def table =', [i % 10 for i in range(1000000)])" > p.fun
   mix specialize p.fun -q
   ```
   It should print a program that looks `i` up at run time, as it does for 760,000 items. No limit on a
   constant's length is given, and rule 3 leaves work past a limit for run time. `run p.fun i=999999`
   prints 9. But `specialize` prints `stopped: Depth … The recursion is too deep`, with exit code 101. So
   it does for a table of 800,000.

2. **One `+ 0` takes a large generated program from under a second to nearly four minutes.**
   ```
   python3 -c "
   n = 20000
   s = ' + '.join('(' + ' + '.join(f'r{j + i}(x)' for i in range(100)) + ')' for j in range(0, n, 100))
   print(f'def score(x) = {s} + other(x) + 0')
   print(f'def other(x) = if x > 0 then 1 else {s}')
   for i in range(n): print(f'def r{i}(x) = if x > {i} then {i} else 2')" > p.fun
   mix specialize p.fun -q
   ```
   Without the `+ 0`, this takes 0.6 s, and it should take about that with it. Nothing is known and no
   limit is reached, so README.md's warning that the limits multiply doesn't apply. It took 220 s, and
   3.5 s with `n = 3000`.

3. **At the unfolding limit, a partly known list that the recursion changes isn't always passed whole.**
   The answers are still right.
   ```
   def f(x) = go(20000, [x, 0])
   def go(n, s) = if n == 0 then head(s) else go(n - 1, [head(s) + 1, 1 - head(tail(s))])
   ```
   Both items change in each round. So by README.md and the ticket, `specialize -q` should give
   `def f(x) = go(20000, [x, 0])`, as it does with `--unfold-limit 9999`. At the default limit it gives
   `def f(x) = go_1(20000, x)`, with copies for `[?, 0]` and `[?, 1]`. A list whose unknown items alone
   change isn't passed whole either, as in README.md's own example with `go(20000, [x, 3])`.

### For the owner to decide
README.md or NOTES.md allows each of these but the last. I tried them, and they could hurt a user.
- **Common programs keep the operations that the ticket wants gone.** `x * k` with `k=1` is still `x * 1`.
  With `w=[2, 1, 3]`, the dot product below keeps `1 * head(v_2)`, and ends in
  `+ (let v_4 = tail(v_3) in 0)`. These are the two open questions in NOTES.md.
  ```
  def dot(w, v) = if is_empty(w) then 0 else head(w) * head(v) + dot(tail(w), tail(v))
  ```
- **There's no budget for the whole job.** 400 counting loops took 76 s. Three searches of one list of
  300,000 words took 51 s. With `--copy-limit 0`, each gave an output of the same size in under a second.
  This one took 52 s and 1.7 GB, to print 1.7 KB:
  ```
  def f(n, x, y) = g(n, x, y, 0, [0, x, y], [x, 2])
  def g(n, x, y, k, s, u) =
    if n <= 0 then n
    else if s == u then
      g(n - 1, x, y, 1 - k, [[0, 1], n, [tail(s), [0, 1]], s], tail(tail(s)) :: tail(tail(s)))
    else [g(n - 1, x, y, 1 - k, [[1, [0, 1], head(s), 0], head(tail(s)), s], u), 1]
  ```
- **A table inside different constants is written out for each.** A loop that returns `[x, i, table]`, for
  50 known values of `i`, turned 129 KB into 7 MB.
- **An unfolding that leaves only `let`s and calls is held until it ends.** With `--unfold-limit 20000000`,
  a one-line program took 1.8 GB, to print 150 bytes.
- **`--max-steps` doesn't stop `==`.** With `--max-steps 10000`, comparing two lists that had been doubled
  60 times was still running after 30 s.
- **A lone CR doesn't end a comment, and there's no warning.** `def f(x) = x # double it`, CR, ` * 2` gives
  4 for `x=4`.
- **`run` cuts the value of a `fail` at 60 bytes, and there's no way to see the rest.**
  `fail(["the order was refused, since the quantity is outside the allowed range", x])` never shows `x`.

## 2027-01-07, at c69f742

A second look at the same code, where the review above didn't go. I found no wrong answer and no crash.
There's one slow case, and one fault in the annotated source. Times are taken as above.

### What I tried
- The annotations of 40,000 made-up programs, at small limits. Nothing that my own interpreter reached was
  marked "never reached" or "never called", no reason named a known input, and no function had too many
  copies.
- The same programs against a build of 9626072, from before the ticket. The annotations and the copies were
  always the same, and so was the code wherever it had none of the ticket's operations.
- Regular expressions, string search, a Turing machine, a register machine, a sorting network, matrices,
  decision trees and a schema check, most of them on both sides of a limit.
- With annotations: 20,000 functions on one line, 30,000 parameters, 300,000 constants and a 10 MB text.
  Also bad options and inputs, and 30 million tail calls, which ran in 14 MB.

### Bugs
1. **Compiling a large script with examples/interpreter.fun takes minutes, though no limit is reached.**
   ```
   python3 -c "
   import json
   def t(d, i):
     if d == 0: return ['+', 'x', i]
     return ['if', ['<', 'x', i], t(d - 1, i - 2 ** (d - 1)), t(d - 1, i + 2 ** (d - 1))]
   print('def f(x) = interpret(rules, x)')
   print('def rules =', json.dumps([t(14, 0)]))" | cat - examples/interpreter.fun > p.fun
   mix specialize p.fun -q --copy-limit 20000
   ```
   This script is a decision tree of 750 KB, and needs one copy for each `if`. It should take a second or
   two: with `evaluate([], head(script), x)` as the body of `interpret`, the very same code is printed in
   1.4 s. But it took 479 s. With 13, 12 and 11 in place of 14, it took 67 s, 15 s and 3.5 s. There's no
   counting loop and nothing runs away, so README.md's warning that the limits multiply doesn't apply.
   At the default limits, passing a table of 50,000 items down through 2,000 functions took 10 s.

2. **From line 10,000 on, the annotations underline the wrong characters.**
   ```
   python3 -c "print('\n' * 9999 + 'def f(k, x) = k * x')" > p.fun
   mix specialize p.fun k=2
   ```
   Each mark should be under its expression, as it is on line 9,999. But each is one column to the left, so
   the marks for `k` and `x` are under spaces. A table with an item on each line is enough to get there.
   ```
   # 10000 | def f(k, x) = k * x
   #      |               ^^^^^ an operand needs the input `x`
   #      |               - now
   #      |                   ^ it needs the input `x`
   ```

### For the owner to decide
The answers are right in the first three, and README.md or NOTES.md can be read to allow them.
- **At the copy limit, a state can give way before the counter that's to blame.** Then both are passed at
  run time, and nothing is specialized. That happens here, but with `% 5`, or with `later(0)` for `count`,
  there's a copy for each state.
  ```
  def f(s) = go(0, 0, s)
  def go(state, count, s) =
    if is_empty(s) then count
    else if head(s) then go(2 * state % 30, count + 1, tail(s))
    else go((2 * state + 1) % 30, count + 1, tail(s))
  ```
- **A helper can lose its copies because of a loop's copies that are then thrown away.** Here
  `clamp(x, 255)` gets no copy, since `top` "varies too much for 200 copies of `clamp`", though the
  remaining program needs just that one. It does get it if the two sides of the `+` are swapped.
  ```
  def f(x) = [clamp(x, 255), sum(0, x)]
  def sum(i, x) = if i > x then 0 else clamp(x, i) + sum(i + 1, x)
  def clamp(x, top) = if x > top then top else x
  ```
- **One long list turns partly known lists off for the whole program.** With an accumulator of 5,000 unknown
  items in another branch, README.md's `go(n, [x, 3])` is no longer specialized. With 3,000, it is.
- **A text with a right-to-left mark (U+200F) is refused,** as "a control character", and has no escape.
  Pasted Hebrew or Arabic may have one. Neither README.md nor NOTES.md says what a text can't hold.
