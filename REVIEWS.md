# Reviews

## 2027-01-07, at 9768172

I found no wrong answer. There's one crash, one slow case, and one rule that doesn't hold as it's written.
Times are for `stet build`'s program on four cores, often with other runs beside it.

### What I tried
- 140,000 made-up programs at various limits, against an interpreter of my own: answers, failures, counts
  of work, uncalled functions, and operations that should have gone. 8,000 of them were loops over
  changing, partly known lists. A fifth of the others were specialized a second time.
- For crashes alone, 4,500 with counts around the fixed limits, and 93,000 with odd comments, CR LF, long
  lines or damage.
- A Brainfuck interpreter, an interpreter with 60 loops, merge sort, queens and edit distance. Odd texts
  and numbers as inputs, values five million deep, huge tables, a pipe into itself, and a full disk.

### Bugs
1. **A table of a million items crashes `specialize`.**
   ```
   python3 -c "
   print('def f(i) = at(table, i)')
   print('def at(l, i) = if i == 0 then head(l) else at(tail(l), i - 1)')
   print('def table =', [i % 10 for i in range(1000000)])" > p.fun
   mix specialize p.fun -q
   ```
   It should print a program that looks `i` up at run time, as it does for 760,000 items. No limit on a
   constant's length is given, and rule 3 leaves work past a limit for run time. `run p.fun i=999999`
   prints 9. But `specialize` prints `stopped: Depth … The recursion is too deep`, with exit code 101. So
   it does for a table of 800,000.

2. **One `+ 0` takes a large generated program from under a second to nearly four minutes.**
   ```
   python3 -c "
   n = 20000
   s = ' + '.join('(' + ' + '.join(f'r{j + i}(x)' for i in range(100)) + ')' for j in range(0, n, 100))
   print(f'def score(x) = {s} + other(x) + 0')
   print(f'def other(x) = if x > 0 then 1 else {s}')
   for i in range(n): print(f'def r{i}(x) = if x > {i} then {i} else 2')" > p.fun
   mix specialize p.fun -q
   ```
   Without the `+ 0`, this takes 0.6 s, and it should take about that with it. Nothing is known and no
   limit is reached, so README.md's warning that the limits multiply doesn't apply. It took 220 s, and
   3.5 s with `n = 3000`.

3. **At the unfolding limit, a partly known list that the recursion changes isn't always passed whole.**
   The answers are still right.
   ```
   def f(x) = go(20000, [x, 0])
   def go(n, s) = if n == 0 then head(s) else go(n - 1, [head(s) + 1, 1 - head(tail(s))])
   ```
   Both items change in each round. So by README.md and the ticket, `specialize -q` should give
   `def f(x) = go(20000, [x, 0])`, as it does with `--unfold-limit 9999`. At the default limit it gives
   `def f(x) = go_1(20000, x)`, with copies for `[?, 0]` and `[?, 1]`. A list whose unknown items alone
   change isn't passed whole either, as in README.md's own example with `go(20000, [x, 3])`.

### For the owner to decide
README.md or NOTES.md allows each of these but the last. I tried them, and they could hurt a user.
- **Common programs keep the operations that the ticket wants gone.** `x * k` with `k=1` is still `x * 1`.
  With `w=[2, 1, 3]`, the dot product below keeps `1 * head(v_2)`, and ends in
  `+ (let v_4 = tail(v_3) in 0)`. These are the two open questions in NOTES.md.
  ```
  def dot(w, v) = if is_empty(w) then 0 else head(w) * head(v) + dot(tail(w), tail(v))
  ```
- **There's no budget for the whole job.** 400 counting loops took 76 s. Three searches of one list of
  300,000 words took 51 s. With `--copy-limit 0`, each gave an output of the same size in under a second.
  This one took 52 s and 1.7 GB, to print 1.7 KB:
  ```
  def f(n, x, y) = g(n, x, y, 0, [0, x, y], [x, 2])
  def g(n, x, y, k, s, u) =
    if n <= 0 then n
    else if s == u then
      g(n - 1, x, y, 1 - k, [[0, 1], n, [tail(s), [0, 1]], s], tail(tail(s)) :: tail(tail(s)))
    else [g(n - 1, x, y, 1 - k, [[1, [0, 1], head(s), 0], head(tail(s)), s], u), 1]
  ```
- **A table inside different constants is written out for each.** A loop that returns `[x, i, table]`, for
  50 known values of `i`, turned 129 KB into 7 MB.
- **An unfolding that leaves only `let`s and calls is held until it ends.** With `--unfold-limit 20000000`,
  a one-line program took 1.8 GB, to print 150 bytes.
- **`--max-steps` doesn't stop `==`.** With `--max-steps 10000`, comparing two lists that had been doubled
  60 times was still running after 30 s.
- **A lone CR doesn't end a comment, and there's no warning.** `def f(x) = x # double it`, CR, ` * 2` gives
  4 for `x=4`.
- **`run` cuts the value of a `fail` at 60 bytes, and there's no way to see the rest.**
  `fail(["the order was refused, since the quantity is outside the allowed range", x])` never shows `x`.
