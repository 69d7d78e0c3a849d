#!/bin/sh
# Programs that have many functions, long lists or long computations are specialized, and still give
# the answer that the original gives.
set -eu
. "$(dirname "$0")/helpers"

# A known value is passed down through 20,000 functions.
awk 'BEGIN {
  print "def f(x) = g0(x, 3)"
  for (i = 0; i < 20000; i++) printf "def g%d(x, k) = if x > 0 then g%d(x - 1, k) else k + %d\n", i, i + 1, i
  print "def g20000(x, k) = k"
}' > original.fun
expect_same_answer 15000

# A search of a long list, and a computation that would take far too long, are left for run time.
cat > original.fun <<END
def f(x) = has([$(seq -s , 1 50000)], x)
def has(list, x) = not(is_empty(list)) and (head(list) == x or has(tail(list), x))
END
expect_same_answer 49999

cat > original.fun <<'END'
def f(x) = if x < 0 then ackermann(4, 2) else ackermann(2, x)
def ackermann(m, n) =
  if m == 0 then n + 1
  else if n == 0 then ackermann(m - 1, 1)
  else ackermann(m - 1, ackermann(m, n - 1))
END
expect_same_answer 100

# Millions of calls are unfolded. src/unfolding.tests limits the memory that this may take.
echo 'def fib(n) = if n < 2 then n else fib(n - 1) + fib(n - 2)' > original.fun
specialize -q --unfold-limit 10000000 n=30
printf '# fib(n = 30)\ndef fib() = 832040\n' | cmp - remaining.fun

# A table of 256 numbers, which is used 64 times, is printed once.
cat > original.fun <<END
def f(x) = go([$(seq -s , 255 -1 0)], 64, x, 0)
def go(table, n, data, h) =
  if n == 0 then h else go(table, n - 1, tail(data), at(table, (h + head(data)) % 256))
def at(l, i) = if i == 0 then head(l) else at(tail(l), i - 1)
END
expect_same_answer "[$(seq -s , 64)]" -q
[ "$(grep -c '\[255, 254' remaining.fun)" = 1 ]

# So is one of 20,000 numbers, which is used 500 times.
echo "def f(x) = [$(repeat 'x == table, ' 500)] def table = [$(seq -s , 20000)]" > original.fun
expect_same_answer 1 -q
[ "$(wc -c < remaining.fun)" -lt 200000 ]

# A partly known list may be as long as a known one. It's passed to copies, compared, and built.
long="def grow(n, l) = if n == 0 then l else grow(n - 1, $(repeat '1 :: ' 100) l)
def pick(x, l) = if x > 0 then head(l) else pick(x + 1, l)
def all(x, l) = if x > 0 then l else all(x + 1, l)"

echo "def f(x) = let l = grow(999, [x]) in [pick(x, l), l == 2 :: tail(l)] $long" > original.fun
expect_same_answer 0 -q
grep -q '^def f(x) = \[pick_1(x, x), false\]' remaining.fun

echo "def f(x) = let l = grow(999, [x]) in [all(x, l), l == grow(999, [x])] $long" > original.fun
expect_same_answer 0 -q
