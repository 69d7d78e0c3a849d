#!/bin/sh
# Specializes programs that are as deep as is allowed, very large, or endless, with the built
# program, $PROGRAM. Each has to finish, and give the answer that the original gives.
set -eu

repeat() { awk -v text="$1" -v times="$2" 'BEGIN { while (times-- > 0) printf "%s", text }'; }

# Takes a value for x, and then any options for specializing.
expect_same_answer() {
  input=$1
  shift
  "$PROGRAM" specialize original.fun "$@" > remaining.fun
  "$PROGRAM" run original.fun "x=$input" > expected
  "$PROGRAM" run remaining.fun "x=$input" > actual
  cmp expected actual
}

echo "def f(x) = $(repeat 'let x = x + 1 in ' 3990) x" > original.fun
expect_same_answer 1

echo "def f(x) = $(repeat 'if x then ' 3990) 1 $(repeat 'else 2 ' 3990)" > original.fun
expect_same_answer true

echo "def f(x) = $(repeat '[' 3990) x $(repeat ']' 3990)" > original.fun
expect_same_answer 1

echo "def f(x) = $(repeat '[' 7990) 1 $(repeat ']' 7990)" > original.fun
expect_same_answer 1

# The specializer's own stack is deepest in an endless unfolding of a deep body.
cat > original.fun <<END
def f(x) = if x then 0 else forever(x)
def forever(x) = $(repeat 'first(1, 2, ' 3990) forever(x) $(repeat ')' 3990)
def first(a, b, c) = c
END
expect_same_answer true --unfold-limit 1000000000

cat > original.fun <<END
def f(x) = if x then 0 else forever(x)
def forever(x) = $(repeat '- ' 3990) forever(x)
END
expect_same_answer true --unfold-limit 1000000000

echo 'def f(x) = if x then 0 else forever() def forever() = forever()' > original.fun
expect_same_answer true --unfold-limit 1000000000

# A call's arguments don't add to the depth.
cat > original.fun <<END
def f(x) = $(repeat "last($(repeat '1, ' 100)" 3000) x $(repeat ')' 3000)
def last($(seq -s , -f a%g 100), z) = z
END
expect_same_answer 1 -q

# With a `let` for each argument, this would nest 290,000 deep.
cat > original.fun <<END
def f(x) = $(repeat "last($(repeat '-x, ' 100)" 2900) x $(repeat ')' 2900)
def last($(seq -s , -f a%g 100), z) = z
END
expect_same_answer 1 -q

awk 'BEGIN {
  print "def f(x) = g0(x, 3)"
  for (i = 0; i < 20000; i++) printf "def g%d(x, k) = if x > 0 then g%d(x - 1, k) else k + %d\n", i, i + 1, i
  print "def g20000(x, k) = k"
}' > original.fun
expect_same_answer 15000

cat > original.fun <<END
def f(x) = has([$(seq -s , 1 50000)], x)
def has(list, x) = not(is_empty(list)) and (head(list) == x or has(tail(list), x))
END
expect_same_answer 49999

cat > original.fun <<'END'
def f(x) = if x < 0 then ackermann(4, 2) else ackermann(2, x)
def ackermann(m, n) =
  if m == 0 then n + 1
  else if n == 0 then ackermann(m - 1, 1)
  else ackermann(m - 1, ackermann(m, n - 1))
END
expect_same_answer 100

# Both limits are reached together. Following `spin` afresh in each copy would take many minutes.
cat > original.fun <<END
def f(x) = if x then 0 else g(x, [])
def g(x, seen) = $(repeat 'spin(x) + ' 500) g(x, 1 :: seen) + (if x then 1 else 2)
def spin(x) = 1 + spin(x)
END
(ulimit -t 10 && expect_same_answer true)

# Naming a copy doesn't take longer for each one that there already is.
cat > original.fun <<'END'
def f(x) = g(x, 0)
def g(x, i) = if i > x then i else g(x, (i + 1) % 50000)
END
(ulimit -t 10 && expect_same_answer 40000 --copy-limit 50000)
grep -q '^def g_50000(x)' remaining.fun

# Nor does a `let` take longer for each variable that's in scope.
cat > original.fun <<END
def f(x) = $(repeat 'g(x) + ' 200) 0
def g(x) = $(repeat 'let a = 1 in ' 3990) x
END
(ulimit -t 10 && expect_same_answer 1)

# A table of 256 numbers, which is used 64 times, is printed once.
cat > original.fun <<END
def f(x) = go([$(seq -s , 255 -1 0)], 64, x, 0)
def go(table, n, data, h) =
  if n == 0 then h else go(table, n - 1, tail(data), at(table, (h + head(data)) % 256))
def at(l, i) = if i == 0 then head(l) else at(tail(l), i - 1)
END
expect_same_answer "[$(seq -s , 64)]" -q
[ "$(grep -c '\[255, 254' remaining.fun)" = 1 ]

# So is one of 20,000 numbers, which is used 500 times.
echo "def f(x) = [$(repeat 'x == table, ' 500)] def table = [$(seq -s , 20000)]" > original.fun
expect_same_answer 1 -q
[ "$(wc -c < remaining.fun)" -lt 200000 ]

# The deepest constant is named in the deepest code.
cat > original.fun <<END
def deep = $(repeat '[' 7990) 1 $(repeat ']' 7990)
def f(x) = $(repeat '[' 3990) x == deep, x == deep $(repeat ']' 3990)
END
expect_same_answer 1

# Millions of calls are unfolded. src/specializer.tests limits the memory that this may take.
echo 'def fib(n) = if n < 2 then n else fib(n - 1) + fib(n - 2)' > original.fun
"$PROGRAM" specialize original.fun -q --unfold-limit 10000000 n=30 > remaining.fun
printf '# fib(n = 30)\ndef fib() = 832040\n' | cmp - remaining.fun

# The specializer's stack is as deep for an endless list as for the other endless unfoldings.
cat > original.fun <<END
def f(x) = if x then 0 else head(forever(x))
def forever(x) = $(repeat '-x :: ' 3990) forever(x)
END
expect_same_answer true --unfold-limit 1000000000

# It's deepest of all if the last call starts just within the limit on depth.
cat > original.fun <<END
def f(x) = if x then 0 else $(repeat '- ' 2090) forever(x)
def forever(x) = $(repeat '- ' 3990) forever(x)
END
expect_same_answer true -q --unfold-limit 1000000000

# A partly known list may be as long as a known one. It's passed to copies, compared, and built.
long="def grow(n, l) = if n == 0 then l else grow(n - 1, $(repeat '1 :: ' 100) l)
def pick(x, l) = if x > 0 then head(l) else pick(x + 1, l)
def all(x, l) = if x > 0 then l else all(x + 1, l)"

echo "def f(x) = let l = grow(999, [x]) in [pick(x, l), l == 2 :: tail(l)] $long" > original.fun
expect_same_answer 0 -q
grep -q '^def f(x) = \[pick_1(x, x), false\]' remaining.fun

echo "def f(x) = let l = grow(999, [x]) in [all(x, l), l == grow(999, [x])] $long" > original.fun
expect_same_answer 0 -q

# An interpreter with 900 variables is compiled away, and so is its loop's counter.
cat > original.fun <<END
def f(x) = loop(["i", 0] :: variables(900, x))
def variables(n, x) = if n == 0 then [] else [n, x] :: variables(n - 1, x)
def get(k, e) = if head(head(e)) == k then head(tail(head(e))) else get(k, tail(e))
def loop(e) = if get("i", e) > get(1, e) then get("i", e) else loop(["i", get("i", e) + 1] :: tail(e))
END
(ulimit -t 20 && expect_same_answer 5)
grep -q 'if e_1 > e_901 then e_1' remaining.fun

# Thousands of items that take work are taken apart, or put onto a list that's unknown.
echo "def f(x) = head([$(repeat '-x, ' 3990)])" > original.fun
expect_same_answer 1 -q

echo "def f(x) = head($(repeat '-x :: ' 3990) later([]))" > original.fun
expect_same_answer 1 -q

# Thousands of operations that change nothing are left out, and so are their lets.
echo "def f(x) = x $(repeat '* 1 + 0 ' 1990)" > original.fun
expect_same_answer 1 -q
grep -q '^def f(x) = x \* 1$' remaining.fun

echo "def f(x) = let d = -x in $(repeat 'let d = d * 1 + d * 0 in let d = d + 0 in ' 1990) d * d" > original.fun
(ulimit -t 20 && expect_same_answer 1 -q)
[ "$(grep -c ' \* 1\| + 0' remaining.fun)" = 0 ]

# What a call returns is followed through 20,000 functions, whichever way they call each other.
for last in 'x' '-x'; do
  awk -v last="$last" 'BEGIN {
    print "def f(x) = g0(x) * 1"
    print "def g0(x) = if x > 0 then g1(x - 1) else 0"
    for (i = 1; i < 20000; i++) printf "def g%d(x) = if x > 0 then g%d(x - 1) else if x < 0 then g%d(x) else 0\n", i, i + 1, i - 1
    print "def g20000(x) = if x == 0 then 0 else " last
  }' > original.fun
  (ulimit -t 20 && expect_same_answer 15000 -q)
  if [ "$last" = x ]; then left='g0(x) * 1'; else left='g0(x)'; fi
  grep -qxF "def f(x) = $left" remaining.fun
done

# Nor does it matter in what order their copies were made. Here that's every other one first.
awk 'BEGIN {
  printf "def f(x) = all("
  for (odd = 0; odd < 2; odd++) for (i = odd; i < 20000; i += 2) printf "g%d(0 * x), ", i
  printf "g0(x) * 1)\ndef all("
  for (i = 0; i < 20000; i++) printf "a%d, ", i
  print "z) = z"
  for (i = 0; i < 20000; i++) printf "def g%d(x) = if x > 0 then g%d(x - 1) else 0\n", i, i + 1
  print "def g20000(x) = if x == 0 then 0 else x"
}' > original.fun
(ulimit -t 20 && expect_same_answer 5 -q)
