#!/bin/sh
# Specializing takes only seconds where it reaches its limits, or makes very many copies or `let`s.
set -eu
. "$(dirname "$0")/helpers"

# Both limits are reached together. Following `spin` afresh in each copy would take many minutes.
cat > original.fun <<END
def f(x) = if x then 0 else g(x, [])
def g(x, seen) = $(repeat 'spin(x) + ' 500) g(x, 1 :: seen) + (if x then 1 else 2)
def spin(x) = 1 + spin(x)
END
within 10 expect_same_answer true

# Naming a copy doesn't take longer for each one that there already is.
cat > original.fun <<'END'
def f(x) = g(x, 0)
def g(x, i) = if i > x then i else g(x, (i + 1) % 50000)
END
within 10 expect_same_answer 40000 --copy-limit 50000
grep -q '^def g_50000(x)' remaining.fun

# Nor does a `let` take longer for each variable that's in scope.
cat > original.fun <<END
def f(x) = $(repeat 'g(x) + ' 200) 0
def g(x) = $(repeat 'let a = 1 in ' 3990) x
END
within 10 expect_same_answer 1

# An interpreter with 900 variables is compiled away, and so is its loop's counter.
cat > original.fun <<END
def f(x) = loop(["i", 0] :: variables(900, x))
def variables(n, x) = if n == 0 then [] else [n, x] :: variables(n - 1, x)
def get(k, e) = if head(head(e)) == k then head(tail(head(e))) else get(k, tail(e))
def loop(e) = if get("i", e) > get(1, e) then get("i", e) else loop(["i", get("i", e) + 1] :: tail(e))
END
within 20 expect_same_answer 5
grep -q 'if e_1 > e_901 then e_1' remaining.fun
