#!/bin/sh
# Leaving out the operations that change nothing takes only seconds, however large the program is.
set -eu
. "$(dirname "$0")/helpers"

# Thousands of operations that change nothing are left out, and so are their lets.
echo "def f(x) = x $(repeat '* 1 + 0 ' 1990)" > original.fun
expect_same_answer 1 -q
grep -q '^def f(x) = x \* 1$' remaining.fun

echo "def f(x) = let d = -x in $(repeat 'let d = d * 1 + d * 0 in let d = d + 0 in ' 1990) d * d" > original.fun
within 20 expect_same_answer 1 -q
[ "$(grep -c ' \* 1\| + 0' remaining.fun)" = 0 ]

# What a call returns is followed through 20,000 functions, whichever way they call each other.
for last in 'x' '-x'; do
  awk -v last="$last" 'BEGIN {
    print "def f(x) = g0(x) * 1"
    print "def g0(x) = if x > 0 then g1(x - 1) else 0"
    for (i = 1; i < 20000; i++) printf "def g%d(x) = if x > 0 then g%d(x - 1) else if x < 0 then g%d(x) else 0\n", i, i + 1, i - 1
    print "def g20000(x) = if x == 0 then 0 else " last
  }' > original.fun
  within 20 expect_same_answer 15000 -q
  if [ "$last" = x ]; then left='g0(x) * 1'; else left='g0(x)'; fi
  grep -qxF "def f(x) = $left" remaining.fun
done

# Nor does it matter in what order their copies were made. Here that's every other one first.
awk 'BEGIN {
  printf "def f(x) = all("
  for (odd = 0; odd < 2; odd++) for (i = odd; i < 20000; i += 2) printf "g%d(0 * x), ", i
  printf "g0(x) * 1)\ndef all("
  for (i = 0; i < 20000; i++) printf "a%d, ", i
  print "z) = z"
  for (i = 0; i < 20000; i++) printf "def g%d(x) = if x > 0 then g%d(x - 1) else 0\n", i, i + 1
  print "def g20000(x) = if x == 0 then 0 else x"
}' > original.fun
within 20 expect_same_answer 5 -q

# These programs of 20,000 functions end in `+ 0`, and should take about as long as they do without.
# The entry adds up what each small function gives, and then what `other` does. The first argument
# is the body of small function I, in which J is the next. In the second, which is a part of `other`,
# A and B stand for two smaller parts. The third is the smallest part.
check() {
  awk -v small="$1" -v join="$2" -v leaf="$3" '
    function numbered(text, i,    at) {
      while ((at = match(text, /[IJ]/)))
        text = substr(text, 1, at - 1) (i + (substr(text, at, 1) == "J")) substr(text, at + 1)
      return text
    }
    function tree(first, end, join, leaf,    middle, pieces) {
      if (end - first == 1) { printf "%s", numbered(leaf, first); return }
      middle = int((first + end) / 2)
      split(numbered(join, middle), pieces, /[AB]/)
      printf "(%s", pieces[1]; tree(first, middle, join, leaf)
      printf "%s", pieces[2]; tree(middle, end, join, leaf)
      printf "%s)", pieces[3]
    }
    BEGIN {
      printf "def score(x) = "; tree(0, 20000, "A + B", "rI(x)"); print " + other(x) + 0"
      printf "def other(x) = if x > 0 then 1 else "; tree(0, 20000, join, leaf); print ""
      for (i = 0; i < 20000; i++) print numbered("def rI(x) = " small, i)
      print "def r20000(x) = 2"
    }' > original.fun
  within 15 specialize -q
  grep -q ' other(x)$' remaining.fun
}

check 'if x > I then I else 2' 'A + B' 'rI(x)'

# It doesn't matter what the small functions return, or whether they wait for each other. Nor does it
# matter whether `other` adds their results up, tests them, or checks them and then returns them.
for small in 'if x > I then rJ(x) else rJ(-x)' 'if x > I then head(x) else 2' 'x > I or x < 0'; do
  check "$small" 'A + B' '(let a = rI(x) in a * a)'
  check "$small" 'if rI(x) then A else B' 'x'
done

for small in 'if x > I then rJ(x) else rJ(-x)' 'if x > I then head(x) else 2'; do
  check "$small" 'if x < I then A else B' '(let a = rI(x) in if a > 0 then a else 0)'
done

# Or it may return them as they are.
check 'if x > I then I else 2' 'if x < I then A else B' 'rI(x)'
check 'if x > I then rJ(x) else rJ(-x)' 'if x < I then A else B' 'rI(x)'
