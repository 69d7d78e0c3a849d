#!/bin/sh
# Specializes programs of 20,000 functions that end in `+ 0`, with the built program, $PROGRAM. Each
# should take a second or two, as it does without that.
set -eu

# The entry adds up what each small function gives, and then what `other` does. The first argument
# is the body of small function I, in which J is the next. In the second, which is a part of `other`,
# A and B stand for two smaller parts. The third is the smallest part.
check() {
  awk -v small="$1" -v join="$2" -v leaf="$3" '
    function numbered(text, i,    at) {
      while ((at = match(text, /[IJ]/)))
        text = substr(text, 1, at - 1) (i + (substr(text, at, 1) == "J")) substr(text, at + 1)
      return text
    }
    function tree(first, end, join, leaf,    middle, pieces) {
      if (end - first == 1) { printf "%s", numbered(leaf, first); return }
      middle = int((first + end) / 2)
      split(numbered(join, middle), pieces, /[AB]/)
      printf "(%s", pieces[1]; tree(first, middle, join, leaf)
      printf "%s", pieces[2]; tree(middle, end, join, leaf)
      printf "%s)", pieces[3]
    }
    BEGIN {
      printf "def score(x) = "; tree(0, 20000, "A + B", "rI(x)"); print " + other(x) + 0"
      printf "def other(x) = if x > 0 then 1 else "; tree(0, 20000, join, leaf); print ""
      for (i = 0; i < 20000; i++) print numbered("def rI(x) = " small, i)
      print "def r20000(x) = 2"
    }' > original.fun
  (ulimit -t 15 && "$PROGRAM" specialize original.fun -q > remaining.fun)
  grep -q ' other(x)$' remaining.fun
}

check 'if x > I then I else 2' 'A + B' 'rI(x)'

# It doesn't matter what the small functions return, or whether they wait for each other. Nor does it
# matter whether `other` adds their results up, tests them, or checks them and then returns them.
for small in 'if x > I then rJ(x) else rJ(-x)' 'if x > I then head(x) else 2' 'x > I or x < 0'; do
  check "$small" 'A + B' '(let a = rI(x) in a * a)'
  check "$small" 'if rI(x) then A else B' 'x'
done

for small in 'if x > I then rJ(x) else rJ(-x)' 'if x > I then head(x) else 2'; do
  check "$small" 'if x < I then A else B' '(let a = rI(x) in if a > 0 then a else 0)'
done

# Or it may return them as they are.
check 'if x > I then I else 2' 'if x < I then A else B' 'rI(x)'
check 'if x > I then rJ(x) else rJ(-x)' 'if x < I then A else B' 'rI(x)'
