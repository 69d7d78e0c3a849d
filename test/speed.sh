#!/bin/sh
# Specializes large programs that should each take a second or two, with the built program, $PROGRAM.
set -eu

# Takes any options for specializing.
quickly() { (ulimit -t 15 && "$PROGRAM" specialize original.fun -q "$@" > remaining.fun); }

# A script of 750 KB, which is passed to each call of its interpreter, is compiled.
awk 'function tree(depth, i) {
  if (depth == 0) { printf "[\"+\", \"x\", %d]", i; return }
  printf "[\"if\", [\"<\", \"x\", %d], ", i
  tree(depth - 1, i - 2 ^ (depth - 1))
  printf ", "
  tree(depth - 1, i + 2 ^ (depth - 1))
  printf "]"
}
BEGIN { printf "def f(x) = interpret(rules, x)\ndef rules = ["; tree(14, 0); print "]" }' |
  cat - "$(dirname "$0")/../examples/interpreter.fun" > original.fun
quickly --copy-limit 20000
[ "$(grep -c '^def evaluate' remaining.fun)" = 16383 ]
[ "$("$PROGRAM" run remaining.fun x=1000)" = 2001 ]

# No large value makes a copy take longer, whatever it's like and however it's passed along. The
# copies fit within the first limit, and the second makes the counter give way.
numbers="[$(seq -s , 90000)]"
rows="[$(seq -s , -f '[%g, "a", [true]]' 90000)]"
words="\"$(seq -s ' ' 300000)\""
for value in "$numbers" "$rows" "$words"; do
  for passed in 'large' '[large, 1]' '[x, large]' 'x :: listed'; do
    cat > original.fun <<END
def f(x) = let listed = if is_list(large) then large else [large] in go($passed, 0, x)
def go(v, i, x) = if x > i then go(v, (i + 1) % 30000, x - 1) else is_list(v)
def large = $value
END
    quickly --copy-limit 30000
    quickly --copy-limit 29999
  done
done

# Nor does one that's in the same list as the counter that gives way.
cat > original.fun <<END
def f(x) = go([0, x, large], x)
def go(v, x) = if x > head(v) then go(head(v) + 1 :: tail(v), x - 1) else head(v)
def large = $numbers
END
quickly --copy-limit 30000
grep -q '^# go(v = \[?, ?, \[1, 2, 3' remaining.fun

# Nor do values that look alike at both ends.
ends=$(seq -s , 30)
for alike in "\"$ends %g $ends\"" "[$ends, [%g], $ends]"; do
  cat > original.fun <<END
def f(x) = go(all, x)
def go(l, x) = if is_empty(l) or x == 0 then 0 else pick(head(l), x) + go(tail(l), x - 1)
def pick(v, x) = if x > 0 then 1 else is_list(v)
def all = [$(seq -s , -f "$alike" 30000)]
END
  quickly --copy-limit 40000
  grep -q '^def pick_30000(x)' remaining.fun
done
