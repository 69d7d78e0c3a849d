# Shared by the scripts here, which try the built program, $PROGRAM. Each test writes original.fun,
# and specializes that to remaining.fun. Every test of time is in a script called time_*.sh.

repeat() { awk -v text="$1" -v times="$2" 'BEGIN { while (times-- > 0) printf "%s", text }'; }

# Takes a number of seconds, and then a command. No process in it may compute for longer.
within() { (ulimit -t "$1" && shift && "$@"); }

# Takes any options for specializing.
specialize() { "$PROGRAM" specialize original.fun "$@" > remaining.fun; }

# Takes a value for x, and then any options for specializing.
expect_same_answer() {
  input=$1
  shift
  specialize "$@"
  "$PROGRAM" run original.fun "x=$input" > expected
  "$PROGRAM" run remaining.fun "x=$input" > actual
  cmp expected actual
}
