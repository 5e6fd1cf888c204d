# Shell functions for the scripts that check the answers of the built program, $PROGRAM. Each script
# starts in an empty folder. A run leaves its standard output in the file `report`, and its standard
# error in `message`.

# exits CODE OPTION...
# Runs the program with just those options, and checks its exit code.
exits() {
  expected_code=$1
  shift
  echo "$*"
  rm -f listing trace
  code=0
  "$PROGRAM" "$@" > report 2> message || code=$?
  cat message
  [ "$code" = "$expected_code" ] || fail "exit code $code, and not $expected_code"
}

# saves CODE OPTION...
# Also asks for the program and the trace, in the files `listing` and `trace`.
saves() {
  exits "$@" --program listing --trace trace
}

# reports CODE OPTION... < REPORT
# Also checks the whole report.
reports() {
  saves "$@"
  diff - report
}

# refuses NEED OPTION...
# Checks the whole message of a refusal, in which NEED follows "the filter needs".
refuses() {
  need=$1
  shift
  saves 3 "$@"
  echo "shiftadd: refused: the filter needs $need" | diff - message
  left_nothing
}

# contains FILE PHRASE
contains() {
  grep -qF -- "$2" "$1" || fail "no '$2' in the $1: $(cat "$1")"
}

# Checks that the last run printed no report, and left no file, not even a hidden one.
left_nothing() {
  [ ! -s report ] || fail "it printed a report: $(cat report)"
  others=$(ls -A | grep -vx -e report -e message) || true
  [ -z "$others" ] || fail "it left $others"
}

fail() {
  echo "$1"
  exit 1
}
