# Shell functions for the scripts that check whole answers of the built program, $PROGRAM.

# Takes the exit code to expect, and then the options.
run() {
  expected_code=$1
  shift
  echo "$*"
  rm -f listing trace
  code=0
  "$PROGRAM" "$@" $common_options --program listing --trace trace > report 2> message || code=$?
  cat message
  [ "$code" = "$expected_code" ] || { echo "exit code $code, and not $expected_code"; exit 1; }
}

# The same, with the report to expect on standard input.
reports() {
  run "$@"
  diff - report
}

# The same, but first it takes the number of taps to expect.
has_taps() {
  taps=$1
  shift
  run "$@"
  grep -qF "Filter: $taps taps" report || { cat report; exit 1; }
}

# Takes what the refusal should say that the filter needs, and then the options.
refused_for() {
  need=$1
  shift
  run 3 "$@"
  grep -qF "needs $need" message
  if [ -s report ] || [ -e listing ] || [ -e trace ]; then
    echo "a refusal left output"
    exit 1
  fi
}

# The same, but it takes just the word that should be named.
refused() {
  bits=$1
  shift
  refused_for "$bits bits" "$@"
}

# The same, but it takes just the memory.
too_big() {
  words=$1
  shift
  refused_for "$words words of memory" "$@"
}
