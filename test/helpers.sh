# How run.sh, large.sh and schedules.sh run the built program, $PROGRAM, and check what it printed.
# Each script runs in an empty folder, and ends at the first check that fails.

# The largest runs take a few seconds. Those that go wrong take a minute or more.
seconds_allowed=40

# The file that gets the program's standard output. Its standard error goes to the file err.
output=out

fail() {
  echo "$title: $1"
  exit 1
}

# run_as TITLE CODE ARGUMENT... runs the program and checks its exit code. If that check or a later
# one fails, its message begins with the title.
run_as() {
  title=$1 expected_code=$2 code=0
  shift 2
  timeout "$seconds_allowed" "$PROGRAM" "$@" > "$output" 2> err || code=$?
  [ "$code" = "$expected_code" ] || fail "expected exit code $expected_code, not $code: $(cat err)"
}

# expect_exit CODE ARGUMENT... takes its title from its arguments.
expect_exit() { run_as "exit $*" "$@"; }

# run_script TITLE runs the script that's on standard input, which has to succeed.
run_script() { run_as "$1" 0 run; }

# expect_text FILE TEXT... checks that the file has each text.
expect_text() {
  file=$1
  shift
  for text in "$@"; do
    grep -qF -- "$text" "$file" || fail "expected '$text' in $file, which begins: $(head "$file")"
  done
}

# expect_count COUNT TEXT checks how many lines of the output have the text.
expect_count() {
  count=$(grep -cF -- "$2" "$output") || true
  [ "$count" = "$1" ] || fail "expected '$2' $1 times, but it's there $count times"
}
