# What the scripts share. Each of them runs in an empty folder, with the built program in $PROGRAM.

# expect_exit CODE COMMAND...
# Runs a command, saves what it prints in the files out and err, and checks its exit code. None takes
# more than a few seconds, so one that's still going after a minute is ended, with code 124.
expect_exit() {
  expected_code=$1
  shift
  code=0
  timeout 60 "$@" > out 2> err || code=$?
  if [ "$code" != "$expected_code" ]; then
    echo "$*: expected exit code $expected_code, but got $code: $(head -5 out; cat err)"
    exit 1
  fi
}

# expect_text FILE TEXT
expect_text() {
  grep -qF -- "$2" "$1" || { echo "expected '$2' in $1, which ends: $(tail -6 "$1")"; exit 1; }
}
