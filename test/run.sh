#!/bin/sh
# Tests the output and exit codes of the built program, $PROGRAM. It runs in an empty folder.
set -e
set -u
. "$(dirname "$0")/helpers.sh"

cat > model <<'END'
machine Valve {
  clock t
  state open while t <= 2s
  state shut
  open -> shut
}
limit inclusive: never Valve.open and Valve.t > 2s
limit strict: never Valve.open and Valve.t >= 2s
END
expect_exit 0 "$PROGRAM" model --limit inclusive
expect_text out 'proved: inclusive'

expect_exit 1 "$PROGRAM" model
expect_text out 'BROKEN: strict'

expect_exit 3 "$PROGRAM" model --limit inclusive --budget 1
expect_text out 'UNDECIDED: inclusive'

# A proof that can't be printed doesn't count.
if [ -w /dev/full ]; then
  expect_exit 2 sh -c '"$PROGRAM" model --limit inclusive > /dev/full'
  expect_text err 'the output is incomplete'
fi

expect_exit 2 "$PROGRAM" missing
expect_text err 'no such file or folder'

expect_exit 0 "$PROGRAM" --help
expect_text out usage
