#!/bin/sh
# Runs the built program, $PROGRAM, on models that are large in different ways.
set -e
set -u
. "$(dirname "$0")/helpers.sh"

# Many zones: Fischer's protocol for six machines.
{
  echo 'var owner: 0..6 = 0 limit exclusive: never P1.inside and P2.inside'
  for n in 1 2 3 4 5 6; do
    echo "machine P$n {
      clock t
      state idle state asking while t <= 2s state waiting state inside
      idle -> asking when owner == 0 reset t
      asking -> waiting set owner = $n reset t
      waiting -> asking when owner == 0 reset t
      waiting -> inside when owner == $n and t > 2s
      inside -> idle set owner = 0
    }"
  done
} > model
expect_exit 0 "$PROGRAM" model
expect_text out 'proved: exclusive'

# Many zones in one place, and a trace of 360,000 steps: a fast timer beside a slow one.
cat > model <<'END'
machine Poll { clock t state on while t <= 10ms on -> on when t == 10ms reset t }
machine Wash { clock t state on while t <= 1h state done on -> done when t == 1h }
limit endless: never Wash.done
END
expect_exit 1 "$PROGRAM" model
expect_text out '+0.01s  3600s  Poll: on -> on (line 1), 360000 times'
expect_text out 'Wash.t = 3600s'

# A trace of 360,000 steps that can't be folded, since two take turns.
cat > model <<'END'
machine Pulsator {
  clock t state suck while t <= 10ms state rest while t <= 10ms
  suck -> rest when t == 10ms reset t
  rest -> suck when t == 10ms reset t
}
machine Wash { clock t state on }
limit short: never Wash.t >= 3600.005s
END
expect_exit 1 "$PROGRAM" model
[ "$(grep -c 'Pulsator: ' out)" = 360000 ] || { echo 'expected a row for each step'; exit 1; }

# 360,000 zones that each include the last: the same, but the fast timer may also fire early.
cat > model <<'END'
machine Poll { clock t state on while t <= 10ms on -> on reset t }
machine Wash { clock t state on while t <= 1h state done on -> done when t == 1h }
limit not_early: never Wash.done and Wash.t < 1h
END
expect_exit 0 "$PROGRAM" model
expect_text out 'proved: not_early'

# Many zones in one place, whose clocks jump about from each zone to the next: three plain timers.
cat > model <<'END'
machine Plc { clock t state run while t <= 20ms run -> run when t == 20ms reset t }
machine Pulsator { clock t state on while t <= 1.2s on -> on when t >= 600ms reset t }
machine Meter { clock t state on while t <= 1min on -> on when t >= 30s reset t }
limit on_time: never Meter.t > 1min
END
expect_exit 0 "$PROGRAM" model
expect_text out 'the model is sound'
expect_text out 'proved: on_time'

# A table that's read on each scan, with a row for each minute. None of them is ever taken.
for rows in 12 24; do
  {
    echo 'signal flow, scan
      machine Meter { clock t state on while t <= 10s on -> on when t == 10s send flow reset t }
      machine Plc { clock t state run while t <= 20ms run -> run when t == 20ms send scan reset t }
      machine Vacuum { clock total, quiet state on state off on -> on receive flow reset quiet'
    for n in $(seq 0 $((rows - 1))); do
      echo "on -> off receive scan
        when total >= ${n}min and total < $((n + 1))min and quiet >= $((60 - 48 / rows * n))s"
    done
    echo '} limit stays_on: never Vacuum.off'
  } > model
  expect_exit 0 "$PROGRAM" model
  expect_text out 'proved: stays_on'
done

# A condition with 177,147 cases, none of them within another.
{
  echo 'machine M { clock t0, t1, t2, t3, t4, t5, t6, t7, t8, t9, t10 state a state b a -> b when M.a'
  for n in $(seq 0 10); do echo "and t$n != 1s and t$n != 2s"; done
  echo '}'
} > model
expect_exit 0 "$PROGRAM" model

# A missing timeout that only shows after 180,000 steps.
cat > model <<'END'
signal go
machine Plc { clock t state on while t <= 20ms on -> on when t == 20ms reset t }
machine Wash { clock t state on while t < 1h state done on -> done receive go }
machine Farmer { state away away -> away send go }
END
expect_exit 1 "$PROGRAM" model
expect_text out '+0.019999s  3599.999999s  (time passes)'
expect_text out "The 'while' of Wash.on is running out, and only another machine can let time go on."

# Fine delays: 100,000 of them, each above zero, inside one microsecond.
cat > model <<'END'
var n: 0..100000 = 0
machine M {
  clock t, u state on
  on -> on when t > 0s and u < 1us and n < 100000 set n = n + 1 reset t
}
limit few: never n == 100000
END
expect_exit 1 "$PROGRAM" model
expect_text out 'M.u = 0.0000001s'

# The longest time and the widest range that a model may have.
cat > model <<'END'
var n: -9223372036854775808..9223372036854775807 = 9223372036854775807
machine M { clock t state on on -> on when t > 1000h set n = n + n }
END
expect_exit 1 "$PROGRAM" model
expect_text out '+3600000.001s'
expect_text out 'This would set n to 18446744073709551614'

# The deepest condition that a model may have.
deep='M.t > 1s'
for _ in $(seq 499); do deep="not (M.b or $deep)"; done
echo "machine M { clock t state a state b } limit deep: never not $deep" > model
expect_exit 1 "$PROGRAM" model
expect_text out 'M.t = 1.001s'

# No end in sight: the default budget stops the search, and nothing is proved.
cat > model <<'END'
var n: 0..1000000000 = 0
machine M { state on on -> on when n < 1000000000 set n = n + 1 }
limit far: never n == 1000000000
END
expect_exit 3 "$PROGRAM" model
expect_text out 'UNDECIDED: far (the budget ran out'

# Writes a model in which a 20ms scan goes on while M, with the given body, is waited for.
scanned_wait() {
  cat > model <<END
machine Plc { clock t state on while t <= 20ms on -> on when t == 20ms reset t }
machine M { clock t $1 state done }
limit l: after M.a expect M.done within 1s
END
}

# A worst run of 180,000 steps.
scanned_wait 'state a while t < 1h a -> done'
expect_exit 1 "$PROGRAM" model --worst
expect_text out 'worst: just under 3600s, 3599s too long'
expect_text out '+0.02s   3599.98s   Plc: on -> on (line 1), 179999 times'
expect_text out 'There has been no response for 3599.999s'

# An endless wait whose circle has 180,000 steps.
scanned_wait 'state a while t <= 1h a -> a when t == 1h reset t a -> done'
expect_exit 1 "$PROGRAM" model --worst
expect_text out 'worst: over 1000h'

# An endless wait whose circle only comes after most of the default budget.
scanned_wait 'state a a -> done when t >= 8h'
expect_exit 1 "$PROGRAM" model --worst
expect_text out 'worst: over 1000h'

# A tight limit on a wait that ends, where the search for an endless one uses up its budget.
cat > model <<'END'
signal stop, scan
machine Meter { state flowing state dry  flowing -> dry send stop }
machine Pulsator {
  clock t state suck while t <= 1200ms state rest while t <= 400ms
  suck -> rest when t >= 1200ms reset t
  rest -> suck when t >= 360ms reset t
}
machine Plc { clock t state run while t <= 20ms  run -> run when t >= 10ms send scan reset t }
machine Vacuum { state on state off  on -> off receive scan when Meter.dry and Pulsator.rest }
machine Beat { clock t state on while t <= 500ms  on -> on reset t }
limit stops: after stop expect Vacuum.off within 100ms
END
expect_exit 1 "$PROGRAM" model --worst
expect_text out 'worst: 1.24s, 1.14s too long'
expect_text out 'There has been no response for 1.24s, but one was due within 0.1s.'

# A wait that's too long to measure on the default budget, though its limit is soon broken.
scanned_wait 'state a while t <= 1min state b while t <= 1min a -> b reset t b -> done'
expect_exit 1 "$PROGRAM" model --worst
expect_text out 'BROKEN: l'
expect_text out 'worst: undecided'
