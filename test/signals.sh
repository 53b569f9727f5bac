#!/bin/sh
# Signals the built program, $PROGRAM, while it makes and prints a report that no pipe can hold.
set -eu

fail() { echo "$*"; exit 1; }

# A command that a script starts with & would otherwise ignore Ctrl-C.
if ! env --default-signal true 2> log; then
  echo "env has no --default-signal" > "$SKIP_FILE"
  exit 0
fi

# The tests' long names make even a stopped campaign's report over 2 MB.
awk 'BEGIN {
  printf "{\"rheometers\": [\"a\"], \"fixtures\": {\"p\": \"smooth\"}, \"samples\": ["
  for (i = 0; i < 20000; i++) {
    printf "%s{\"name\": \"s%d\", \"aliquots\": 1, \"tolerance_percent\": 5,", i ? "," : "", i
    printf "\"material\": {\"viscosity\": 100},"
    printf "\"tests\": [{\"name\": \"%080d\", \"shear_rate\": 1, \"fixtures\": [\"p\"]}]}\n", i
  }
  print "]}"
}' > campaign.json
"$PROGRAM" campaign.json --speed 100000000 > whole 2> log
mkfifo pipe

# Starts the campaign at the speed $1, with its report waiting to be read from descriptor 3.
start() {
  rm log
  : > out
  env --default-signal "$PROGRAM" campaign.json --speed "$1" > pipe 2> log &
  pid=$!
  exec 3< pipe
}

# Waits for the report to begin, and reads no more than that.
read_first_line() {
  read -r line <&3
  echo "$line" > out
}

# Reads the rest of the report, and waits for the exit code.
finish() {
  cat <&3 >> out
  code=0
  wait "$pid" || code=$?
}

start 100000000
read_first_line
kill -TERM "$pid"
finish
[ "$code" = 0 ] && cmp -s out whole || fail "a late signal gave $code and $(wc -c < out) bytes"

start 600
until [ -s log ]; do sleep 0.02; done
kill -TERM "$pid"
read_first_line
kill -HUP "$pid"
finish
[ "$code" = 143 ] && grep -q '^Tests with a result' out || fail "a second signal lost the report"

# Any signal, at any time from the last load to the exit, leaves a report that goes to its last line.
for signal in INT TERM HUP; do
  for delay in 0 0.01 0.02 0.04 0.08; do
    start 100000000
    cat <&3 > out &
    until tail -n 1 log 2> error | grep -q '^running s19999 '; do sleep 0.005; done
    sleep "$delay"
    kill "-$signal" "$pid" 2> error || true
    code=0
    wait "$pid" || code=$?
    wait
    case "$(tail -n 1 out)" in
      *": 20000 of 20000") [ "$code" = 0 ] && cmp -s out whole ;;
      *": 19999 of 20000") [ "$code" -gt 128 ] ;;
      *) false ;;
    esac || fail "SIG$signal after $delay s gave $code and $(wc -c < out) bytes"
  done
done

# So it does for a reader who is slower than the usual 5 s of grace.
start 100000000
read_first_line
kill -INT "$pid"
sleep 8
finish
[ "$code" = 0 ] && cmp -s out whole || fail "a slow reader got $code and $(wc -c < out) bytes"
