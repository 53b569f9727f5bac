#!/bin/sh
# Signals the built program, $PROGRAM, while it makes and prints a report that no pipe can hold.
set -eu

fail() { echo "$*"; exit 1; }

# The tests' long names make even a stopped campaign's report over 2 MB.
awk 'BEGIN {
  printf "{\"rheometers\": [\"a\"], \"fixtures\": {\"p\": \"smooth\"}, \"samples\": ["
  for (i = 0; i < 20000; i++) {
    printf "%s{\"name\": \"s%d\", \"aliquots\": 1, \"tolerance_percent\": 5,", i ? "," : "", i
    printf "\"material\": {\"viscosity\": 100},"
    printf "\"tests\": [{\"name\": \"%080d\", \"shear_rate\": 1, \"fixtures\": [\"p\"]}]}\n", i
  }
  print "]}"
}' > campaign.json
"$PROGRAM" campaign.json --speed 100000000 > whole 2> log
mkfifo pipe

# Starts the campaign at the speed $1, with its report waiting to be read from descriptor 3.
start() {
  rm log
  "$PROGRAM" campaign.json --speed "$1" > pipe 2> log &
  pid=$!
  exec 3< pipe
}

# Waits for the report to begin, and reads no more than that.
read_first_line() {
  read -r line <&3
  echo "$line" > out
}

# Reads the rest of the report, and waits for the exit code.
finish() {
  cat <&3 >> out
  code=0
  wait "$pid" || code=$?
}

start 100000000
read_first_line
kill -TERM "$pid"
finish
[ "$code" = 0 ] && cmp -s out whole || fail "a late signal gave $code and $(wc -c < out) bytes"

start 600
until [ -s log ]; do sleep 0.02; done
kill -TERM "$pid"
read_first_line
kill -HUP "$pid"
finish
[ "$code" = 143 ] && grep -q '^Tests with a result' out || fail "a second signal lost the report"
