#!/bin/sh
# Signals the built program, $PROGRAM, while it makes and prints a report that no pipe can hold.
set -eu

fail() { echo "$*"; exit 1; }

# A command that a script starts with & would otherwise ignore Ctrl-C.
if ! env --default-signal true 2> log; then
  echo "env has no --default-signal" > "$SKIP_FILE"
  exit 0
fi

# Writes a campaign of $1 samples with one test each, and saves its whole report. The tests' long names
# make even a stopped campaign's report 2 MB.
prepare() {
  awk -v samples="$1" 'BEGIN {
    while (length(name) < 2000000 / samples) name = name "t"
    printf "{\"rheometers\": [\"a\"], \"fixtures\": {\"p\": \"smooth\"}, \"samples\": ["
    for (i = 0; i < samples; i++) {
      printf "%s{\"name\": \"s%d\", \"aliquots\": 1, \"tolerance_percent\": 5,", i ? "," : "", i
      printf "\"material\": {\"viscosity\": 100},"
      printf "\"tests\": [{\"name\": \"%s\", \"shear_rate\": 1, \"fixtures\": [\"p\"]}]}\n", name
    }
    print "]}"
  }' > campaign.json
  "$PROGRAM" campaign.json --speed 100000000 > whole 2> log
}

mkfifo pipe

# Starts the campaign at the speed $1, with its report waiting to be read from descriptor 3.
start() {
  rm log
  : > out
  env --default-signal "$PROGRAM" campaign.json --speed "$1" > pipe 2> log &
  pid=$!
  exec 3< pipe
}

# Waits for the report to begin, and reads no more than that.
read_first_line() {
  read -r line <&3
  echo "$line" > out
}

# Reads the rest of the report, and waits for the exit code.
finish() {
  cat <&3 >> out
  code=0
  wait "$pid" || code=$?
}

prepare 20000
start 100000000
read_first_line
kill -TERM "$pid"
finish
[ "$code" = 0 ] && cmp -s out whole || fail "a late signal gave $code and $(wc -c < out) bytes"

start 600
until [ -s log ]; do sleep 0.02; done
kill -TERM "$pid"
read_first_line
kill -HUP "$pid"
finish
[ "$code" = 143 ] && grep -q '^Tests with a result' out || fail "a second signal lost the report"

# Any signal, at any time from the last load to the exit, leaves a report that goes to its last line.
prepare 2500
for signal in INT TERM HUP; do
  for delay in 0 0.005 0.01 0.02 0.04; do
    start 100000000
    cat <&3 > out &
    until tail -n 1 log 2> error | grep -q '^running s2499 '; do sleep 0.005; done
    sleep "$delay"
    kill "-$signal" "$pid" 2> error || true
    code=0
    wait "$pid" || code=$?
    wait
    case "$(tail -n 1 out)" in
      *": 2500 of 2500") [ "$code" = 0 ] && cmp -s out whole ;;
      *": 2499 of 2500") [ "$code" -gt 128 ] ;;
      *) false ;;
    esac || fail "SIG$signal after $delay s gave $code and $(wc -c < out) bytes"
  done
done

# So it does for a reader who is slower than the usual 5 s of grace.
start 100000000
read_first_line
kill -INT "$pid"
sleep 8
finish
[ "$code" = 0 ] && cmp -s out whole || fail "a slow reader got $code and $(wc -c < out) bytes"

# A second Ctrl-C doesn't wait for the reader.
start 100000000
read_first_line
kill -INT "$pid"
sleep 1
kill -INT "$pid"
code=0
wait "$pid" || code=$?
[ "$code" = 130 ] || fail "a second Ctrl-C gave $code"

# A log that nobody reads holds up the campaign, but not its report.
"$PROGRAM" campaign.json --speed 100000000 > out 2> pipe &
pid=$!
exec 3< pipe
read -r line <&3
sleep 1
kill -TERM "$pid"
wait "$pid" || true
grep -q '^Tests with a result' out || fail "an unread log lost the report"
