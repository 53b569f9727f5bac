#!/bin/sh
# Runs the built program, $PROGRAM, on the real clock: a large campaign, a signal, a ledger, many named
# aliquots and a full disk.
set -eu

fail() { echo "$*"; exit 1; }

# Writes a campaign of $1 samples for eight rheometers. Each sample has two tests, which slip on a
# smooth plate, and three aliquots.
write_campaign() {
  awk -v samples="$1" 'BEGIN {
    printf "{\"rheometers\": [\"a\", \"b\", \"c\", \"d\", \"e\", \"f\", \"g\", \"h\"], \"fixtures\": {"
    for (i = 0; i < 6; i++) printf "\"smooth-%d\": \"smooth\", ", i
    printf "\"rough\": \"roughened\"}, \"samples\": ["
    for (i = 0; i < samples; i++) {
      printf "%s{\"name\": \"s%d\", \"aliquots\": 3, \"tolerance_percent\": 5,", i ? "," : "", i
      printf "\"material\": {\"viscosity\": 100, \"slip_length_mm\": 0.5}, \"tests\": ["
      printf "{\"name\": \"picky\", \"shear_rate\": 1, \"fixtures\": [\"smooth-%d\"]},", i % 6
      printf "{\"name\": \"easy\", \"shear_rate\": 9, \"fixtures\": [\"smooth-%d\", \"rough\"]}]}\n", i % 6
    }
    print "]}"
  }' > campaign.json
}

# Only the easy tests can use the roughened plate, so only they get a result.
write_campaign 1000
code=0
"$PROGRAM" campaign.json --speed 1000000 > out 2> log || code=$?
[ "$code" = 1 ] || fail "the large campaign exited with $code"
[ "$(tail -n 1 out)" = "Tests with a result: 1000 of 2000" ] || fail "it ended with: $(tail -n 1 out)"

# A line of the log is "running SAMPLE TEST on RHEOMETER (aliquot N, FIXTURE)".
[ "$(wc -l < log)" -gt 2000 ] || fail "nothing was repeated"
[ -z "$(awk '{ print $2, $7 }' log | sort | uniq -d)" ] || fail "an aliquot was loaded twice"

# The report has a row for each test, each run on a smooth plate and each sample that was used up.
count_rows() { awk -v RS= -F '\n' -v table="$1" 'NR == table { print NF - 2 }' out; }
[ "$(count_rows 1)" = 2000 ] || fail "the report has $(count_rows 1) tests"
[ "$(count_rows 2)" = "$(grep -c smooth log)" ] || fail "the report has $(count_rows 2) slipped runs"
[ "$(count_rows 3)" = "$(grep -c 'aliquot 3,' log)" ] || fail "$(count_rows 3) samples ran out"

# At this speed the campaign takes minutes, so the signal comes while it's running.
"$PROGRAM" campaign.json > out 2> started &
pid=$!
until [ -s started ]; do sleep 0.1; done
kill -TERM "$pid"
code=0
wait "$pid" || code=$?
[ "$code" = 143 ] || fail "a stopped campaign exited with $code"
grep -q 'none (stopped)' out || fail "a stopped campaign has no report"

# With a ledger, the same campaign is killed, stopped, runs out of room, and then goes on to its end.
for signal in KILL TERM; do
  "$PROGRAM" campaign.json --ledger lab.ledger --speed 6000 > out 2> "log.$signal" &
  pid=$!
  until [ -f "log.$signal" ] && [ "$(wc -l < "log.$signal")" -gt 20 ]; do sleep 0.1; done
  code=0
  "$PROGRAM" campaign.json --ledger lab.ledger > second 2> log || code=$?
  kill "-$signal" "$pid"
  wait "$pid" || true
  [ "$code" = 2 ] && [ ! -s second ] || fail "a second campaign on the ledger exited with $code"
done

# The limit on a file's size would hold for the report too, so that goes through a pipe.
(
  ulimit -f $(($(wc -c < lab.ledger) / 512 + 20))
  "$PROGRAM" campaign.json --ledger lab.ledger --speed 1000000 2> log.full || echo "exit $?"
) | tail -n 2 > out
grep -q '^Tests with a result' out && grep -qx 'exit 3' out || fail "a full ledger gave: $(cat out)"

"$PROGRAM" campaign.json --ledger lab.ledger --speed 1000000 > out 2> log.last || true
[ "$(count_rows 4)" = 1000 ] || fail "the report says what's left of $(count_rows 4) samples"
! grep -q 'none (stopped)' out || fail "the campaign didn't go on to its end"
[ -z "$(awk '$1 == "running" { print $2, $7 }' log.* | sort | uniq -d)" ] ||
  fail "an aliquot was loaded on two days"

# The picky tests aren't settled, so they're judged afresh. The easy ones are.
"$PROGRAM" campaign.json --ledger lab.ledger > again 2> log || true
easy_rows() { awk '$2 == "easy" { $1 = $1; print }' "$1"; }
[ ! -s log ] && [ "$(easy_rows out)" = "$(easy_rows again)" ] || fail "a finished campaign changed"

# One sample has 2,000 tests. Each odd one names an aliquot, from 1,000 down, so the even ones get
# theirs from 1,001 up.
awk 'BEGIN {
  printf "{\"rheometers\": [\"a\", \"b\"], \"fixtures\": {\"p0\": \"smooth\", \"p1\": \"smooth\"},"
  printf "\"samples\": [{\"name\": \"oil\", \"aliquots\": 1000000000000, \"tolerance_percent\": 5,"
  printf "\"material\": {\"viscosity\": 100}, \"tests\": ["
  for (i = 0; i < 2000; i++) {
    printf "%s{\"name\": \"%d\", \"shear_rate\": 1, \"fixtures\": [\"p%d\"]", i ? "," : "", i, i % 2
    print i % 2 ? ", \"aliquot\": " (1000 - (i - 1) / 2) "}" : "}"
  }
  print "]}]}"
}' > named.json
"$PROGRAM" named.json --speed 1000000 > out 2> log || fail "the named campaign exited with $?"
right=$(awk '$7 + 0 == ($3 % 2 ? 1000 - ($3 - 1) / 2 : 1001 + $3 / 2)' log | wc -l)
[ "$right" -eq 2000 ] || fail "only $right tests ran on the right aliquot"

mkfifo pipe
for ledger in pipe /dev/null .; do
  code=0
  "$PROGRAM" campaign.json --ledger "$ledger" > out 2> log || code=$?
  [ "$code" = 2 ] && [ ! -s out ] || fail "$ledger as a ledger exited with $code"
done

if [ -w /dev/full ]; then
  write_campaign 1
  code=0
  "$PROGRAM" campaign.json --speed 1000000 > /dev/full 2> log || code=$?
  [ "$code" = 3 ] || fail "a lost report exited with $code"
fi
