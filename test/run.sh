#!/bin/sh
# Runs the built program, $PROGRAM, on the real clock: a large campaign, a signal and a full disk.
set -eu

fail() { echo "$*"; exit 1; }

# Writes a campaign of $1 samples for eight rheometers. Each sample has two tests, which slip on a
# smooth plate, and three aliquots.
write_campaign() {
  awk -v samples="$1" 'BEGIN {
    printf "{\"rheometers\": [\"a\", \"b\", \"c\", \"d\", \"e\", \"f\", \"g\", \"h\"], \"fixtures\": {"
    for (i = 0; i < 6; i++) printf "\"smooth-%d\": \"smooth\", ", i
    printf "\"rough\": \"roughened\"}, \"samples\": ["
    for (i = 0; i < samples; i++) {
      printf "%s{\"name\": \"s%d\", \"aliquots\": 3, \"tolerance_percent\": 5,", i ? "," : "", i
      printf "\"material\": {\"viscosity\": 100, \"slip_length_mm\": 0.5}, \"tests\": ["
      printf "{\"name\": \"picky\", \"shear_rate\": 1, \"fixtures\": [\"smooth-%d\"]},", i % 6
      printf "{\"name\": \"easy\", \"shear_rate\": 9, \"fixtures\": [\"smooth-%d\", \"rough\"]}]}\n", i % 6
    }
    print "]}"
  }' > campaign.json
}

# Only the easy tests can use the roughened plate, so only they get a result.
write_campaign 1000
code=0
"$PROGRAM" campaign.json --speed 1000000 > out 2> log || code=$?
[ "$code" = 1 ] || fail "the large campaign exited with $code"
[ "$(tail -n 1 out)" = "Tests with a result: 1000 of 2000" ] || fail "it ended with: $(tail -n 1 out)"

# A line of the log is "running SAMPLE TEST on RHEOMETER (aliquot N, FIXTURE)".
[ "$(wc -l < log)" -gt 2000 ] || fail "nothing was repeated"
[ -z "$(awk '{ print $2, $7 }' log | sort | uniq -d)" ] || fail "an aliquot was loaded twice"

# The report has a row for each test, each run on a smooth plate and each sample that was used up.
count_rows() { awk -v RS= -F '\n' -v table="$1" 'NR == table { print NF - 2 }' out; }
[ "$(count_rows 1)" = 2000 ] || fail "the report has $(count_rows 1) tests"
[ "$(count_rows 2)" = "$(grep -c smooth log)" ] || fail "the report has $(count_rows 2) slipped runs"
[ "$(count_rows 3)" = "$(grep -c 'aliquot 3,' log)" ] || fail "$(count_rows 3) samples ran out"

# At this speed the campaign takes minutes, so the signal comes while it's running.
"$PROGRAM" campaign.json > out 2> started &
pid=$!
until [ -s started ]; do sleep 0.1; done
kill -TERM "$pid"
code=0
wait "$pid" || code=$?
[ "$code" = 143 ] || fail "a stopped campaign exited with $code"
grep -q 'none (stopped)' out || fail "a stopped campaign has no report"

if [ -w /dev/full ]; then
  write_campaign 1
  code=0
  "$PROGRAM" campaign.json --speed 1000000 > /dev/full 2> log || code=$?
  [ "$code" = 3 ] || fail "a lost report exited with $code"
fi
