#!/bin/sh
# Takes a ledger away from the built program, $PROGRAM, on a real disk.
set -eu

fail() { echo "$*"; exit 1; }

# At the usual speed it takes a minute, so it's still going when its ledger is lost.
awk 'BEGIN {
  printf "{\"rheometers\": [\"a\"], \"fixtures\": {\"p\": \"smooth\"}, \"samples\": [{\"name\": \"oil\","
  printf "\"aliquots\": 100, \"tolerance_percent\": 5, \"material\": {\"viscosity\": 100}, \"tests\": ["
  for (i = 0; i < 100; i++)
    printf "%s{\"name\": \"%d\", \"shear_rate\": 1, \"fixtures\": [\"p\"]}", i ? "," : "", i
  print "]}]}"
}' > campaign.json

# Runs $1 before the campaign, and $2 once an aliquot is loaded.
expect_lost() {
  rm -rf lab log
  mkdir lab
  (cd lab && eval "$1")
  "$PROGRAM" campaign.json --ledger lab/ledger > out 2> log &
  pid=$!
  until [ -s log ]; do sleep 0.02; done
  (cd lab && eval "$2")
  code=0
  wait "$pid" || code=$?
  [ "$code" = 3 ] || fail "after $2, it exited with $code"
  grep -q "the ledger can't be written" log || fail "after $2, it gave no warning"
  grep -q '^Tests with a result' out || fail "after $2, it gave no report"
}

expect_lost : 'mv ledger old; cp old ledger'
expect_lost : 'mv ledger old'
expect_lost : 'cp ledger copy; mv -b copy ledger'
expect_lost ': > ledger; ln ledger other' 'rm ledger'
expect_lost 'ln -s real ledger' 'cp real copy; ln -sf copy ledger'
expect_lost : 'cd ..; mv lab old; cp -R old lab'
expect_lost : 'rm ledger; kill "$pid"'
expect_lost : ': > ledger; kill -HUP "$pid"'

# A link that's left alone still works.
ln -s real link
"$PROGRAM" campaign.json --ledger link --speed 1000000 > out 2> log || fail "a link gave $?"
"$PROGRAM" campaign.json --ledger real > again 2> log
[ ! -s log ] && cmp -s out again || fail "the runs weren't saved through the link"
