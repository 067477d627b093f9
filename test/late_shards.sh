#!/bin/sh
# Each new replica learns every earlier cut. That has to be cheap next to committing those cuts, or
# a run whose shards come and go takes time by the cube of their number.
set -eu

# 2,000 shards retire, another gets 5,000 cuts, and then this many more are added.
milliseconds_with() {
  awk -v late="$1" 'BEGIN {
    for (n = 0; n < 2000; n++) print "0s add old" n "\n0s retire old" n
    print "0s add busy\n1s stream busy 5000 every 10ms"
    for (n = 0; n < late; n++) print "51s add new" n
    print "51s send busy last"
  }' > scenario

  start=$(date +%s%N)
  "$PROGRAM" locate scenario 5000 > row 2> summary
  grep -q 'settled at .* with 5,001 records' summary || return 1
  echo $((($(date +%s%N) - start) / 1000000))
}

without=$(milliseconds_with 0)
with=$(milliseconds_with 1000)
echo "$without ms without the late shards, and $with ms with them"
test "$with" -lt $((5 * without + 2000))
