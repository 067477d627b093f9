#!/bin/sh
# Finding a sound shard for `any` has to be cheap, however many shards aren't sound.
set -eu

# A million records arrive at 1,000 shards, while this many of them have a backup down.
milliseconds_with() {
  awk -v broken="$1" 'BEGIN {
    for (n = 0; n < 1000; n++) print "0s add s" n
    for (n = 0; n < broken; n++) print "0s crash s" n "/1"
    print "0s stream any 1000000 every 0s"
  }' > scenario

  start=$(date +%s%N)
  "$PROGRAM" cuts scenario --until 0s > cuts 2> summary
  grep -q "s999 has $2 records waiting" summary || return 1
  echo $((($(date +%s%N) - start) / 1000000))
}

with_none=$(milliseconds_with 0 1,000)
with_most=$(milliseconds_with 999 1,000,000)
with_all=$(milliseconds_with 1000 1,000)
echo "$with_none ms with no shard broken, $with_most ms with all but one, and $with_all ms with all"
test "$with_most" -lt $((5 * with_none + 2000))
test "$with_all" -lt $((5 * with_none + 2000))
