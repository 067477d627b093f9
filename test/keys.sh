#!/bin/sh
# A million different keys have to take seconds, and each key's records have to keep their order.
set -eu

# Every paper cites something, and then withdraws that. Without keys, the two would go to different
# shards, and the slow one's citations would come after their withdrawals.
awk 'BEGIN {
  print "0s add a\n0s add b\n0s add c\n0s slow a/1 200ms"
  for (n = 0; n < 1000000; n++) print "0s send any:10.1000/" n " cites " n
  for (n = 0; n < 1000000; n++) print "0s send any:10.1000/" n " withdraws " n
}' > scenario

start=$(date +%s)
"$PROGRAM" feed scenario > feed 2> summary
seconds=$(($(date +%s) - start))
echo "$seconds s for a million keys"
test "$seconds" -lt 60
grep -q 'settled at .* with 2,000,000 records' summary

# The keys took turns, and each withdrawal follows its citation.
awk 'NR == 1 { next }
  $3 != substr("abc", $6 % 3 + 1, 1) || seen[$6]++ != ($5 == "withdraws") { print; exit 1 }
  END { if (NR != 2000001) exit 1 }' feed
