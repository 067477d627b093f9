#!/bin/sh
# Replaces every machine of a shard that holds two million records, on a bad network.
set -eu

cat > scenario <<'END'
replicas 3
0s add a
0s add b
0s stream a 2000000 every 10us
30s isolate a/0
30s stream a 1000 every 0s
31s lose 10%
31s duplicate 10%
31s replace a/0
31s replace a/1
31s replace a/2
32s send a refused
32s send any meanwhile
100s send a last
100s replace a/2
END

status=0
"$PROGRAM" feed scenario > feed 2> summary || status=$?
test "$status" = 5

# The last copying takes over 20s, which would be a stall if it didn't count as progress.
grep -q 'settled at .* with 2,000,002 records' summary
tail -n +2 summary > counts
printf 'citefeed: %s\n' '1 record refused' '1,000 records lost' '1 replacement declined' |
  cmp - counts

# The kept records are at their offsets, and the next one follows with no gap.
awk 'NR == 1 { next }
  $1 != NR - 2 || (NR <= 2000001 && ($4 != $1 || $6 != $1 + 1)) { print; exit 1 }' feed
ending=$(tail -n 2 feed | awk '{ printf "%s %s %s,", $3, $4, $5 }')
test "$ending" = 'b 0 meanwhile,a 2000000 last,'

# The feed is whole while only the last backup has it.
status=0
"$PROGRAM" feed scenario --until 31s > early 2> summary || status=$?
test "$status" = 5
grep -q 'a/0 is still filling' summary
head -n 2000001 feed | cmp - early
