#!/bin/sh
# Runs the built program, $PROGRAM, on a large and troubled scenario, and checks its feed with awk.
set -eu

cat > scenario <<'END'
voters 5
replicas 3
0s add a
0s add b
0s add c
0s lose 10%
0s duplicate 10%
0s jitter 20ms
0s stream any 200000 every 100us
2s slow b/1 100ms
4s crash voter/4
5s add d
7s isolate voter/3
8s retire a
9s crash c/2
11s restart voter
13s restart c/2
15s reconnect voter/3
END

"$PROGRAM" feed scenario > feed 2> summary
grep -q 'settled at .* with 200,000 records' summary

# Positions are consecutive, cuts never go back, each shard is in order, and no record is repeated.
awk 'NR == 1 { next }
  $1 != NR - 2 || $2 < cut || $4 != offsets[$3]++ || seen[$6]++ { print "wrong row: " $0; bad = 1 }
  { cut = $2 }
  END { exit bad || NR != 200001 }' feed

# The columns are wide enough for the largest numbers.
awk 'NR == 1 { column = index($0, "record"); next }
  index($0, "citation") != column { exit 1 }' feed

# The feed of an earlier moment is the start of the final one.
"$PROGRAM" feed scenario --until 10s | awk '{ $1 = $1; print }' > early
test "$(wc -l < early)" -gt 50000
awk '{ $1 = $1; print }' feed | head -n "$(wc -l < early)" | cmp - early

# A position converts to its source and back.
set -- $("$PROGRAM" locate scenario 123456 | tail -n 1)
test "$("$PROGRAM" position scenario "$3" "$4")" = 123456

# With --exact, a record's very bytes come back.
printf 'a\tb\000c\rd\033[2J\342\200\217e\n' > record
{ printf '0s add a\n0s send a '; cat record; } | "$PROGRAM" feed - --exact > exact
tail -c "$(wc -c < record)" exact | cmp - record

# A feed that's short because the run stalled isn't a success.
printf '0s add a\n0s send a x\n100ms crash a/1\n200ms send a y\n' > stalling
status=0
"$PROGRAM" feed stalling > short 2> summary || status=$?
test "$status" = 4

# Nor is one that couldn't be written, which has its own code even after a stall.
if [ -w /dev/full ]; then
  for file in scenario stalling; do
    status=0
    "$PROGRAM" feed "$file" > /dev/full 2> summary || status=$?
    test "$status" = 3
    grep -q 'output was lost' summary
  done
fi
