#!/bin/sh
# Runs a minute of 10,000 partitions and 200 consumers, which join one by one before 20 crash.
set -eu

{
  for topic in $(seq 20); do echo "topic t$topic 500"; done
  topics=$(seq -f 't%g' 20 | tr '\n' ' ')
  for consumer in $(seq 200); do echo "consumer c$consumer $topics"; done
  echo "network loss 10% duplicates 5%"
  for consumer in $(seq 200); do echo "at $((consumer * 150))ms join c$consumer"; done
  for consumer in $(seq 20); do echo "at $((30 + consumer))s crash c$consumer"; done
  echo "at 50s network loss 0%"
  echo "end 60s"
} > scenario

timeout 60 "$PROGRAM" scenario > out

# Every partition is being read by its owner, so 80 of the survivors have 55 and 100 have 56.
loads=$(sed -n '/^At the end/,/^$/p' out | awk '
  $1 ~ /\// && $2 == $3 { load[$2]++ }
  END { for (consumer in load) count[load[consumer]]++; print count[55], count[56] }')
[ "$loads" = "80 100" ] || { echo "expected loads of 80 100, but got $loads"; exit 1; }
