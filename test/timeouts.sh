#!/bin/sh
# Changes the timeout 10,000 times, with the most partitions that a scenario may have.
set -eu
. "$(dirname "$0")/helpers.sh"

# Bob's lease lasts until 13.5s. From 2s to 12s, the timeout falls from 11s to 1s.
{
  echo "topic orders 100000"
  echo "consumer ann orders"
  echo "consumer bob orders"
  echo "network delay 10ms"
  echo "timeout 12s"
  echo "at 0s join ann bob"
  echo "at 2s cut bob"
  for step in $(seq 10000); do echo "at $((2000 + step))ms timeout $((11000 - step))ms"; done
  echo "end 15s"
} > scenario
timeout 60 "$PROGRAM" scenario > out
expect_text out ' 7.500s  coordinator drops bob'
expect_text out '13.500s  bob runs out of lease and stops: orders/50000 '
expect_text out '13.510s  coordinator grants to ann: orders/50000 '
