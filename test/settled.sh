#!/bin/sh
# A settled group's time has to follow its reads, its packets and the positions in them. So each
# large group is compared with a small one that has about as many of those.
set -eu
. "$(dirname "$0")/helpers.sh"

# Prints a scenario of $1 consumers and $2 partitions, which lasts $3 seconds. They join $4
# milliseconds apart.
group() {
  echo "topic orders $2"
  seq -f 'consumer c%g orders' "$1"
  seq "$1" | awk -v gap="$4" '{ print "at " $1 * gap "ms join c" $1 }'
  echo "end $3s"
}

# Runs a scenario, and prints its processor time, which other work on the machine hardly changes.
seconds_for() {
  (timeout 100 "$PROGRAM" "$1" > "$1.out" && times > used) || { echo "$1 didn't finish" >&2; exit 1; }
  expect_text "$1.out" '1 assignment, 0 moves, 0 pauses' >&2
  awk -F '[ms ]+' 'NR == 2 { print ($1 + $3) * 60 + $2 + $4 }' used
}

# Compares the scenarios in the files small and large.
expect_alike() {
  small=$(seconds_for small)
  large=$(seconds_for large)
  echo "$1: the small group took ${small}s, and the large one ${large}s"
  awk "BEGIN { exit !($large <= 4 * $small + 1) }"
}

# In these, the large group has 100 times the consumers and partitions, for 1/100 of the time. First,
# each consumer acts in milliseconds of its own, which shows any look at all the others.
slow='heartbeat 20s
timeout 1m
pace 10s'
{ group 100 100 50000 100; echo "$slow"; } > small
{ group 10000 10000 500 1; echo "$slow"; } > large
expect_alike "acting apart"

# Then they act together, so that what shows is any look at all the partitions.
group 20 200 6000 0 > small
group 2000 20000 60 0 > large
expect_alike "acting together"

group 10 100000 60 0 > small
group 1000 100000 60 0 > large
expect_alike "the most partitions"
expect_text small.out '59,400,000 messages read, 0 rereads'
expect_text large.out '59,400,000 messages read, 0 rereads'
