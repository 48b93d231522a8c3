#!/bin/sh
# Tests the output and exit codes of the built program, $PROGRAM. It runs in an empty folder.
set -eu
. "$(dirname "$0")/helpers.sh"

# Runs a command, saves what it prints in the files out and err, and checks its exit code.
expect_exit() {
  expected_code=$1
  shift
  code=0
  "$@" > out 2> err || code=$?
  if [ "$code" != "$expected_code" ]; then
    echo "$*: expected exit code $expected_code, but got $code: $(cat err)"
    exit 1
  fi
}

cat > scenario <<'END'
topic orders 2
consumer ann orders
consumer bob orders
network delay 10ms
at 0s join ann bob
at 2350ms crash bob
end 10s
END
expect_exit 0 "$PROGRAM" scenario
expect_text out 'ann starts reading: orders/1 at #15'
expect_text out '#15 to #17'

printf 'end 1s\n\377' > damaged
expect_exit 1 "$PROGRAM" damaged
expect_text err "isn't UTF-8"

expect_exit 2 "$PROGRAM" missing
expect_text err 'no such file or folder'

expect_exit 0 "$PROGRAM" --help
expect_text out usage
