#!/bin/sh
# Runs the most partitions that a scenario may have, at the highest rates.
set -eu
. "$(dirname "$0")/helpers.sh"

# Ann has a turn every millisecond from 0.521s, and none of them is lost.
cat > scenario <<'END'
topic orders 100000
consumer ann orders
network delay 10ms
at 0s traffic orders 100000/s
at 0s speed ann 1000/s
at 0s join ann
end 20s
END
timeout 60 "$PROGRAM" scenario > out
expect_text out '19,479 messages read, 0 rereads'
expect_text out '200,000,000,000 messages written, 199,999,980,521 unread, longest wait 20.000s'

# Nobody reads for a day, while the rate is set 10,000 times.
{
  echo "topic orders 100000"
  seq -f 'at %gs traffic orders 100000/s' 0 9999
  echo "end 24h"
} > scenario
timeout 20 "$PROGRAM" scenario > out
expect_text out '864,000,000,000,000 messages written, 864,000,000,000,000 unread'
