#!/bin/sh
# Runs the most partitions that a scenario may have through an outage, and then tries one more.
set -eu
. "$(dirname "$0")/helpers.sh"

cat > scenario <<'END'
topic orders 60000
topic audit 40000
consumer ann orders audit
consumer bob orders audit
network delay 10ms
at 0s join bob
at 2s join ann
at 5s cut ann bob
at 10s heal ann bob
end 12s
END
timeout 60 "$PROGRAM" scenario > out

# Only ann's first join moves anything, and at the end every partition is being read by its owner.
expect_text out '4 assignments, 50,000 moves'
read_count=$(sed -n '/^At the end/,/^$/p' out | awk '$1 ~ /\// && $2 == $3 && $2 != "(nobody)"' | wc -l)
[ "$read_count" -eq 100000 ] || { echo "only $read_count partitions are being read"; exit 1; }

# One partition too many is refused at once, however many topics it takes to get there.
seq -f 'topic t%g 1' 100001 > scenario
code=0
timeout 5 "$PROGRAM" scenario > out 2> err || code=$?
[ "$code" = 1 ] && [ ! -s out ] && grep -q 'line 100001: .* 100,000 ' err \
  || { echo "expected line 100001 to be refused, but got exit code $code: $(cat err)"; exit 1; }
