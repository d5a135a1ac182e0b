#!/bin/sh
# Like test/largest_hunt.sh, but the judge spends all of a day's allowance on one claim. This takes
# over a minute, so run it by hand: stet build && PROGRAM=tmp/main PORT=8099 slow/longest_history.sh
exec python3 "$(dirname "$0")/../test/support/largest_hunt.py" "$PROGRAM" 9999
