#!/bin/sh
# Fills a hunt to all of its limits on the built server, and checks that its screens still load.
exec python3 "$(dirname "$0")/support/largest_hunt.py" "$PROGRAM"
