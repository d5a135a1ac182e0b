#!/bin/sh
# Fills a hunt to all of its limits on the built server, and checks that its screens still load.
# They mustn't grow when one claim gets a long history.
# It then copies that hunt's list, and checks that one account can't go on to fill the server.
exec python3 "$(dirname "$0")/support/largest_hunt.py" "$PROGRAM" 1000
