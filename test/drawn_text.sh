#!/bin/sh
# Opens the built server's screens in Chromium, and checks where each character is drawn.
exec python3 "$(dirname "$0")/support/drawn_text.py" "$PROGRAM"
