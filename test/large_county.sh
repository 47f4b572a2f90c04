#!/bin/sh
# Runs the largest pipe, and a county of 2,000 more, through the built server.
cd "$(dirname "$0")/.." || exit
exec node test/large_county.mjs "$PROGRAM"
