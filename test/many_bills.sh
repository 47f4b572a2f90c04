#!/bin/sh
# Runs 5,000 bills, and one bill with 1,000 entries, through the built server.
cd "$(dirname "$0")/.." || exit
exec node test/many_bills.mjs "$PROGRAM"
