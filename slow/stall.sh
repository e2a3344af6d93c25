#!/bin/sh
# Runs the relay's tests with one more case, in which it takes 65 s over a copy's address.
# Run this from an empty folder, with PROGRAM set to the built program.
exec python3 "$(dirname "$0")/../test/relay.py" --stall
