#!/bin/sh
# Runs the built program on the example stope, scanned every 2.5 cm, which makes a million points.
set -e
example=$(dirname "$0")/../example

python3 "$example/make_scan.py" 0.025 > scan.csv
"$PROGRAM" --dry-run "$example/plan.json" scan.csv > report
cat report

# The dome holds pi * 4.5^2 * 2 / 2 cubic metres, which is 0.3415 m over the wall's 186.3 m2.
grep -Eq '^Hanging wall +OVER LIMIT +0\.44[12] +0\.300 +100% +Smooth wall B$' report
grep -Eq '^Back +within limit +0\.150 +0\.300 +100% +Smooth wall B$' report
