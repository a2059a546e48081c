#!/bin/sh
# Runs test/long_history.py at the sizes that README.md gives. Run `stet build` first.
cd "$(dirname "$0")/.." || exit
export PROGRAM="${PROGRAM:-tmp/main}" PORT="${PORT:-8099}"
test/long_history.py 100 1000 && test/long_history.py 300 750
