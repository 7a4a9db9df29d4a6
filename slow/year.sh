#!/bin/sh
# Times the reports on a year of readings. It needs PROGRAM and PORT, as test/camp.py does.
set -e
camp="$(dirname "$0")/../test/camp.py"
"$camp" 12 366 15 100  # a large camp
"$camp" 12 3 1 5000    # the most deliveries a day
"$camp" 200 366 60 2   # the largest network
