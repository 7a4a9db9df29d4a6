#!/bin/sh
# Times the reports on a year of readings. It needs PROGRAM and PORT, as test/camp.py does.
set -e
camp="$(dirname "$0")/../test/camp.py"
"$camp" 12 366 15 100  # a large camp
"$camp" 12 3 1 5000    # the most deliveries a day
"$camp" 200 366 60 2   # the largest network

# The largest network, read every minute. A request has 30 s, so a tenth of a year has to take 3.
MAX_SECONDS=3 "$camp" 200 37 1 2
