#!/bin/sh
# Limits what a loop adds to the time to check a large table. It runs in the package's folder.
#
# It's apart from hosts.sh because a script in test/ should take under a minute, and together they
# would take longer.
set -eu

out=dist/loops
. test/c/build.sh

caller demo/billing.c billing
python3 -B test/c/loops.py "$out/billing"
