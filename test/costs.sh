#!/bin/sh
# Limits what the C billing job takes to check large plans. It runs in the package's folder.
#
# It's apart from hosts.sh because a script in test/ should take under a minute, and together they
# would take longer.
set -eu

out=dist/costs
. test/c/build.sh

caller demo/billing.c billing
python3 -B test/c/costs.py "$out/billing"
