#!/bin/sh
# Builds the C billing job, and limits what it takes to check large plans. It runs in the package's folder.
set -eu

stet build --lib c dialplan.stet -o dist/costs
cc -O2 -iquote dist/costs demo/billing.c dist/costs/dialplan_rt.c dist/costs/libdialplan.a -pthread -o dist/billing-costs
python3 -B test/c/costs.py dist/billing-costs
