#!/bin/sh
# Builds the library for C, and tests it through its callers. It runs in the package's folder.
set -eu

stet build --lib c dialplan.stet -o dist/c

# Compiles a caller, with any more flags after its source and its output.
caller() {
  source=$1 output=$2
  shift 2
  cc -O2 -Wall -Wextra -Werror "$@" -iquote dist/c "$source" \
    dist/c/dialplan_rt.c dist/c/libdialplan.a -pthread -o "$output"
}

# The sanitizers catch a result that's leaked, or freed twice.
caller demo/billing.c dist/billing-checked -fsanitize=address,undefined -fno-sanitize-recover=all
python3 -B test/c/billing.py dist/billing-checked

caller test/c/threads.c dist/threads -fsanitize=address
dist/threads

caller demo/billing.c dist/billing
python3 -B test/c/large.py dist/billing
python3 -B test/c/loops.py dist/billing
python3 -B test/c/dates.py dist/billing
