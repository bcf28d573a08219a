#!/bin/sh
# Tests the library through its C callers. It runs in the package's folder.
set -eu

out=dist/hosts
. test/c/build.sh

# The sanitizers catch a result that's leaked, or freed twice.
caller demo/billing.c billing-checked -fsanitize=address,undefined -fno-sanitize-recover=all
python3 -B test/c/billing.py "$out/billing-checked"

# The C example in README.md has to run as it's shown.
sed -n '/^```c$/,/^```$/p' README.md | grep -v '^```' > "$out/example.c"
caller "$out/example.c" example -fsanitize=address
number=$("$out/example")
test "$number" = +442079460123

caller test/c/threads.c threads -fsanitize=address
"$out/threads"

caller demo/billing.c billing
python3 -B test/c/large.py "$out/billing"
python3 -B test/c/dates.py "$out/billing"
