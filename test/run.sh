#!/bin/sh
# Runs the built program, $PROGRAM, on the example in README.md.
set -eu
example="$(dirname "$0")/../examples/spring.json"

"$PROGRAM" "$example" > from_file
"$PROGRAM" < "$example" > from_input
cmp from_file from_input
grep -q '"reason": "resting"' from_file

code=0
echo '{}' | "$PROGRAM" > out 2> err || code=$?
test "$code" = 1
test ! -s out
grep -q '^readers: ' err
