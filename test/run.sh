#!/bin/sh
# Runs the built program, $PROGRAM, on the example in README.md.
set -eu
example="$(dirname "$0")/../examples/spring.json"

"$PROGRAM" "$example" > from_file
"$PROGRAM" < "$example" > from_input
cmp from_file from_input
grep -q '"reason": "resting"' from_file

"$PROGRAM" --summary "$example" > summary
diff - summary <<'END'
short-subject starts with 5 readers (A: 3, B: 2).
german-subject starts with 2 readers (A: 1, B: 1).
one-column starts with 6 readers (control: 2, narrow: 2, wide: 2).
loyalty-coupon is postponed. It needs 2 readers, but could get 1, because short-subject also changes subject and holds 3 of its audience.
win-back is postponed. It needs 2 readers, but its audience has 2, with 1 resting.
END

code=0
echo '{}' | "$PROGRAM" > out 2> err || code=$?
test "$code" = 1
test ! -s out
grep -q '^readers: ' err
