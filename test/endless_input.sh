#!/bin/sh
# It stops reading input that can't be a maze. The 20 MB stand in for a stream with no end.
set -eu

code=0
{ head -c 20000000 /dev/zero && touch all_read; } | "$PROGRAM" - 2> errors || code=$?
[ $code = 2 ]
[ ! -e all_read ]
grep -q 'too large for a maze' errors
