#!/bin/sh
# A report that can't be written mustn't pass for a finished trial.
set -eu

if [ ! -w /dev/full ]; then
  echo "there's no /dev/full" > "$SKIP_FILE"
  exit 0
fi

code=0
"$PROGRAM" "$(dirname "$0")/../mazes/small.txt" > /dev/full 2> errors || code=$?
[ $code = 3 ]
grep -q '^mouse: the output is incomplete' errors

# The maze is held back until the reader has closed its end of the pipe.
mkfifo maze report
"$PROGRAM" - > report < maze 2> errors &
: < report
cat "$(dirname "$0")/../mazes/small.txt" > maze
code=0
wait $! || code=$?
echo "a closed pipe exits with $code"
[ $code = 3 ]
grep -q '^mouse: the output is incomplete' errors
