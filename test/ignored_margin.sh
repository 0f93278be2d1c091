#!/bin/sh
# The line about an ignored margin changes neither the report nor the exit code, whatever state
# standard error is in.
set -eu
mazes=$(dirname "$0")/../mazes

if [ ! -w /dev/full ]; then
  echo "there's no /dev/full" > "$SKIP_FILE"
  exit 0
fi

echo 'mouse: --search all ignores --margin. To stop by the margin, give --search a time, such as 3600.' > line

# Descriptor 3 is a pipe that's full and never read, and 4 is one whose reader has gone.
mkfifo stalled broken
exec 3<> stalled 5<> broken 4> broken 5<&-
dd if=/dev/zero of=stalled bs=4096 oflag=nonblock 2> /dev/null || true

# Prints the report and the exit code.
run() {
  code=0
  timeout 20 "$PROGRAM" "$@" || code=$?
  echo "exit $code"
}

for maze in small sealed; do
  run "$mazes/$maze.txt" --search all > expected
  set -- "$mazes/$maze.txt" --search all --margin 1

  for errors in '2> errors' '2>&-' '2> /dev/full' '2>&3' '2>&4'; do
    echo "$maze $errors"
    eval "run \"\$@\" $errors" > out
    cmp expected out
  done
  cmp line errors

  # In one file or one pipe, neither stream writes over the other.
  cat line expected > both
  run "$@" > out 2>&1
  cmp both out
  run "$@" 2>&1 | cmp both -
done

# Standard error is still there for a later message.
"$PROGRAM" "$@" > /dev/full 2> errors || [ $? = 3 ]
head -n 1 errors | cmp line -
grep -q '^mouse: the output is incomplete' errors
