#!/bin/sh
# The report and README.md give the room that a robot really takes, and that's under a kilobyte.
set -eu
project=$(dirname "$0")/..

# PROGRAM may be a development build, which lays a robot out differently from the program that's
# shipped. So the robot is measured in a plain build.
stet build "$project/tools/robot_size.stet" -o robot_size
bytes=$(./robot_size)
echo "a robot takes $bytes bytes"
[ "$bytes" -lt 1000 ]

"$PROGRAM" "$project/mazes/small.txt" > report
for file in report "$project/README.md"; do
  said=$(grep -o '[0-9,]* bytes of memory' "$file" | sort -u)
  echo "$(basename "$file") says $said"
  [ "$said" = "$bytes bytes of memory" ]
done
