#!/bin/sh
# Asks why of each of many objects through the built program. That takes about a second, and working
# out every chain again for each line would take far longer than the time limit.
set -e

# Only b holds these.
awk 'BEGIN {
  print "nodes a b"
  for (i = 0; i < 100000; i++) print "new o" i " at a\nsend o" i " from a to b\ndrop o" i " at a"
  print "deliver"
  for (i = 0; i < 100000; i++) print "why o" i
}' | timeout 20 "$PROGRAM" > out
[ "$(grep -c 'survives: program at b' out)" -eq 100000 ]
