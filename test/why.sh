#!/bin/sh
# Asks why of each of many objects through the built program. That takes about a second, and working
# out every chain again for each line would take far longer than the time limit.
set -e

# Only b holds these.
awk 'BEGIN {
  print "nodes a b"
  for (i = 0; i < 100000; i++) print "new o" i " at a\nsend o" i " from a to b\ndrop o" i " at a"
  print "deliver"
  for (i = 0; i < 100000; i++) print "why o" i
}' | timeout 20 "$PROGRAM" > out
[ "$(grep -c 'survives: program at b' out)" -eq 100000 ]

# 10,000 objects for each thing that why can say. They're asked about in turn, amid comments and blank
# lines, and each answer has to be what the report just before says of that object.
awk 'function give(x, from, to) { print "new " x " at " from "\nsend " x " from " from " to " to "\ndrop " x " at " from }
BEGIN {
  print "nodes a b c d e f\ndelay reference from a to c\ndelay receipt from d to a\ndelay release from e to a"
  for (i = 0; i < 10000; i++) {
    give("held" i, "a", "b"); give("sent" i, "a", "c"); give("unreceipted" i, "a", "d")
    give("unreleased" i, "a", "e"); give("kept" i, "a", "f"); give("broken" i, "f", "b")
    print "new lost" i " at f\nnew freed" i " at a\ndrop freed" i " at a"
    print "new cycle" i " at a\nlink cycle" i " -> cycle" i "\ndrop cycle" i " at a"
    print "deliver\ndrop unreceipted" i " at d\ndrop unreleased" i " at e"
  }
  print "deliver\ncrash f\nreport"
  count = split("held sent unreceipted unreleased kept broken lost freed cycle", kinds)
  for (i = 0; i < 10000; i++) for (k = 1; k <= count; k++) print "why " kinds[k] i "\n\n# next"
}' | timeout 20 "$PROGRAM" > out
sed -nE 's/^([^ ]+) (survives|was lost|was freed):/  \1:/p' out | sort > answers
head -n 90003 out | grep '^  ' | sort | cmp - answers
[ "$(cut -d: -f2 answers | cut -d- -f1 | sort -u | wc -l)" -eq 8 ]
