#!/bin/sh
# Runs 100,000 objects on five nodes through the built program. Work that grew with the square of
# their number would take far longer than the time limit.
set -e
. "$(dirname "$0")/helpers.sh"
time_limit=60

# Half of the objects are a chain from o0. The other half are a tangled ring, in which each object
# also points into the chain. In the end only o0 is held.
write_graph 'half = 50000
  print "nodes n0 n1 n2 n3 n4"
  for (i = 0; i < 2 * half; i++) make("o" i, "n" i % 5)
  for (i = 0; i < half; i++) {
    if (i > 0) link("o" (i - 1), "o" i)
    link("o" (half + i), "o" (half + (i + 1) % half))
    link("o" (half + i), "o" (half + (i * 7919 + 2) % half))
    link("o" (half + i), "o" i)
  }
  drop_all_but("o0")'

expect_counts "why o49999" 50000 50000
[ "$(head -n 1 out | tr -cd '>' | wc -c)" -eq 50000 ]
expect_counts "drop o0 at n0" 100000 0
expect_counts "silence n1" 0 100000

# Every object is looked up while the ring's trace is waiting for a confirmation that was lost.
lookups=$(awk 'BEGIN { for (i = 99999; i >= 0; i--) print "lookup o" i }')
expect_counts "$(printf 'lose confirm from n1 to n0\ntrace o50000\ndeliver\n%s' "$lookups")" 0 100000

# A crash loses a fifth of the objects and cuts the chain and the ring, so in the end only o0 stays.
expect_counts "$(printf 'crash n1\ncollect\nrestart n1')" 79999 1
grep -qx "lost: 20000" out

# Only b holds these. It passes each on to c, whose registrations are held back.
write_graph 'print "nodes a b c\ndelay register from c to a"
  for (i = 0; i < 100000; i++) print "new o" i " at a\nsend o" i " from a to b\ndrop o" i " at a"
  print "deliver"
  for (i = 0; i < 100000; i++) print "send o" i " from b to c"'

expect_counts "$(printf 'crash b\nbury b')" 100000 0
expect_counts "$(printf 'crash b\ndeliver\nbury b\ncollect\nresume register from c to a')" 0 100000

# Each pair is a dead cycle with a trace of its own, which is waiting for its last confirmation when
# the pair is looked up.
write_graph 'print "nodes a b\ndelay confirm from b to a"
  for (i = 0; i < 50000; i++) {
    x = "x" i; y = "y" i
    print "new " x " at a\nnew " y " at b\nsend " x " from a to b\nsend " y " from b to a\ndeliver"
    print "link " x " -> " y "\nlink " y " -> " x
    print "drop " x " at a\ndrop " y " at a\ndrop " x " at b\ndrop " y " at b\ntrace " x "\ndeliver"
  }
  for (i = 0; i < 50000; i++) print "lookup x" i "\nlookup y" i'

expect_counts "resume confirm from b to a" 0 100000
[ "$(grep -c 'changed at a$' out)" -eq 50000 ]
