#!/bin/sh
# Runs large dead graphs through the built program under a delay. Each takes about a second, and
# work that grew with the square of their size would take far longer than the time limit.
set -e

# Writes a script that makes what the awk statements in $1 say, drops it and orders the faults in $2.
write_script() {
  {
    awk 'function make(x, node) { print "new " x " at " node; home[x] = node; made[count++] = x }
    function link(x, y) {
      if (home[x] != home[y]) print "send " y " from " home[y] " to " home[x] "\ndeliver"
      print "link " x " -> " y
      if (home[x] != home[y]) print "drop " y " at " home[x]
    }
    BEGIN {
      print "nodes a b"
      '"$1"'
      for (i = 0; i < count; i++) print "drop " made[i] " at " home[made[i]]
      print "deliver"
    }'
    echo "$2"
  } > script
}

# Runs such a script, and expects $3 objects to be freed and $4 to survive.
expect_counts() {
  write_script "$1" "$2"
  timeout 20 "$PROGRAM" script > out
  grep -qx "freed: $3" out
  grep -qx "surviving: $4" out
}

# A table points to each item of a list.
expect_counts 'make("h", "b"); make("t", "a"); link("h", "h"); link("h", "t")
  for (i = 0; i < 100000; i++) {
    make("s" i, "a"); link("h", "s" i)
    if (i > 0) link("s" i, "s" (i - 1))
  }' "delay release from b to a" 2 100000

# t leads through each g to an item s. The index h points to each s too, and has children k.
expect_counts 'make("t", "a"); make("h", "b"); link("t", "t")
  for (i = 0; i < 50000; i++) {
    make("g" i, "b"); make("k" i, "b"); make("s" i, "a")
    link("t", "g" i); link("g" i, "s" i); link("h", "s" i); link("h", "k" i); link("k" i, "h")
  }' "delay release from a to b" 50002 100000

# A chain of dead cycles needs a round for each, and all of these rounds' messages would take
# minutes and gigabytes. So they have to be printed as the rounds go by.
write_script 'for (i = 0; i < 20000; i++) {
    make("x" i, "b"); make("y" i, "a"); link("x" i, "x" i); link("x" i, "y" i)
    if (i > 0) link("y" (i - 1), "x" i)
  }' "$(printf 'delay recheck from a to b\ndelay answer from a to b')"
timeout 20 "$PROGRAM" --messages script | grep -qx 'trace of x2: found 1 dead object'
