#!/bin/sh
# Runs large dead graphs through the built program under a delay. Each takes about a second, and
# work that grew with the square of their size would take far longer than the time limit.
set -e
. "$(dirname "$0")/helpers.sh"
time_limit=20

# Two nodes make what the awk statements in $1 say, and then let go of it all.
write_dead_graph() {
  write_graph 'print "nodes a b"; '"$1"'; drop_all(); print "deliver"'
}

# A table points to each item of a list.
write_dead_graph 'make("h", "b"); make("t", "a"); link("h", "h"); link("h", "t")
  for (i = 0; i < 100000; i++) {
    make("s" i, "a"); link("h", "s" i)
    if (i > 0) link("s" i, "s" (i - 1))
  }'
expect_counts "delay release from b to a" 2 100000

# t leads through each g to an item s. The index h points to each s too, and has children k.
write_dead_graph 'make("t", "a"); make("h", "b"); link("t", "t")
  for (i = 0; i < 50000; i++) {
    make("g" i, "b"); make("k" i, "b"); make("s" i, "a")
    link("t", "g" i); link("g" i, "s" i); link("h", "s" i); link("h", "k" i); link("k" i, "h")
  }'
expect_counts "delay release from a to b" 50002 100000

# A chain of dead cycles needs a round for each, and all of these rounds' messages would take
# minutes and gigabytes. So they have to be printed as the rounds go by.
write_dead_graph 'for (i = 0; i < 20000; i++) {
    make("x" i, "b"); make("y" i, "a"); link("x" i, "x" i); link("x" i, "y" i)
    if (i > 0) link("y" (i - 1), "x" i)
  }'
printf 'delay recheck from a to b\ndelay answer from a to b\n' >> graph
timeout "$time_limit" "$PROGRAM" --messages graph | grep -qx 'trace of x2: found 1 dead object'
