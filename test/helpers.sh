# What large.sh and delays.sh share. Each sets time_limit, in seconds, for one run of the program.

# Writes the file `graph`, which has the lines that the awk statements in $1 print.
write_graph() {
  awk 'function make(x, node) { print "new " x " at " node; home[x] = node; made[count++] = x }
  function link(x, y) {
    if (home[x] != home[y]) print "send " y " from " home[y] " to " home[x] "\ndeliver"
    print "link " x " -> " y
    if (home[x] != home[y]) print "drop " y " at " home[x]
  }
  function drop_all_but(kept,    i) {
    for (i = 0; i < count; i++) if (made[i] != kept) print "drop " made[i] " at " home[made[i]]
  }
  function drop_all() { drop_all_but("") }
  BEGIN { '"$1"' }' > graph
}

# Runs the graph and then the lines in $1, and expects $2 objects to be freed and $3 to survive.
# What the program printed is left in the file `out`.
expect_counts() {
  { cat graph; echo "$1"; } | timeout "$time_limit" "$PROGRAM" > out
  grep -qx "freed: $2" out
  grep -qx "surviving: $3" out
}
