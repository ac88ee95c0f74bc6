# b keeps x alive and owns y. It passes w on to c, and then crashes.
nodes a b c
new x at a
new w at a
new y at b
send x from a to b
send w from a to b
send y from b to a
deliver
drop x at a
drop w at a
send w from b to c
crash b
collect
why x

# The restart buries the old b, so x goes. The program at a is left with a broken reference.
restart b
