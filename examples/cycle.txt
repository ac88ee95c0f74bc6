# x and y refer to each other across two nodes. Only z is still held at the end.
nodes a b
new x at a
new y at b
new z at b
send x from a to b
send y from b to a
send z from b to a
deliver
link x -> y
link y -> x
drop y at a
drop x at b
drop y at b
drop z at b
why y          # a's program still holds x
drop x at a
