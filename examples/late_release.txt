# b's release of x arrives after b has been given x again.
nodes a b
new x at a
send x from a to b
deliver
delay release from b to a
drop x at b
send x from a to b
drop x at a
deliver
resume release from b to a
