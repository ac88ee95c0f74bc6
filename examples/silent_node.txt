# A dead cycle can't be freed while one of its nodes is silent.
nodes a b
new x at a
new y at b
send x from a to b
send y from b to a
deliver
link x -> y
link y -> x
drop x at a
drop y at a
drop x at b
drop y at b
silence b
collect
report
wake b
