freed: 0
surviving: 2
  x@a: dead cycle -> x@a -> y@b -> x@a (last trace: no answer from b)
  y@b: dead cycle -> x@a -> y@b (last trace: no answer from a)
freed: 2
  x@a: found dead by the trace of x
  y@b: found dead by the trace of x
surviving: 0
