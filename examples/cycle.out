y@b survives: program at a -> x@a -> y@b
freed: 2
  x@a: found dead by the trace of x
  y@b: found dead by the trace of x
surviving: 1
  z@b: program at a -> z@b
