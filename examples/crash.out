x@a survives: kept for crashed b -> x@a
freed: 1
  x@a: no references left
lost: 1
  y@b: program at a -> y@b
surviving: 1
  w@a: program at c -> w@a
