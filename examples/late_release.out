freed: 0
surviving: 1
  x@a: program at b -> x@a
