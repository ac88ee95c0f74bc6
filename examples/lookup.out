trace of session: session changed at server
freed: 0
surviving: 2
  session@server: program at server -> session@server
  client@home: program at server -> session@server -> client@home
