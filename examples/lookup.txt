# A client and its session at the server refer to each other, and both programs let go.
nodes server home
new session at server
new client at home
send session from server to home
send client from home to server
deliver
link session -> client
link client -> session
drop session at server
drop client at server
drop session at home
drop client at home
deliver

# The server looks up the session just before its trace would have freed the cycle.
trace session
deliver 3
lookup session
