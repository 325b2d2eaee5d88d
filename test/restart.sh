#!/bin/bash
# Runs the built server through a kill and a restart, on real sockets and a real disk.
# The test runner sets PROGRAM and PORT.
set -e
trap 'kill "$pid" 2> /dev/null || true' EXIT

# Starts the server, and connects to it as file descriptor 3.
start_server() {
  "$PROGRAM" --listen "127.0.0.1:$PORT" --data data &
  pid=$!
  for _ in $(seq 100); do
    (exec 3<> "/dev/tcp/127.0.0.1/$PORT") 2> /dev/null && break
    sleep 0.1
  done
  exec 3<> "/dev/tcp/127.0.0.1/$PORT"
}

# Sends the request $1, and exits with an error unless the reply is $2.
expect_reply() {
  printf '%s\n' "$1" >&3
  read -r -t 20 reply <&3 || reply='no reply'
  [ "$reply" = "$2" ] || { echo "$1 gave $reply"; exit 1; }
}

# Starts another server on the same data, and exits with an error unless that exits with $1.
expect_exit_code() {
  code=0
  timeout 30 "$PROGRAM" --listen 127.0.0.1:0 --data data || code=$?
  [ "$code" = "$1" ] || { echo "the server exited with $code, and not $1"; exit 1; }
}

start_server
expect_reply 'REGISTER 1000 1450 90 60 45/120' 'OK 1'
expect_reply 'REGISTER 1450 1800 90 60' 'OK 2'
expect_reply 'TAKE ann' 'PIECE 1 1000 1450 90.00 60.00 45.00/120.00'
expect_reply 'ACK 1 -10/35.5' 'OK 1'
expect_reply 'TAKE ann' 'PIECE 2 1450 1800 90.00 60.00'
expect_exit_code 3  # The data is in use.

kill -9 "$pid"
wait "$pid" 2> /dev/null || true
start_server
expect_reply 'RESULTS 1' 'FILED 1 ann 350.00/35.50'
expect_reply 'TAKE bo' 'PIECE 2 1450 1800 90.00 60.00'

kill "$pid"
wait "$pid" || { echo "the server didn't exit cleanly on SIGTERM"; exit 1; }

# A log that has lost its end is refused, and not taken for a shorter history.
for log in data/bench.0 data/bench.1; do
  if [ -s "$log" ]; then truncate -s 100 "$log"; fi
done
expect_exit_code 4
