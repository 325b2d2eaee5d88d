#!/bin/bash
# Runs the built server through kills and shutdowns, on real sockets and a real disk.
# The test runner sets PROGRAM and PORT.
set -e
set -m  # Without job control, a background program ignores SIGINT.
trap 'kill "$pid" 2> /dev/null || true' EXIT

# Starts the server, and connects to it as file descriptor 3.
start_server() {
  "$PROGRAM" --listen "127.0.0.1:$PORT" --data data &
  pid=$!
  for _ in $(seq 100); do
    (exec 3<> "/dev/tcp/127.0.0.1/$PORT") 2> /dev/null && break
    sleep 0.1
  done
  exec 3<> "/dev/tcp/127.0.0.1/$PORT"
}

# Sends the request $1, and exits with an error unless the reply is $2. The connection is $3, or 3.
expect_reply() {
  printf '%s\n' "$1" >&"${3:-3}"
  read -r -t 20 reply <&"${3:-3}" || reply='no reply'
  [ "$reply" = "$2" ] || { echo "$1 gave $reply"; exit 1; }
}

# Has four loggers take pieces 2 to 5, in that order, and leaves them connected.
take_four_pieces() {
  for id in 2 3 4 5; do
    exec {logger}<> "/dev/tcp/127.0.0.1/$PORT"
    expect_reply 'TAKE bo' "PIECE $id ${id}000 ${id}800 90.00 60.00" "$logger"
  done
}

# Sends the server the signal $1, and exits with an error unless it stops cleanly.
stop_server() {
  kill -s "$1" "$pid"
  wait "$pid" || { echo "the server didn't exit cleanly on SIG$1"; exit 1; }
}

# Starts another server, and exits with an error unless that exits with $1. Its address is $2, or
# any free one, and its folder is $3, or the same one.
expect_exit_code() {
  code=0
  timeout 30 "$PROGRAM" --listen "${2:-127.0.0.1:0}" --data "${3:-data}" || code=$?
  [ "$code" = "$1" ] || { echo "the server exited with $code, and not $1"; exit 1; }
}

start_server
expect_reply 'REGISTER 1000 1450 90 60 45/120' 'OK 1'
for id in 2 3 4 5; do expect_reply "REGISTER ${id}000 ${id}800 90 60" "OK $id"; done
expect_reply 'TAKE ann' 'PIECE 1 1000 1450 90.00 60.00 45.00/120.00'
expect_reply 'ACK 1 -10/35.5' 'OK 1'
take_four_pieces
expect_exit_code 3  # The data is in use.
expect_exit_code 2 nowhere
expect_exit_code 1 "127.0.0.1:$PORT" other-data  # The port is in use.

kill -9 "$pid"
wait "$pid" 2> /dev/null || true
start_server
expect_reply 'RESULTS 1' 'FILED 1 ann 350.00/35.50'
take_four_pieces

for signal in TERM INT; do
  stop_server "$signal"
  start_server
  take_four_pieces
done
stop_server TERM

# A log that has lost its end is refused, and not taken for a shorter history.
for log in data/bench.0 data/bench.1; do
  if [ -s "$log" ]; then truncate -s 100 "$log"; fi
done
expect_exit_code 4

# So is one that loses its end after a kill, until someone chooses to go on.
rm -r data
start_server
expect_reply 'REGISTER 0 100 90 60' 'OK 1'
expect_reply 'REGISTER 100 200 90 60' 'OK 2'
kill -9 "$pid"
wait "$pid" 2> /dev/null || true
truncate -s 80 data/bench.0  # This is partway through the second record.
expect_exit_code 4
expect_exit_code 4

rm -f data/answered data/bench.end
start_server
expect_reply 'STATUS' 'STATUS queued 1 held 0 filed 0'
stop_server TERM
