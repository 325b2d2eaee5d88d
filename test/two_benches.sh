#!/bin/bash
# Runs two benches at once from one working folder, each with data of its own.
# The test runner sets PROGRAM and PORT, and keeps the next port free too.
set -e
trap 'kill $(jobs -p) 2> /dev/null; wait' EXIT

# Starts a bench on the port $1 with the folder $2, and waits until it listens.
start_bench() {
  "$PROGRAM" --listen "127.0.0.1:$1" --data "$2" > "$2.out" &
  for _ in $(seq 100); do
    grep -qs 'listening on' "$2.out" && return
    sleep 0.1
  done
  echo "the bench for $2 didn't listen"
  exit 1
}

# Sends the request $2 to the port $1, and exits with an error unless the reply is $3.
expect_reply() {
  exec 3<> "/dev/tcp/127.0.0.1/$1"
  printf '%s\n' "$2" >&3
  read -r -t 20 reply <&3 || reply='no reply'
  exec 3>&-
  [ "$reply" = "$3" ] || { echo "$2 gave $reply"; exit 1; }
}

first=$PORT
second=$((PORT + 1))
start_bench "$first" data
start_bench "$second" hole2
expect_reply "$first" 'REGISTER 0 100 90 60' 'OK 1'
expect_reply "$second" 'REGISTER 0 100 180 45' 'OK 1'
expect_reply "$first" 'SHOW 1' 'PIECE 1 0 100 90.00 60.00'
expect_reply "$second" 'SHOW 1' 'PIECE 1 0 100 180.00 45.00'
[ -s hole2/answered ] || { echo "hole2 has no file answered of its own"; exit 1; }
