#!/bin/bash
# Runs the built server on real sockets and a real disk. The test runner sets PROGRAM and PORT.
set -e
trap 'kill "$pid" 2> /dev/null || true' EXIT

# Starts the server, and connects to it as file descriptor 3.
start_server() {
  exec 4< <(exec "$PROGRAM" --listen "127.0.0.1:$PORT" --data day)
  pid=$!
  read -r -t 30 _ <&4  # It prints a line once it's listening.
  exec 3<> "/dev/tcp/127.0.0.1/$PORT"
}

# Sends the request $1, and exits with an error unless the other arguments are the reply's lines.
expect_reply() {
  printf '%s\n' "$1" >&3
  for expected in "${@:2}"; do
    read -r -t 30 line <&3 || line='no reply'
    [ "$line" = "$expected" ] || { echo "$1 gave '$line', and not '$expected'"; exit 1; }
  done
}

start_server
expect_reply 'ADD sc12 12A 12B' 'OK 0'
expect_reply 'NUDGE sc12 0 0.1 0 0 0 0 -0.02 0 -5 0 0.5' 'OK 1'

kill -9 "$pid"
wait "$pid" 2> /dev/null || true
start_server
expect_reply 'ADD sc13 12B' 'ERR taken 12B sc12'
expect_reply 'SET sc12 0 1 1 1 0 0 0 1 1 1 1' 'ERR stale 1'
look='1.100000 1.000000 1.000000 0.000000 0.000000 -0.020000 1.000000 0.000000 1.000000 1.500000'
expect_reply 'GET 12A 12B' 'OK 2' "12A sc12 1 $look" "12B sc12 1 $look"

kill "$pid"
wait "$pid" || { echo "it didn't exit cleanly on SIGTERM"; exit 1; }
