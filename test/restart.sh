#!/bin/bash
# Checks that the built server keeps what it confirmed through a kill, and stops on SIGTERM.
set -e
trap 'kill "$pid" 2> /dev/null || true' EXIT

# Opens a session as file descriptor 3.
connect() { exec 3<> "/dev/tcp/127.0.0.1/$PORT"; }

start_server() {
  OPERATORS=ann:ann-0123456789abcdef "$PROGRAM" --listen "127.0.0.1:$PORT" &
  pid=$!
  for _ in $(seq 300); do
    (connect) 2> /dev/null && break
    sleep 0.1
  done
  connect
  expect_reply 'login ann-0123456789abcdef' 'OK hello ann'
}

# Sends the line $1, and fails unless the last line of its reply is $2.
expect_reply() {
  printf '%s\n' "$1" >&3
  while IFS= read -r -t 20 reply <&3; do
    [[ $reply == OK* || $reply == ERR* ]] && break
  done
  [ "$reply" = "$2" ] || { echo "$1 gave: $reply"; exit 1; }
}

start_server
expect_reply 'node n1 100 2000' 'OK node n1'

kill -9 "$pid"
wait "$pid" 2> /dev/null || true
start_server
expect_reply 'nodes' 'OK nodes 1'

kill "$pid"
wait "$pid"
