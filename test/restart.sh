#!/bin/bash
# Checks that the built server keeps confirmed work through a kill, and stops on SIGTERM.
# The test runner sets PROGRAM and PORT.
set -e
trap 'kill "$pid" 2> /dev/null || true' EXIT

export COMMITTEE=ada:a-token-that-is-only-for-tests

# Opens a connection as file descriptor 3.
connect() { exec 3<> "/dev/tcp/127.0.0.1/$PORT"; }

start_server() {
  "$PROGRAM" --listen "127.0.0.1:$PORT" --data data &
  pid=$!
  for _ in $(seq 300); do
    (connect) 2> /dev/null && break
    sleep 0.1
  done
  connect
  check 'LOGIN a-token-that-is-only-for-tests' 'OK ada'
}

# Sends the request $1, and exits with an error unless the other arguments are the reply's lines.
check() {
  printf '%s\n' "$1" >&3
  for expected in "${@:2}"; do
    read -r -t 20 line <&3 || line='no reply'
    [ "$line" = "$expected" ] || { echo "$1 gave '$line' and not '$expected'"; exit 1; }
  done
}

start_server
check 'ADD TABLE t1 10' OK
check 'ADD HOUSEHOLD eze groom: Eze, Obi; Eze, Ngozi' OK
check COMMIT 'OK 1'
check 'SEAT eze t1' OK

kill -9 "$pid"
wait "$pid" 2> /dev/null || true
start_server
check DIFF '* seat eze at t1' 'OK 1'
check DISCARD OK
check TABLES '* t1 0/10 bride=0/10 groom=0/10' 'OK 1'

kill "$pid"
wait "$pid" || { echo "it didn't exit cleanly on SIGTERM"; exit 1; }
