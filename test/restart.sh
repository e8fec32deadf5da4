#!/bin/bash
# Checks that the built server keeps confirmed work through a kill, stops on SIGTERM, and opens
# what earlier releases saved.
# The test runner sets PROGRAM and PORT.
set -e
trap 'kill "$pid" 2> /dev/null || true' EXIT

export COMMITTEE=ada:ada-token-that-is-only-for-tests,bola:bola-token-that-is-only-for-tests

# Opens a connection as file descriptor 3.
connect() { exec 3<> "/dev/tcp/127.0.0.1/$PORT"; }

log_in() {
  connect
  check "LOGIN $1-token-that-is-only-for-tests" "OK $1"
}

# Starts the server on the folder $1, and signs Ada in.
start_server() {
  "$PROGRAM" --listen "127.0.0.1:$PORT" --data "$1" &
  pid=$!
  for _ in $(seq 300); do
    (connect) 2> /dev/null && break
    sleep 0.1
  done
  log_in ada
}

stop_server() {
  kill "$pid"
  wait "$pid" || { echo "it didn't exit cleanly on SIGTERM"; exit 1; }
}

# Sends the request $1, and exits with an error unless the other arguments are the reply's lines.
check() {
  printf '%s\n' "$1" >&3
  for expected in "${@:2}"; do
    read -r -t 20 line <&3 || line='no reply'
    [ "$line" = "$expected" ] || { echo "$1 gave '$line' and not '$expected'"; exit 1; }
  done
}

start_server data
check 'ADD TABLE t1 10' OK
check 'ADD HOUSEHOLD eze groom: Eze, Obi; Eze, Ngozi' OK
check COMMIT 'OK 1'
check 'SEAT eze t1' OK

kill -9 "$pid"
wait "$pid" 2> /dev/null || true
start_server data
check DIFF '* seat eze at t1' 'OK 1'
check DISCARD OK
check TABLES '* t1 0/10 bride=0/10 groom=0/10' 'OK 1'
stop_server

# The first release wrote these two folders. In each, family is committed at t1.
tar -xzf "$(dirname "$0")/saved/first-release.tar.gz" --no-same-owner

# Here Ada also has a draft, with one guest under two spellings.
start_server one-spelling
check 'OPEN name' 'OK 1 version=2 guests=1'
check 'FETCH 1 9' '* t1 family Abdul-Rahman, Musa' 'OK 1 left=0'
check 'ADD HOUSEHOLD office groom: Abdulrahman, Musa' 'ERR duplicate family office Abdulrahman, Musa'
check DIFF '* household okafor groom: Okafor, J.C.; Okafor, JC' '* seat okafor at t2' 'OK 2'
check COMMIT '* duplicate okafor okafor Okafor, JC' 'ERR conflict'
check 'SET HOUSEHOLD okafor groom: Okafor, JC' OK
check COMMIT 'OK 3'
stop_server

# Here office is committed too, with family's guest under another spelling.
start_server two-spellings
check HOUSEHOLDS '* family bride 1 at t1' '* office groom 1 at t2' 'OK 2'
check GROUPS 'OK 0'
check 'DROP HOUSEHOLD office' OK
check 'GROUP kano family' OK
check 'RESERVE t1 kano' OK
stop_server
start_server two-spellings
check COMMIT 'OK 4'
check GROUPS '* kano guests=1 waiting=0 tables=t1' 'OK 1'
check 'OPEN name' 'OK 1 version=4 guests=1'
check 'FETCH 1 9' '* t1 family Abdul-Rahman, Musa' 'OK 1 left=0'
stop_server

# The first release that kept trails wrote this folder. Ada's draft corrects the son's name and
# joins him to ade, and Bola's seats obi. A third member has since given that id to a new household,
# and taken a guest out of ade.
tar -xzf "$(dirname "$0")/saved/trails-release.tar.gz" --no-same-owner
start_server trails
log_in bola
check COMMIT '* clash seat obi' 'ERR conflict'
log_in ada
check REBASE '* household ade bride: Adébáyọ̀, Ọlá; Adébáyọ̀, Fúnmi; Adébáyọ̀, Babátúndé' \
  '* household son dropped' '* seat son waiting' 'OK 3'
check DIFF 'OK 0'
check 'SHOW son' '* son bride 1 at t2' '* guest Adébáyọ̀, Túndé' 'OK 2'
stop_server
