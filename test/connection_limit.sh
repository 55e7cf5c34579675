#!/bin/bash
# Opens connections until the server has no room for another. That one has to be told so, and the
# others have to go on working. The test runner sets PROGRAM and PORT.
set -e
trap '' PIPE
"$PROGRAM" --init &> log

# With this much memory, there's room for no more than 256 of the longest lines.
STET_MEMORY=64M "$PROGRAM" --listen "127.0.0.1:$PORT" > ready 2> log &
pid=$!
trap 'kill "$pid" 2> /dev/null || true' EXIT

for _ in $(seq 300); do
  [ -s ready ] && break
  sleep 0.1
done

# Sends the request $2 on the connection $1, and sets `reply`.
ask() {
  echo "$2" >&"$1" || true
  read -r -t 30 -u "$1" reply || reply='no reply'
}

fail() {
  echo "$1"
  exit 1
}

served=()
for n in $(seq 257); do
  exec {socket}<> "/dev/tcp/127.0.0.1/$PORT"
  ask "$socket" "REGISTER subject-$n id:int"
  [ "$reply" = "OK $n 1 added" ] || break
  served+=("$socket")
done
[ "$reply" = 'ERR busy' ] || fail "connection $n got $reply"
[ "${#served[@]}" -ge 64 ] || fail "only ${#served[@]} connections were served"

# `read` ends with 1 when the connection is closed, and with over 128 if its time runs out.
status=0
read -r -t 30 -u "$socket" reply 2> /dev/null || status=$?
[ "$status" = 1 ] || fail "the refused connection wasn't closed"

# Nobody was evicted, and the refused client's request wasn't run.
for socket in "${served[@]}"; do
  ask "$socket" "ID $n"
  [ "$reply" = 'ERR missing' ] || fail "an open connection got $reply"
done

# A client that leaves makes room, once the server has noticed.
exec {socket}>&-
for _ in $(seq 100); do
  exec {socket}<> "/dev/tcp/127.0.0.1/$PORT"
  ask "$socket" "REGISTER subject-$n id:int"
  [ "$reply" = 'ERR busy' ] || break
  exec {socket}>&-
  sleep 0.1
done
[ "$reply" = "OK $n 1 added" ] || fail "after a client left, a new one got $reply"
