#!/bin/bash
# Fills a server that has little memory. It has to refuse more versions and subjects, and go on
# with everything else. The test runner sets PROGRAM and PORT.
set -e
"$PROGRAM" --init &> log
STET_MEMORY=64M "$PROGRAM" --listen "127.0.0.1:$PORT" > ready 2> log &
pid=$!
trap 'kill "$pid" 2> /dev/null || true' EXIT

for _ in $(seq 100); do
  [ -s ready ] && break
  sleep 0.1
done
exec 3<> "/dev/tcp/127.0.0.1/$PORT"

# Sends the request $1, and sets `reply`. With cat, a long line goes out in one write.
ask() {
  cat <<< "$1" >&3
  read -r -t 30 reply <&3 || reply='no reply'
}

expect_reply() {
  ask "$1"
  [ "$reply" = "$2" ] || { echo "${1:0:40} gave ${reply:0:80}"; exit 1; }
}

expect_reply "REGISTER small$(printf ' a%.0s' $(seq 131000))" 'ERR too_many_fields'
expect_reply 'REGISTER small id:int' 'OK 1 1 added'

fields=$(seq -f 'f%0127g:int' -s ' ' 1000)
for n in $(seq 1000); do
  ask "REGISTER large-$n $fields"
  [ "$reply" = "OK $((n + 1)) 1 added" ] || break
done
[ "$reply" = 'ERR not_saved' ] || { echo "registration $n gave $reply"; exit 1; }

# The room that was too little for a large schema may still hold some subjects with no versions.
for n in $(seq 3000); do
  ask "MODE another-$n full"
  [ "$reply" = 'OK full' ] || break
done
[ "$reply" = 'ERR not_saved' ] || { echo "new subject $n gave $reply"; exit 1; }

expect_reply 'MODE small full' 'OK full'
expect_reply 'DELETE small 1' 'OK 1 1 deleted'
expect_reply 'REGISTER small id:int' 'OK 1 1 restored'
expect_reply 'DELETE small all' 'OK deleted 1'
expect_reply 'RESTORE small 1' 'OK 1 1 restored'
expect_reply 'ID 1' 'OK 1 1 live small id:int'
