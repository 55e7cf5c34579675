#!/bin/bash
# Checks where the server keeps its journal, who can read it, and its exit codes when it can't start.
# The test runner sets PROGRAM and PORT.
set -e
umask 022
"$PROGRAM" --init --data kept &> log
"$PROGRAM" --listen "127.0.0.1:$PORT" --data kept > ready 2> log &
pid=$!
trap 'kill "$pid" 2> /dev/null || true' EXIT

for _ in $(seq 300); do
  [ -s ready ] && break
  sleep 0.1
done

fail() {
  echo "$1"
  exit 1
}

[ -s kept/journal.0 ] && [ ! -e data ] || fail "the journal isn't where --data says"
for path in kept kept/*; do
  [[ $(ls -ld "$path") == ????------* ]] || fail "other users have access to $path"
done

# Runs the server with the arguments after $1, and expects it to exit with the code $1.
expect_exit_code() {
  code=0
  timeout 30 "$PROGRAM" "${@:2}" > /dev/null 2>&1 || code=$?
  [ "$code" = "$1" ] || fail "with \"${*:2}\" it exited with $code"
}

expect_exit_code 2
expect_exit_code 2 --listen nowhere
expect_exit_code 2 --listen "127.0.0.1:$PORT" --unknown
expect_exit_code 2 --listen "127.0.0.1:$PORT" --init
expect_exit_code 5 --listen "127.0.0.1:$PORT"
expect_exit_code 5 --init --data kept
[ ! -e data ] || fail "a command that was refused made the data folder"

expect_exit_code 0 --init
[ -s data/journal.0 ] || fail "the journal isn't in data by default"
expect_exit_code 1 --listen "127.0.0.1:$PORT"  # The port is in use.

mkdir piped
mkfifo piped/journal.0
expect_exit_code 1 --listen "127.0.0.1:$PORT" --data piped
expect_exit_code 1 --init --data piped

truncate -s 0 kept/journal.0 kept/journal.1  # The first server still has them open.
expect_exit_code 3 --listen "127.0.0.1:$PORT" --data kept
expect_exit_code 5 --init --data kept
