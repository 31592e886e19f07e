#!/bin/sh
# Tests the output and exit codes of the built program, $PROGRAM. It runs in an empty folder.
set -eu

# Runs a command, saves what it prints in the files out and err, and checks its exit code.
expect_exit() {
  expected_code=$1
  shift
  code=0
  "$@" > out 2> err || code=$?
  if [ "$code" != "$expected_code" ]; then
    echo "$*: expected exit code $expected_code, but got $code: $(cat err)"
    exit 1
  fi
}

expect_text() {
  grep -qF -- "$2" "$1" || { echo "expected '$2' in $1, but got: $(cat "$1")"; exit 1; }
}

printf '1\n2\n1\n' > keys
expect_exit 0 "$PROGRAM" keys
expect_text out '2 distinct'

seq 0 64 191936 > aligned
expect_exit 0 "$PROGRAM" aligned
expect_text out 'homes are all a multiple of 64 slots apart'
expect_text out 'RECOMMENDED'

expect_exit 1 "$PROGRAM" aligned --hash low-bits --probing linear
expect_text out 'NONE PASSES'

{ seq 0 8 319992; echo -1; } > sentinel
expect_exit 1 "$PROGRAM" sentinel --limit 2 --hash low-bits --probing linear --slots 131072
expect_text out 'mean 2.46'

expect_exit 2 "$PROGRAM" missing
expect_text err 'no such file or folder'

expect_exit 0 "$PROGRAM" --help
expect_text out usage
expect_text out --ignore-case

# Every kind of output is lost in every way: to a full disk, to a closed stream, and to descriptor
# 4, which is a pipe whose reader has gone.
mkfifo pipe
exec 3<> pipe 4> pipe 3<&-
for arguments in keys 'keys --csv' 'keys --limit 1' 'keys --limit 1 --csv' --help -h 'keys -h'; do
  for loss in '> /dev/full' '>&-' '>&4'; do
    expect_exit 3 sh -c "\"\$PROGRAM\" $arguments $loss"
    expect_text err 'fitting-room: output was lost'
  done
done

# A warning comes after the output, and losing it doesn't change the exit code.
printf 'Host\rAccept\r' > headers
"$PROGRAM" headers --text 2>&1 | tail -n 1 > out
expect_text out 'warning: headers seems to have CR line endings'
for loss in '2> /dev/full' '2>&-' '2>&4'; do
  expect_exit 0 sh -c "\"\$PROGRAM\" headers --text $loss"
  expect_text out 'RECOMMENDED'
done
