#!/bin/sh
# Tests the output and exit codes of the built program, $PROGRAM. It runs in an empty folder.
set -eu

# Runs a command, saves what it prints in the files out and err, and checks its exit code.
expect_exit() {
  expected_code=$1
  shift
  code=0
  "$@" > out 2> err || code=$?
  if [ "$code" != "$expected_code" ]; then
    echo "$*: expected exit code $expected_code, but got $code: $(cat err)"
    exit 1
  fi
}

expect_text() {
  grep -qF -- "$2" "$1" || { echo "expected '$2' in $1, but got: $(cat "$1")"; exit 1; }
}

printf '@r1\nACGT\n+\n@III\n@r2\nACGT\n+\n@III\n' > reads.fq
printf 'shard\tstart\tend\n1\t0\t16\n2\t16\t32\n' > expected
expect_exit 0 "$PROGRAM" -n 2 reads.fq
diff expected out

gzip -c reads.fq > reads.fq.gz
expect_exit 1 "$PROGRAM" -n 2 reads.fq.gz
expect_text err 'compressed with gzip'
expect_text err 'bgzip'

# A pipe has no size, and mustn't be taken for an empty file.
mkfifo pipe
expect_exit 2 "$PROGRAM" -n 2 pipe
expect_text err "it's a pipe"

# Nor must a file that has more in it than its size says.
if [ -r /proc/version ]; then
  expect_exit 2 "$PROGRAM" -n 2 --verify /proc/version
fi

if [ -w /dev/full ]; then
  expect_exit 3 sh -c '"$0" -n 2 reads.fq > /dev/full' "$PROGRAM"
  expect_exit 3 sh -c '"$0" --plan expected --extract 2 reads.fq > /dev/full' "$PROGRAM"

  cp reads.fq mates.fq
  "$PROGRAM" -n 2 reads.fq mates.fq > pair.tsv
  expect_exit 3 sh -c '"$0" --plan pair.tsv --extract 2 reads.fq mates.fq > /dev/full' "$PROGRAM"
fi
