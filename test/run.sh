#!/bin/sh
# Tests the output and exit codes of the built program, $PROGRAM. It runs in an empty folder.
# same_file.py tests which outputs are refused.
set -eu

# Runs a command, saves what it prints in the files out and err, and checks its exit code.
expect_exit() {
  expected_code=$1
  shift
  code=0
  "$@" > out 2> err || code=$?
  if [ "$code" != "$expected_code" ]; then
    echo "$*: expected exit code $expected_code, but got $code: $(cat err)"
    exit 1
  fi
}

expect_text() {
  grep -qF -- "$2" "$1" || { echo "expected '$2' in $1, but got: $(cat "$1")"; exit 1; }
}

printf 'X Y Z\n1.000 2.000 3.000\n1.010 -0.000 3.500' > scan.xyz
expect_exit 0 "$PROGRAM" pack scan.xyz -o scan.swp
expect_exit 0 "$PROGRAM" unpack scan.swp
cmp scan.xyz out

# Even a file that isn't a scan comes back, and through pipes.
"$PROGRAM" pack < "$PROGRAM" | "$PROGRAM" unpack | cmp - "$PROGRAM"

expect_exit 1 "$PROGRAM" unpack scan.xyz
expect_text err "isn't a sweep archive"

expect_exit 2 "$PROGRAM" pack missing
expect_text err 'no such file or folder'

expect_exit 0 "$PROGRAM" --help
expect_text out usage
