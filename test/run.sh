#!/bin/sh
# Tests the output and exit codes of the built program, $PROGRAM. It runs in an empty folder.
set -e
set -u

# Runs a command, saves what it prints in the files out and err, and checks its exit code.
expect_exit() {
  expected_code=$1
  shift
  code=0
  "$@" > out 2> err || code=$?
  if [ "$code" != "$expected_code" ]; then
    echo "$*: expected exit code $expected_code, but got $code: $(cat err)"
    exit 1
  fi
}

expect_text() {
  grep -qF -- "$2" "$1" || { echo "expected '$2' in $1, but got: $(cat "$1")"; exit 1; }
}

cat > plan <<'END'
route: 30 m
time: 10 min
handover: 1 s
person: Fast, loaded 1.5 m/s, empty 2 m/s
person: Slow, loaded 0.5 m/s, empty 2 m/s
END
expect_exit 0 "$PROGRAM" plan
expect_text out 'Recommended: Slow, Fast'

expect_exit 2 "$PROGRAM" missing
expect_text err 'no such file or folder'

expect_exit 0 "$PROGRAM" --help
expect_text out usage

# The picture can be printed, to a file or down a pipe, and is then all that's on standard output.
expect_exit 0 "$PROGRAM" plan -o /dev/stdout
cmp out bucket-chain.svg
expect_text err 'Recommended: Slow, Fast'
"$PROGRAM" plan -o /dev/stdout 2> err | cmp - bucket-chain.svg
