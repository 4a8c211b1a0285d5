#!/bin/sh
# Tests the output and exit codes of the built program, $PROGRAM. It runs in an empty folder.
set -eu

# Runs a command, saves what it prints in the files out and err, and checks its exit code.
expect_exit() {
  expected_code=$1
  shift
  code=0
  "$@" > out 2> err || code=$?
  if [ "$code" != "$expected_code" ]; then
    echo "$*: expected exit code $expected_code, but got $code: $(cat err)"
    exit 1
  fi
}

expect_text() {
  grep -qF -- "$2" "$1" || { echo "expected '$2' in $1, but got: $(cat "$1")"; exit 1; }
}

printf 'layer base\nA(Ctrl) B\n' > keys
printf '<kbd>Ctrl+B</kbd>\n' > in
printf '<kbd>Ctrl+B</kbd> (hold A, tap B)\n' > expected
expect_exit 0 "$PROGRAM" keys in
diff expected out

expect_exit 1 "$PROGRAM" in keys
expect_text err 'in:1: expected "layer"'

expect_exit 2 "$PROGRAM" keys missing
expect_text err 'no such file or folder'

expect_exit 0 "$PROGRAM" --help
expect_text out usage

expect_exit 3 sh -c '"$PROGRAM" keys in > /dev/full'
expect_text err 'the output is incomplete'
