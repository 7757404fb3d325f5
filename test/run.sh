#!/bin/sh
# Tests the output and exit codes of the built program, $PROGRAM. It runs in an empty folder.
set -eu

# Runs a command, saves what it prints in the files out and err, and checks its exit code.
expect_exit() {
  expected_code=$1
  shift
  code=0
  "$@" > out 2> err || code=$?
  if [ "$code" != "$expected_code" ]; then
    echo "$*: expected exit code $expected_code, but got $code: $(cat err)"
    exit 1
  fi
}

expect_text() {
  grep -qF -- "$2" "$1" || { echo "expected '$2' in $1, but got: $(cat "$1")"; exit 1; }
}

cp "$(dirname "$0")/../examples/gearbox.json" cell.json
expect_exit 0 "$PROGRAM" cell.json -o plan.svg
expect_text plan.svg 'Scale 1:6'
expect_text out 'Mount the shoulder at x 700, y 400 mm'

sed 's/325/50/' cell.json > short.json
expect_exit 1 "$PROGRAM" short.json -o plan.svg
expect_text out 'No mount reaches every station'

expect_exit 2 "$PROGRAM" missing -o plan.svg
expect_text err 'no such file or folder'

ln -s loop.svg loop.svg
for unusable in loop.svg "$(printf '%0300d' 0 | tr 0 a).svg"; do
  expect_exit 3 "$PROGRAM" cell.json -o "$unusable"
  expect_text err "the drawing wasn't saved"
done

expect_exit 0 "$PROGRAM" --help
expect_text out usage
