#!/bin/sh
# Tests the exit codes of the built program, $PROGRAM, and how it takes pipes, links and odd file
# names on its command line. It runs in an empty folder.
set -eu

# Runs a command, saves what it prints in the files out and err, and checks its exit code.
expect_exit() {
  expected_code=$1
  shift
  code=0
  "$@" > out 2> err || code=$?
  if [ "$code" != "$expected_code" ]; then
    echo "$*: expected exit code $expected_code, but got $code: $(cat err)"
    exit 1
  fi
}

expect_text() {
  grep -qF -- "$2" "$1" || { echo "expected '$2' in $1, but got: $(cat "$1")"; exit 1; }
}

echo 'entry fn main() { use camera; }' > code
echo 'declare camera;' > manifest
expect_exit 0 "$PROGRAM" code manifest
expect_text out 'The declaration matches the code.'

expect_exit 1 "$PROGRAM" code
expect_text out 'undeclared: camera'

# A path that's given again is a copy, even if it can only be read once.
cat code | expect_exit 0 "$PROGRAM" /dev/stdin manifest /dev/stdin
expect_text out 'left out: /dev/stdin is a copy of /dev/stdin'

# A file's name can't forge a line of the report.
forged=$(printf 'x\nok: camera')
cp code "$forged"
expect_exit 1 "$PROGRAM" "$forged"
if grep '^ok' out; then exit 1; fi

expect_exit 2 "$PROGRAM" missing
expect_text err 'no such file or folder'

expect_exit 0 "$PROGRAM" --help
expect_text out usage

# Nor can it pass for an option, even if it's a link that leads nowhere.
mkdir upload
cd upload
cp ../code main.app
ln -s nowhere ./--help
expect_exit 2 "$PROGRAM" --help main.app
expect_text err 'would be taken for an option'
