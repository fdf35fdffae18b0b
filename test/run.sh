#!/bin/sh
# Tests the output and exit codes of the built program, $PROGRAM. It runs in an empty folder.
set -eu

# Runs a command, saves what it prints in the files out and err, and checks its exit code.
expect_exit() {
  expected_code=$1
  shift
  code=0
  "$@" > out 2> err || code=$?
  if [ "$code" != "$expected_code" ]; then
    echo "$*: expected exit code $expected_code, but got $code: $(cat err)"
    exit 1
  fi
}

expect_text() {
  grep -qF -- "$2" "$1" || { echo "expected '$2' in $1, but got: $(cat "$1")"; exit 1; }
}

cat > in <<'END'
zone   2027-03-01T00:00+01:00 Europe/Berlin
asleep 2027-03-01T23:00+01:00 2027-03-02T07:00+01:00
END
expect_exit 0 "$PROGRAM" in in
expect_text out 'Main sleep: 8h asleep, Mon 23:00 to Tue 07:00 (UTC+01:00)'

echo 'asleep all night' > bad
expect_exit 1 "$PROGRAM" bad
expect_text err 'bad:1: '

expect_exit 2 "$PROGRAM" missing
expect_text err 'no such file or folder'

if [ -w /dev/full ]; then
  expect_exit 3 sh -c '"$PROGRAM" in > /dev/full'
  expect_text err 'the diary is incomplete'
fi

expect_exit 0 "$PROGRAM" --help
expect_text out usage
