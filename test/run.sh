#!/bin/sh
# Tests the output and exit codes of the built program, $PROGRAM. It runs in an empty folder.
set -eu

# Runs a command, saves what it prints in the files out and err, and checks its exit code.
expect_exit() {
  expected_code=$1
  shift
  code=0
  "$@" > out 2> err || code=$?
  if [ "$code" != "$expected_code" ]; then
    echo "$*: expected exit code $expected_code, but got $code: $(cat err)"
    exit 1
  fi
}

expect_text() {
  grep -qF -- "$2" "$1" || { echo "expected '$2' in $1, but got: $(cat "$1")"; exit 1; }
}

printf 'rate 32/s\nteam t\nservice a\n' > budget
cat > log <<'END'
2027-01-06T10:00:00Z a DEBUG a1
2027-01-06T10:00:00Z a ERROR a2
END
cat > expected <<'END'
2027-01-06T10:00:00Z a ERROR a2
2027-01-06T10:00:00.000Z logshare WARN suppressed service=a lines=1 bytes=32 debug=1
END
expect_exit 0 "$PROGRAM" budget log
diff expected out
cat log | "$PROGRAM" budget | diff expected -

# With an interval this short, a timer would run out between any two reads. A regular file has none,
# even as standard input.
printf 'rate 32/us\ninterval 1us\n' > brief
awk 'BEGIN { for (at = 0; at < 100000; at++) print "2027-01-06T10:00:00Z a ERROR a2" }' > flood
cat > expected <<'END'
2027-01-06T10:00:00Z a ERROR a2
2027-01-06T10:00:00.000Z logshare WARN suppressed service=a lines=99999 bytes=3199968 error=99999
END
expect_exit 0 "$PROGRAM" brief flood
diff expected out
expect_exit 0 "$PROGRAM" brief < flood
diff expected out

expect_exit 2 "$PROGRAM" budget missing
expect_text err 'no such file or folder'

expect_exit 0 "$PROGRAM" --help
expect_text out usage
