#!/bin/sh
# Tests the built program, $PROGRAM, on a pipe that stays open.
set -eu

echo '2027-01-06T10:00:00Z a INFO hello' > expected
mkfifo pipe

# A held line comes out by itself when the input goes quiet.
printf 'rate 1KB/s\ninterval 100ms\n' > budget
"$PROGRAM" budget < pipe > out &
exec 3> pipe
cat expected >&3
tries=0
until cmp -s expected out; do
  tries=$((tries + 1))
  [ "$tries" -le 300 ] || { echo "the line was still held after 30 seconds"; exit 1; }
  sleep 0.1
done
exec 3>&-
wait $!

# SIGTERM writes what's held. The first line's output shows that the second has been read.
printf 'rate 1KB/s\ninterval 1h\n' > budget
echo '2027-01-06T11:00:00Z a INFO goodbye' >> expected
: > out
"$PROGRAM" budget < pipe > out &
exec 3> pipe
cat expected >&3
tries=0
until [ -s out ]; do
  tries=$((tries + 1))
  [ "$tries" -le 300 ] || { echo "the first interval wasn't written in 30 seconds"; exit 1; }
  sleep 0.1
done
kill -TERM $!
code=0
wait $! || code=$?
[ "$code" = 143 ] || { echo "expected exit code 143, but got $code"; exit 1; }
diff expected out
