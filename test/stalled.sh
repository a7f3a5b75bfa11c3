#!/bin/sh
# Stops the built program, $PROGRAM, while whatever reads its output has stalled.
set -eu

printf 'rate 1MB/s\n' > budget
cat > log <<'END'
2027-01-06T10:00:00Z a INFO written
2027-01-06T10:00:01Z a INFO held
END
mkfifo input output

# The output is full before the program starts, and nobody reads it until well after the signal.
{ until [ -e resumed ]; do sleep 0.1; done; tr -d '\0' > out; } < output &
reader=$!
exec 4> output
dd if=/dev/zero of=output oflag=nonblock bs=4096 count=1024 2> /dev/null || true

"$PROGRAM" budget < input >&4 &
program=$!
exec 3> input 4>&-
cat log >&3
sleep 3
kill -TERM "$program"
sleep 7
: > resumed

code=0
wait "$program" || code=$?
wait "$reader"
[ "$code" = 143 ] || { echo "expected exit code 143, but got $code"; exit 1; }
diff log out
