#!/bin/sh
# Runs a million lines that are out of order through the built program, $PROGRAM. Every line is 32
# bytes, as the allowance is, so exactly one should pass for each distinct second.
set -eu

printf 'rate 32/s\nteam t\nservice a\nservice b\n' > budget

# b is two seconds behind a. They skip the odd seconds, which leaves 50,000 runs of unopened
# intervals, and now and then there's a line from the far future or past.
awk 'function line(year, second, service) {
  printf "%d-01-%02dT%02d:%02d:%02dZ %s INFO abc\n", year, 1 + int(second / 86400),
    int(second / 3600) % 24, int(second / 60) % 60, second % 60, service
}
BEGIN {
  for (second = 2; second < 100000; second += 4) {
    if (second % 10000 == 2) line(second % 20000 == 2 ? 2099 : 1971, second, "b")
    for (at = 0; at < 20; at++) { line(2027, second, "a"); line(2027, second - 2, "b") }
  }
}' > log

"$PROGRAM" budget log > out

seconds=$(cut -d ' ' -f 1 log | sort -u | wc -l)
passed=$(grep -vc ' logshare ' out)
[ "$passed" -eq "$seconds" ] || { echo "$passed lines passed in $seconds seconds"; exit 1; }
