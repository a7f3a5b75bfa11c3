#!/bin/sh
# Runs a million lines through the built program, $PROGRAM, with `remind`. 300 pods stay noisy for
# 20 minutes, while 240,000 services come and go, and each of those is paused for 5 minutes.
set -eu

printf 'rate 10KB/s\n' > budget
{ cat budget; echo 'remind 5m'; } > reminding

awk 'BEGIN {
  padding = sprintf("%80s", "")
  for (second = 0; second < 1200; second++) {
    when = sprintf("2027-01-06T10:%02d:%02dZ", second / 60, second % 60)
    for (at = 0; at < 600; at++) print when, "pod" at % 300, "INFO", ++number, padding
    for (at = 0; at < 200; at++) print when, "job" ++number, "DEBUG", padding
  }
}' > log

"$PROGRAM" budget log | grep -v ' logshare ' > expected
"$PROGRAM" reminding log > out
grep -v ' logshare ' out | cmp expected -

# A pod hears at once, after 5, 10 and 15 minutes, and when the input ends.
awk '
  function fail(message) { print message; exit 1 }
  function value(field) { sub(/^[a-z]*=/, "", field); return field }
  FILENAME == "log" { unreported[$2]++; next }
  $2 != "logshare" { unreported[$2]--; next }
  { service = value($5); unreported[service] -= value($6) }
  service ~ /^pod/ { heard[service] = heard[service] " " substr($1, 15, 5) }
  END {
    for (service in unreported) if (unreported[service] != 0) fail(service " does not add up")
    for (pod = 0; pod < 300; pod++) {
      times = heard["pod" pod]
      if (times != " 00:00 05:00 10:00 15:00 19:59") fail("pod" pod " heard at" times)
    }
  }
' log out
