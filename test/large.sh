#!/bin/sh
# Runs a million lines from 200 services through the built program, $PROGRAM, while two of them
# flood, and checks the output against the input.
set -eu

awk 'BEGIN {
  print "rate 400KB/s\nburst 2MB"
  for (service = 0; service < 200; service++) {
    if (service % 10 == 0) print "team t" service
    print "service s" service
  }
}' > budget

# Each share is 2,000 bytes a second. Apart from s0 and s10, a service logs 20 lines of under 90.
awk 'BEGIN {
  srand(1)
  split("DEBUG DEBUG INFO ERROR", levels)
  padding = sprintf("%45s", "")
  for (second = 0; second < 50; second++) {
    for (at = 0; at < 20000; at++) {
      service = at % 5 == 0 ? at / 5 % 200 : at % 2 * 10
      printf "2027-01-06T10:00:%02dZ s%d %s %d%s\n", second, service, levels[int(rand() * 4) + 1],
        ++number, substr(padding, 1, int(rand() * 45))
    }
  }
}' > log

"$PROGRAM" budget log > out

awk '
  function fail(message) { print message; failed = 1; exit 1 }
  function value(field) { sub(/^[a-z]*=/, "", field); return field }
  FILENAME == "log" { unreported[$2]++; next }
  { second = substr($1, 18, 2) + 0 }
  $2 == "logshare" {
    service = value($5)
    unreported[service] -= value($6)
    if (service != "s0" && service != "s10") fail("a service lost lines within its share: " $0)
    if (/error=/ && (service, second) in passed_debug) fail("an error was lost first: " $0)
    next
  }
  {
    unreported[$2]--
    if ($3 == "DEBUG") passed_debug[$2, second] = 1
    if ($4 + 0 <= last_number) fail("out of order: " $0)
    last_number = $4 + 0
    bytes += length($0) + 1
    if (bytes > 400000 * (second + 1)) fail("over the rate: " $0)
  }
  END {
    if (failed) exit 1
    for (service in unreported) if (unreported[service] != 0) fail(service " does not add up")
    if (bytes < 400000 * 50 - 2000000 - 50 * 90) fail("only " bytes " bytes passed")
  }
' log out
