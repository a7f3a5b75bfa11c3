#!/bin/sh
# Runs four one-hour logs that are joined end to end, a million lines in all, through the built
# program, $PROGRAM. With a wait of an hour, the same lines should pass as if they were merged.
set -eu

printf 'rate 12KB/s\nburst 20KB\nteam t\nservice s0\nservice s1\nservice s2\nservice s3\n' > budget
{ cat budget; echo 'wait 1h'; } > waiting

# s0 floods, and each of the others logs 30 lines a second, which is within its share.
awk 'BEGIN {
  srand(1)
  split("DEBUG DEBUG INFO ERROR", levels)
  padding = sprintf("%60s", "")
  for (service = 0; service < 4; service++) {
    for (second = 0; second < 3600; second++) {
      for (at = 0; at < (service == 0 ? 188 : 30); at++) {
        printf "2027-01-06T10:%02d:%02dZ s%d %s %d%s\n", second / 60, second % 60, service,
          levels[int(rand() * 4) + 1], ++number, substr(padding, 1, int(rand() * 60))
      }
    }
  }
}' > log

"$PROGRAM" waiting log > out
if grep -E 'service=s[123]|late=' out; then echo "a quiet or late line was lost"; exit 1; fi
grep -q 'service=s0' out || { echo "the flood lost nothing"; exit 1; }

# Sorting by the lines' numbers puts those that passed back in the order of the joined file.
export LC_ALL=C
sort -s -k 1,1 log > merged
"$PROGRAM" budget merged | grep -v ' logshare ' | sort -n -k 4,4 > expected
grep -v ' logshare ' out | cmp expected -
