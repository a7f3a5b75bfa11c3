# logshare

Limits a combined log stream to a byte rate, and divides the allowance among teams and services so
that one noisy source can't drown the rest. It passes the chosen lines in order, and adds a notice
for each service that lost some.

    stet release -o out/logshare    # builds it. Put the folder out/ on your PATH.

    logshare CONFIG [FILE]          # filters FILE, or standard input
    logshare --shares CONFIG        # shows what each service is sure of

## An example

    cat > budget.conf <<'END'
    rate 200/s
    team shop 3
      service cart 2
      service search 1
    team data 1
      service etl
    END

    logshare budget.conf <<'END'
    2027-01-06T10:00:00.1Z etl DEBUG row 1
    2027-01-06T10:00:00.2Z etl DEBUG row 2
    2027-01-06T10:00:00.3Z etl DEBUG row 3
    2027-01-06T10:00:00.4Z etl DEBUG row 4
    2027-01-06T10:00:00.5Z cart DEBUG opened
    2027-01-06T10:00:00.6Z etl ERROR disk full
    END

cart is within its share, so it keeps its line. etl borrows what the shop doesn't use, and its error
goes ahead of its debug lines:

    2027-01-06T10:00:00.1Z etl DEBUG row 1
    2027-01-06T10:00:00.2Z etl DEBUG row 2
    2027-01-06T10:00:00.5Z cart DEBUG opened
    2027-01-06T10:00:00.6Z etl ERROR disk full
    2027-01-06T10:00:00.600Z logshare WARN suppressed service=etl lines=2 bytes=78 debug=2

## The input
A line is `TIMESTAMP SERVICE LEVEL MESSAGE`, with an RFC 3339 timestamp. The levels are trace, debug,
info, warn, error and fatal, in either case. A line with no known level counts as info, and one with
no timestamp is charged to a service called `-`.

## The configuration
| Line | Meaning |
|-|-|
| `rate 64KB/s` | The limit, which is required. `1MiB/m` and `500/10s` work too. KB is 1,000 bytes and KiB is 1,024. |
| `interval 1s` | How often the bytes are divided. The default is 1s. |
| `burst 1MB` | The most that all services together may save. It's divided as the rate is. The default is 0. |
| `team NAME [WEIGHT]` | A team. A weight is a whole number, and is 1 if it's left out. |
| `service NAME [WEIGHT]` | A service of the team above it. |
| `unlisted WEIGHT` | Reserves a team's share for the services that aren't listed, which divide it equally. Without it, they can only borrow. |

A word that starts with `#` begins a comment.

## How an interval is decided
If its lines fit the allowance, they all pass. Otherwise:
1. Each service spends its own share, on its most severe lines first, and then its earliest.
2. It saves what's left, up to its part of the burst, and lends the rest.
3. Its teammates borrow first, and then the other teams, by weight.
4. A service that still has lines spends its savings.

Notices come on top of the rate. Lines are held until their interval ends, which on a pipe is at most
one interval and one more second after its first line. SIGINT, SIGTERM and SIGHUP write what's held
before they end the program. It exits with 2 if it can't read its arguments, configuration or input,
and with 3 if it can't write. NOTES.md has the finer rules.

## Lines that are late or early
Nobody can tell which clock is right, so timestamps are taken as written, and an interval is opened
once at most. A line that's stamped in one that has never been opened ends the open interval and
opens its own, whether that's earlier or later. Any other line counts in the open interval.

Empty intervals are saved only when a line goes beyond the latest interval ever opened, and only
those between the two. They aren't saved if the next interval to open is earlier than that line's.

On a pipe, a timer also ends a quiet interval, and follows a clock that was set back, at the full
rate. Only then is an interval opened again.

This has its limits:
- A clock that's an hour off can add up to an hour's allowance.
- With a burst, an empty interval that was saved counts a second time if a late line then opens it.
  A stream that keeps doing that can pass nearly twice the rate.
- A line that's early or late can make others share an interval. A service can then lose lines
  although, by their timestamps, it kept within its share.
- After a far-future line, a file's empty intervals aren't saved. Nor are a pipe's, except the one
  that the timer opens.

## What's proved
For the lines that are counted in an interval:
- A service whose lines fit its share has all of them marked to pass. The formula for a share is
  proved to be exact to the byte. Giving it the right weights is only tested.
- No line is marked to pass unless all of that service's more severe lines are.
- At each level, the lines marked to pass and the count of suppressed ones add up to the lines that
  were counted, and so do their bytes.
- What passes, plus what's saved, grows by no more than the allowance in each interval, and no service
  saves more than its limit. That the shares add up to no more than the allowance is checked at
  startup.

For timestamps in any order, as long as a pipe's timer hasn't run out:
- After the first timestamp, a line is found to end the open interval if, and only if, its own is
  unopened. An interval that has been opened never counts as unopened again.
- However wrong its timestamp is, a line uses up no interval but its own, while there are at most
  10,000 runs of unopened ones.

The rest is only tested: reading lines and the configuration, choosing a line's service, giving one
allowance for each interval that ends, saving empty intervals, the timer, which runs are forgotten,
lending by weight and without waste, and writing the marked lines in order with their notices. The
tests check the rules in NOTES.md from input to output, on generated streams and on a million lines.
