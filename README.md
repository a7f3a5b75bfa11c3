# logshare

One chatty service can use up the logging allowance of a whole company. logshare is a filter that
limits a combined log stream to a byte rate, and divides that rate among teams and their services,
so that one noisy source can't drown the rest.

It cuts time into *intervals*, of one second by default. The bytes that the rate gives an interval
are its *allowance*, and each service has a *share* of that. A service that keeps within its share
loses nothing, and one that goes over loses its least severe lines first. The other lines come out
unchanged and in order, with a *notice* for each service that lost some.

## Building and running it
Build it in this folder with the Stet toolchain, and put it on your PATH:

    stet release -o out/logshare
    export PATH="$PWD/out:$PATH"

`logshare CONFIG FILE` filters a file, and `logshare CONFIG` filters standard input.
`logshare --shares CONFIG` shows each service's share, and reads no log.

### On a file
This configuration allows 200 bytes a second, and gives three quarters of them to the shop:

    cat > budget.conf <<'END'
    rate 200/s
    team shop 3
      service cart 2
      service search 1
    team data 1
      service etl
    END

    cat > app.log <<'END'
    2027-01-06T10:00:00.1Z etl DEBUG row 1
    2027-01-06T10:00:00.2Z etl DEBUG row 2
    2027-01-06T10:00:00.3Z etl DEBUG row 3
    2027-01-06T10:00:00.4Z etl DEBUG row 4
    2027-01-06T10:00:00.5Z cart DEBUG opened
    2027-01-06T10:00:00.6Z etl ERROR disk full
    END

    logshare budget.conf app.log

cart is within its share, so it keeps its line. etl borrows what the shop doesn't use, and its error
goes ahead of its debug lines:

    2027-01-06T10:00:00.1Z etl DEBUG row 1
    2027-01-06T10:00:00.2Z etl DEBUG row 2
    2027-01-06T10:00:00.5Z cart DEBUG opened
    2027-01-06T10:00:00.6Z etl ERROR disk full
    2027-01-06T10:00:00.600Z logshare WARN suppressed service=etl lines=2 bytes=78 debug=2

### On a pipe
Lines are held until their interval ends. In a file, only a timestamp or the end of the file ends
one. On a pipe, a timer does too. So this prints the same five lines after two seconds, while the
pipe is still open:

    (cat app.log; sleep 5) | logshare budget.conf

To filter a log as it grows, use `tail -F app.log | logshare budget.conf`. A pipe's line is held for
at most two intervals, one more second and any `wait`, not counting time spent writing. If every
line is stamped and on time, it's one interval less.

SIGINT, SIGTERM and SIGHUP write what's held before they end the program, however long the output's
reader takes. SIGKILL and SIGQUIT don't, and a second Ctrl-C may not. The program exits with 2 if it
can't read its arguments, configuration or input, and with 3 if it can't write.

## The input
A line is `TIMESTAMP SERVICE LEVEL MESSAGE`, with an RFC 3339 timestamp. That needs a `Z` or an
offset, and may have a space in place of its `T`. A line's size includes its line ending and any
color codes.

The levels are trace, debug, info, warn, error and fatal, in either case. One may be in color, or be
written as `[ WARN]`, `ERROR,`, `level=error` or `SEVERE`. A line with no known level counts as
info. NOTES.md has all the spellings, and the other fine rules.

A line with no timestamp, such as one from a stack trace, is charged to a service called `-`, and
you can give that a share with `service -`. A line is also charged to `-`, at its own time and
level, if its SERVICE isn't listed and begins with `{`, as JSON does, or is over 255 bytes long.

## The settings
| Line | Meaning |
|-|-|
| `rate 64KB/s` | The limit, which is required. `1MiB/m` and `50KB/10s` work too. KB is 1,000 bytes and KiB is 1,024. |
| `interval 1s` | How often the bytes are divided. The default is 1s. It has to be set if the rate is written for a time over one second and comes to under 1,000 bytes a second, as `5MB/d` does. |
| `wait 10s` | How long to wait for late lines, so that they count in their own interval. The default is 0s. |
| `remind 1m` | How long after a service's notice its next ones are held back, to be reported as one. The default is 0s. |
| `burst 1MB` | The most that all services together may save. It's divided as the rate is. The default is 0. |
| `team NAME [WEIGHT]` | A team. A weight is a whole number, and is 1 if it's left out. |
| `service NAME [WEIGHT]` | A service of the team above it. |
| `unlisted WEIGHT` | Reserves a team's share for the services that aren't listed, which is divided equally among those that log in an interval. With no teams, the default is 1. With teams and no `unlisted`, they can only borrow. |

A word that starts with `#` begins a comment. A size is at most 1PB and a weight at most
1,000,000,000. A team needs a service, and no team or service may be listed twice.

### How an interval is decided
If its lines fit the allowance, they all pass. Otherwise:
1. Each service spends its own share, on its most severe lines first, and then its earliest.
2. It saves what's left, up to its part of the burst, and lends the rest.
3. Its teammates borrow first, and then the other teams, by weight.
4. A service that still has lines spends its savings.

### Fewer notices
A service that stays noisy gets a notice every interval. With `remind`, it gets the first at once,
which starts a pause of that length. The notices that it would have had during the pause are added
up and written as one when the pause ends, which starts another. If there were none, its next loss
is reported at once. The same lines pass either way.

A pause has no timer, so while a pipe is quiet, held-back notices wait for more lines. When the
input ends, even by a signal or a failed read, each service gets one notice for all that's still
held back, after all other output.

### Choosing a wait
With no wait, a line whose interval has ended counts in the one that's open, and may be lost. With
`wait`, several intervals stay open, so a late line still counts in its own. Lines still come out in
their input order.

Take the longest that a line can be on its way, and add the most that the sources' clocks differ.
For a shipper that sends every five seconds, `wait 6s` will do. For logs that are joined end to end,
take the time that they cover. Then watch the notices. With a wait, one ends in `late=COUNT` if that
many of the service's lines in the interval, passed or lost, were stamped in another. That means
that the wait is too short, or that a clock is wrong.

A longer wait has its costs. On a pipe, every line comes out about the wait later, even if it was on
time. It also takes more memory, as described below.

## Limits
**Shares and notices**
- A share that's smaller than a line guarantees nothing. A longer `interval` makes shares larger.
- Notices come on top of the rate. A source that makes up a new service name for every line gets a
  notice, with the name in full, for every line that it loses, whatever `remind` is.

**Lines with no timestamp**
- A regular file with no timestamps gets one allowance. A pipe with none gets the full rate.
- Unstamped lines share a stamped line's interval until it ends. On a pipe, that one allowance may
  have to last for an interval, one more second and the wait.
- After a pipe's first timestamp, a silence pays for no burst of unstamped lines.

**Late lines**
- A line that's early or late by more than the wait can make others share an interval. A service can
  then lose lines although, by their timestamps, it kept within its share. If two logs of the same
  period are joined end to end, nearly all of the second shares one interval, unless the wait covers
  that period or they're merged by time first.
- Lines that come after a pipe's timer share another interval, and don't get what their own left
  unspent. So a service within its share can lose lines if its writer buffers them for longer than
  the timer waits. Set a longer wait, or have it flush each line.
- With a burst, a late line gets a full allowance even if its interval was saved as empty. Each such
  interval puts the stream up to an allowance ahead of the rate, until another empty one goes
  unsaved. If none comes, it stays ahead, and at worst passes nearly twice what its time allows.
- If late lines open intervals from before a pipe's first timestamp, the empty ones between them may
  be saved again, although they were saved as a silence.

**Wrong clocks**
- Timestamps are taken as written, so a clock that's an hour off can add up to an hour's allowance.
- One line from a clock that's off by more than the wait ends every open interval that's more than
  the wait away. Lines that then come for those share another interval, and may be lost.
- After a far-future line, a file's empty intervals aren't saved. Nor are a pipe's, except the one
  that the timer opens.
- A pipe whose clock went back saves no empty intervals until it passes the latest ever opened.
- A late source can look like a clock that was set back. So after a pipe has been quiet, an interval
  can get a second allowance for a source that's just one interval late, or that logs alone for a
  while, or once there has been a far-future line.
- Beyond 10,000 gaps in the timestamps, some gaps may be forgotten. A line that's later than the
  wait and stamped in one of those gets no interval of its own.

**Time and memory.** There's no largest line and no most services, but each has its cost.
- A line is held whole, even if it can't pass, so one of 1GB takes 2GB of memory.
- Each interval visits every listed service. 432,000 one-line intervals take about 4 seconds with
  200 services, and 50 with 2,000.
- An unlisted service takes about 1KB until its interval ends, so a million names in one take 1.3GB.
- With `remind`, a service is remembered until its pause ends. A million paused names take 170MB, or
  570MB if each has a notice held back.
- With `wait`, each service takes about 1KB in each open interval that it has logged in. Most of a
  flood isn't held, but each of those holds, for each level, about an allowance plus that service's
  part of the burst.
- With `wait 1h`, four one-hour logs joined end to end, a million lines in all, take about a second.
  They need 200MB with four services, and 750MB with 200 that each log every second.

## What's proved
`stet prove` shows that these hold for any input, in a run that doesn't crash. They start from the
settings, and from each line's timestamp, service and level, as the program has read them. The
numbers are those of the rules in NOTES.md.

**Nothing that's read goes missing unreported.**
- Each whole line that's read is counted once, for its service and its level.
- Apart from notices, the output is just the lines that were chosen to pass, unchanged, once and in
  order (5). Each is ready to be written as soon as it and all before it are decided.
- With no `remind`, an interval adds one notice for each service that lost lines, after the place of
  its last line (13). Its lines, bytes and counts by level are exactly what was lost (3).
- With `remind`, each count is either written or held back, just once and for its own service (3).
  Once there has been a timestamp, a paused service gets no notice until its pause or the input
  ends, and then gets one if it has anything unreported.
- When the input ends, a read fails or a signal is caught, the held lines are decided and written,
  and so are the held-back notices, unless a write fails.

**The lines that count in an interval are treated fairly.**
- If a service's lines fit its share, they all pass (1).
- A listed service's share, and its part of the burst, are what the weights come to, rounded down.
  An unlisted one's share is an equal part of what `unlisted` reserves.
- No line passes unless all of that service's more severe lines do (2).
- Each loan goes to the waiting team, and the waiting service in it, that has borrowed least for its
  weight, with no credit for time spent quiet.
- A held line isn't lost if the bytes that are neither passed nor saved would pay for it, unless its
  service lost a more severe one (6).

**No more passes than the intervals allow.**
- The lines that have passed come to at most one allowance for each interval that has ended, and one
  for each empty one that was saved. No more is ever saved than the burst (4).
- With no burst, a file in any order passes at most one allowance for each distinct interval among
  its timestamps, or one if it has none (7). A burst may add one for each interval in the wait, and
  one for each that the latest timestamp so far jumped over. The same holds for a pipe until its
  timer first runs out.
- Saving empty intervals never takes the count of decided and saved ones beyond the time from the
  first that was decided to the latest (9). NOTES.md says which ones that count leaves out.

**Lines count in the right interval,** as long as no timer has run out.
- A line counts in its own interval if that's open or has never been opened, and otherwise where the
  line before it did. No interval opens twice. Only a line that opens an interval ends any, and it
  ends just those that are further away than the wait, in whole intervals.
- While no line is more than the wait before any line above it, each counts in its own interval.
- However wrong its timestamp is, a line uses up no unopened interval but its own, apart from gaps
  that are forgotten. A line in an interval later than all before it always opens its own (8).
- No timer ends an interval of a file whose size is known. On a pipe, every open interval that has
  lines has a timer.

## What's only tested
- **Reading.** Tests cover the settings and their refusals, turning the rate into an allowance, and
  finding a line's timestamp, service and level, in each spelling. They also cover the order of the
  levels, and that the input is read to its end.
- **Lending.** Tests show that teammates borrow first, that loans keep to the weights in the long
  run with lines of one size, and that long lines get loans too. They also show that only the
  unlisted services that log in an interval divide its reserved share.
- **Saving.** The proofs only give upper limits. Tests show that a service saves what it may, that
  empty intervals are saved at all, and how many a pipe saves before its first timestamp.
- **Floods.** Most of a flood is dropped without being held. Tests show how little is held, and that
  the dropped lines couldn't have passed.
- **Notices.** Tests cover their order, which lines count as late, and that the same lines pass
  whatever `remind` is (12).
- **Waits.** Tests show that lines within the wait pass as in a sorted file (10), that the wait
  changes nothing for a file in time order (11), and which gaps are forgotten.
- **Pipes.** Tests cover when a timer runs out, how long a line is held, and where lines count and
  how many intervals end after that. They show that a startup banner makes no line miss its interval
  (14), and that a pipe whose clock doesn't move keeps to the rate in real time (15).
- **The command.** Tests cover `--shares`, the exit codes, that a regular file's size is known, and
  that the three signals are caught and leave time to write.

`stet test --scripts` runs them all. Many use generated settings, files and pipes, and some compare
the whole output with a slow, plain version's. The scripts run the built program on a million lines,
on a live pipe, and with a reader that has stalled.

Two more things are checked as the program runs, and stop it if they fail. The shares must add up to
no more than the allowance, and no index or sum may go out of range.
