# logshare

Limits a combined log stream to a byte rate, and divides the allowance among teams and services so
that one noisy source can't drown the rest. It passes the chosen lines in order, and adds a notice
for each service that lost some.

    stet release -o out/logshare    # builds it. Put the folder out/ on your PATH.

    logshare CONFIG [FILE]          # filters FILE, or standard input
    logshare --shares CONFIG        # shows what each service is sure of

## An example

    cat > budget.conf <<'END'
    rate 200/s
    team shop 3
      service cart 2
      service search 1
    team data 1
      service etl
    END

    logshare budget.conf <<'END'
    2027-01-06T10:00:00.1Z etl DEBUG row 1
    2027-01-06T10:00:00.2Z etl DEBUG row 2
    2027-01-06T10:00:00.3Z etl DEBUG row 3
    2027-01-06T10:00:00.4Z etl DEBUG row 4
    2027-01-06T10:00:00.5Z cart DEBUG opened
    2027-01-06T10:00:00.6Z etl ERROR disk full
    END

cart is within its share, so it keeps its line. etl borrows what the shop doesn't use, and its error
goes ahead of its debug lines:

    2027-01-06T10:00:00.1Z etl DEBUG row 1
    2027-01-06T10:00:00.2Z etl DEBUG row 2
    2027-01-06T10:00:00.5Z cart DEBUG opened
    2027-01-06T10:00:00.6Z etl ERROR disk full
    2027-01-06T10:00:00.600Z logshare WARN suppressed service=etl lines=2 bytes=78 debug=2

## The input
A line is `TIMESTAMP SERVICE LEVEL MESSAGE`, with an RFC 3339 timestamp. That needs a `Z` or an
offset, and may have a space in place of its `T`. The levels are trace, debug, info, warn, error and
fatal, in either case. One may be in color, or be written as `[ WARN]`, `ERROR,`, `level=error` or
`SEVERE`, and NOTES.md has all the spellings. A line with no known level counts as info, and one
with no timestamp is charged to a service called `-`. So is one whose SERVICE begins with `{`, as
JSON does, or is longer than 255 bytes, unless that's a listed service. It keeps its timestamp and
its level. Lines come out unchanged, and color codes count in their size.

## The configuration
| Line | Meaning |
|-|-|
| `rate 64KB/s` | The limit, which is required. `1MiB/m` and `50KB/10s` work too. KB is 1,000 bytes and KiB is 1,024. |
| `interval 1s` | How often the bytes are divided. The default is 1s. It has to be set if the rate is written for a time over one second and comes to under 1,000 bytes a second, as `5MB/d` does. |
| `wait 10s` | How long to wait for late lines, so that they count in their own interval. The default is 0s. |
| `remind 1m` | How long after a service's notice its next ones are held back, to be reported as one. The default is 0s. |
| `burst 1MB` | The most that all services together may save. It's divided as the rate is. The default is 0. |
| `team NAME [WEIGHT]` | A team. A weight is a whole number, and is 1 if it's left out. |
| `service NAME [WEIGHT]` | A service of the team above it. |
| `unlisted WEIGHT` | Reserves a team's share for the services that aren't listed, which is divided equally among those that log in an interval. With no teams, the default is 1. With teams and no `unlisted`, they can only borrow. |

A word that starts with `#` begins a comment.

## How an interval is decided
If its lines fit the allowance, they all pass. Otherwise:
1. Each service spends its own share, on its most severe lines first, and then its earliest.
2. It saves what's left, up to its part of the burst, and lends the rest.
3. Its teammates borrow first, and then the other teams, by weight.
4. A service that still has lines spends its savings.

A share that's smaller than a line guarantees nothing. `--shares` shows each share, and a longer
`interval` makes them larger.

Notices come on top of the rate. Lines are held until their interval ends. On a pipe, the longest
that a line is held is two intervals, one more second and the wait, not counting time spent writing.
If every line is stamped and on time, it's one interval less.

SIGINT, SIGTERM and SIGHUP write what's held before they end the program, however long the output's
reader takes. SIGKILL doesn't, and a second Ctrl-C may not. It exits with 2 if it can't read its
arguments, configuration or input, and with 3 if it can't write. NOTES.md has the finer rules.

## Fewer notices
A service that stays noisy gets a notice every interval. With `remind`, it hears at once, and then
only now and again. The same lines pass either way. Let R be that time in intervals, rounded up.
- A notice starts a pause for its own service, listed or not. During the pause, the notices that it
  would have had are held back.
- The pause ends as soon as an interval is decided that's R or more away from the notice's, earlier
  or later.
- If the service then has notices held back, or loses lines in that interval, it gets one notice for
  them all, even if it logged nothing there. That starts a new pause. Otherwise its next loss is
  reported at once.

Each count in such a notice, including `late=`, is the sum of those that it stands for. It has the
place and the timestamp of any other notice of that interval. Listed services come first, in the
configuration's order, and then unlisted ones, starting with the oldest unreported notice.

A pause has no timer, so while a pipe is quiet, held-back notices wait for more lines. When the
input ends, even by a signal or a failed read, they're written at the end of the output, however
recent the last notice was. Until a pipe has had a timestamp, its notices start no pause.

## Waiting for late lines
With `wait`, several intervals stay open, so a line that comes late still counts in its own. If
every line of a file has a timestamp, and none is more than the wait before that of any line above
it, the same lines pass as if the file had been sorted by interval.

Lines still come out in their input order, each as soon as it and all before it are decided. An
interval's notices come just after the place of its last line, with the last timestamp read by then.

**To choose a wait,** take the longest that a line can be on its way, and add the most that the
sources' clocks differ. For a shipper that sends every five seconds, `wait 6s` will do. For logs
that are joined end to end, take the time that they cover. Then watch the notices. With a wait, one
ends in `late=COUNT` if that many of the service's lines in the interval, passed or lost, were
stamped in another. That means that the wait is too short, or that a clock is wrong.

A longer wait isn't free:
- **Delay.** On a pipe, every line comes out about the wait later, even if it was on time.
- **Memory.** Lines that may pass are held for the wait, and each service takes about 1KB in each
  open interval that it has logged in. Most of a flood still isn't held, but every open interval
  holds, for each service and level, about an allowance plus that service's part of the burst.
- **Wrong clocks.** A clock that's off by more than the wait can end everyone's intervals early. One
  line from it ends every open interval that's more than the wait away. Lines that then come for
  those share another interval, and may be lost.

## Lines that are late or early
Nobody can tell which clock is right, so timestamps are taken as written, and an interval is opened
once at most. Let N be the wait in intervals, rounded up. With no wait, only one is ever open.
- A line that's stamped in an open interval counts in it.
- A line that's stamped in one that has never been opened opens it. That ends every open interval
  that's more than N away, whether earlier or later.
- Any other line, with or without a timestamp, counts where the line before it did.

Intervals that end together are decided earliest first. As one is decided, the empty ones between it
and the latest that was decided before it are saved, unless an earlier-stamped line ended it.

A late line gets a full allowance even if its interval was saved, and later saving makes up for it.
The span runs from the first interval decided to the latest decided. Count the intervals in it that
have been decided, and add the empty ones that have been saved, even if the savings were full. Only
as many are saved as keep that count within the span's length, which may be none.

On a pipe, each open interval also has a timer, which ends it and all earlier ones. A line that
would have followed the line before it into one of those counts in the latest that's still open. If
none is, the timer opens the next, and follows a clock that was set back, at the full rate. Only
then is an interval opened again.

An interval that the timer opens ends once it has been open for its length, whatever the wait. If
it's still empty then, it ends one length after its first line, as a pipe's first does. So a steady
flood with no timestamps, or with a stuck clock, gets the full rate, and no more. But the first line
in it that's stamped in a different interval from the last stamped line starts the usual timer
afresh, which runs for an interval, up to one more second and the wait. So does a pipe's first
timestamp, and any lines that are still held then share its interval.

From a pipe's first line until its first timestamp, each whole interval that goes by with no line is
saved. A regular file with no timestamps gets one allowance.

This has its limits:
- Unstamped lines share a stamped line's interval until it ends. On a pipe, that one allowance may
  have to last for an interval, one more second and the wait.
- After a pipe's first timestamp, a silence pays for no burst of unstamped lines.
- If late lines open intervals from before a pipe's first timestamp, the empty ones between them may
  be saved again, although they were saved as a silence.
- A clock that's an hour off can add up to an hour's allowance.
- Bytes that have passed can't be taken back. With a burst, late lines that open saved intervals put
  a stream ahead of the rate, by up to an allowance for each, until as many empty intervals have
  gone unsaved. If none come, it stays ahead. At worst, that's nearly twice what the span allows.
- A line that's early or late by more than the wait can make others share an interval. A service can
  then lose lines although, by their timestamps, it kept within its share. If two logs of the same
  period are joined end to end, nearly all of the second shares one interval, unless the wait covers
  that period or they're merged by time first.
- Lines that come after a pipe's timer share another interval, and don't get what their own left
  unspent. So a service within its share can lose lines if its writer buffers them for longer than
  the timer waits, even though they're in order. Set a longer wait, or have it flush each line.
- A pipe whose clock went back saves no empty intervals until it passes the latest ever opened.
- After a far-future line, a file's empty intervals aren't saved. Nor are a pipe's, except the one
  that the timer opens.
- A late source is told from a clock that was set back only by whether the stream leaps back to
  where it was. So after a pause, an interval can open twice for a source that's just one interval
  late, or that logs alone for a while, or once there has been a far-future line.

## Time and memory
There's no largest line and no most services, but each has its cost:
- A line is held whole, even if it can't pass, so one of 1GB takes 2GB of memory.
- Each interval visits every listed service. 432,000 one-line intervals take about 4 seconds with
  200 services, and 50 with 2,000.
- An unlisted service takes about 1KB until its interval ends, so a million names in one take 1.3GB.
- With `remind`, a service is remembered until its pause ends. A million paused names take 170MB, or
  570MB if each has a notice held back.
- With `wait 1h`, four one-hour logs joined end to end, a million lines in all, take about a second.
  They need 200MB with four services, and 750MB with 200 that each log every second.

## What's proved
These hold for any input, in a run that doesn't crash. The numbers are those of the rules in
NOTES.md. An allowance is the bytes that the rate gives one interval.

From the input to the output:
- However the input is cut into reads, each whole line that's read is counted once, for its service
  and its level. A name that begins with `{` or is over 255 bytes counts for `-`, unless it's
  listed. That it reads on to the end of the input is only tested. So is finding a line's timestamp,
  service and level.
- Apart from notices, the output is just the lines that were chosen to pass, unchanged, once and in
  order (5). Each is ready to be written as soon as it and all before it are decided.
- With no `remind`, an interval adds one notice for each service that lost any lines (13). Its
  lines, bytes and counts by level are exactly what was lost (3). It comes after the place of the
  interval's last line, with the last timestamp read by then. Which lines count as late is only
  tested, and so is the order of two intervals' notices that end up side by side.
- With `remind`, each of those counts, and `late=`, is either written or held back, just once and
  for its own service (3). The order of the services in these notices is only tested, and so is that
  the same lines pass whatever `remind` is (12).
- Once there has been a timestamp, a paused service gets no notice until an interval is decided
  that's at least the `remind` time from the pause's start, or the input ends. That interval gives
  it one notice if it has anything unreported, which starts a new pause.
- When the input ends, a read fails or a signal is caught, the held lines are decided and written,
  and so are the notices that were held back, unless a write fails. That SIGINT, SIGTERM and SIGHUP
  are caught, and leave time for this, is only tested. SIGQUIT and SIGKILL lose what's held.
- The timer never ends an interval of a file whose size is known. That a regular file's size is
  known is only tested. On a pipe, every open interval that has lines has a timer.

For the lines that are counted in an interval, which may include some that were stamped in another:
- If a service's lines fit its share, they all pass (1).
- A listed service's share, and its part of the burst, are what its own weight and its team's come
  to, rounded down to a byte. An unlisted one's share is an equal part of what `unlisted` reserves,
  which with no teams is the whole allowance. That only those that log in the interval take a part
  is only tested.
- No line passes unless all of that service's more severe lines do (2). The order of the levels is
  only tested.
- Each loan goes to the waiting team, and the waiting service in it, that has borrowed least for its
  weight, with no credit built up for time spent quiet. It's only tested that this keeps to the
  weights in the long run (with lines of one size), that long lines get loans too, and that
  teammates borrow first.
- A held line isn't lost if the bytes that are neither passed nor saved would pay for it, unless its
  service lost a more severe one (6). Most of a flood is dropped without being held. That those
  lines couldn't have passed either is only tested.

Across intervals, with N as the wait in intervals:
- No more bytes of lines have passed than one allowance for each interval that has ended, and one
  for each empty one that was saved. Notices come on top. All services together never have more
  saved than the burst (4).
- With no burst, a file in any order passes at most one allowance for each distinct interval among
  its timestamps, or one if it has none (7). A burst may add N more, and one for each interval that
  the latest timestamp so far jumped over. In time order and with no wait, that's at most one for
  each interval from the first line's to the last's. On a pipe, this holds until the timer first
  runs out. After that, how many intervals end is only tested.
- On a file or a pipe, saving empty intervals never takes the count of decided and saved ones beyond
  the span's length (9), as "Lines that are late or early" describes. The count may leave out
  intervals that were forgotten, as below, even if a pipe's clock later goes through them. Neither
  it nor the span includes those that a pipe ended or saved before its first timestamp.
- These are all upper limits. That a service does save what it may, and that empty intervals are
  saved at all, is only tested. So is how many a pipe saves before its first timestamp.

For timestamps in any order, as long as a pipe's timer hasn't run out (8):
- A line counts in its own interval if that's open or has never been opened, and otherwise where the
  line before it did. Only a line that opens an interval ends any, and it ends just those that are
  more than N away, earliest first. No interval opens twice.
- While no line is more than N intervals before any line above it, each counts in its own interval,
  however many gaps there have been. That the same lines then pass as in a sorted file (10), and
  that the wait changes nothing for a file in time order (11), are only tested.
- However wrong its timestamp is, a line leaves every unopened interval but its own free to open
  later. It can still end the open ones early, and so cost other services lines. Beyond 10,000 gaps
  between opened intervals, some gaps may be forgotten, and count as opened. Which ones is only
  tested, but a line in an interval later than all before it always opens its own.

That the shares add up to no more than the allowance is checked at startup. Indexes and overflows
are checked as the program runs.

The rest is only tested: reading the configuration, turning its rate into an allowance, refusing a
service that's listed twice or a slow rate with no `interval`, `--shares`, when a timer runs out and
where lines count after it, the exit codes, and how little of a flood is held. That includes that a
startup banner makes no line miss its interval (14), that a pipe whose clock doesn't move keeps to
the rate in real time (15), and that each spelling of a level is read as that level.

On generated settings and files, in any order, src/model.tests compares the whole output with a
slow, plain version's. src/rules.tests checks the rules from input to output, on generated files and
pipes. src/pipes.tests does so for the timers, and src/levels.tests for generated spellings. The
scripts in test/ run the built program on a million lines, with and without `wait` and `remind`, on
a live pipe, and with a reader that has stalled.
