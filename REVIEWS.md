# Reviews

## 2027-01-07, of 5345f79
One small bug. No run had a panic, a changed or repeated line, or a loss that was miscounted.

### What was tried
- The 32 given cases, and 3,000 random files and settings, checked by a separate script against
  rules 1 to 5, 7 and 10 to 12 in NOTES.md. For files in time order, it also worked out the exact
  output with `remind` from the ticket.
- Live pipes: 1ms timers racing with half-written lines, lines that are late within the wait, pauses,
  a clock that's set back, signals, `nohup`, a FIFO, a socket and a terminal.
- Odd timestamps, levels, names and settings. A file that's cut short, replaced, growing, linked or
  appended to by the program itself. The same log twice. The program's output as its input.
- Half a million names, half a million shuffled lines, a 200MB line and 20,000 listed services.

### Bug: a pipe with no timestamps saves nothing while it's quiet
    printf 'rate 1KB/s\nburst 1MB\nteam t\nservice -\n' > budget.conf
    (echo hi; sleep 10.5; yes "$(printf %049d 0)" | head -100) | logshare budget.conf

**The right answer:** all 101 lines pass. The last 100 come to 5,000 bytes, and the nine empty
seconds before them should have saved 9,000. SPEC.md says that unused shares can be saved for bursts.
README.md says that the empty intervals before a decided one are saved, and none of its exceptions
covers this.

**What it did:** passed 40 lines, and wrote `suppressed service=- lines=61 bytes=3050 info=61`. If
the source also says `hi` twice a second in place of the silence, nothing is lost, so logging less
costs it lines. Nothing is lost either if a listed service sends the same burst with timestamps.

### For the owner to decide
These follow from README.md or NOTES.md, so they aren't counted as bugs, but each could hurt a user.
The worst come first. Unless it says otherwise, the rate is 1KB/s, and one team lists the services
`quiet` and `noisy`.
1. **One source's wrong clock can silence the others.** In a file, noisy's clock is an hour fast for
   an hour, and then it stops logging. quiet logs one 39-byte error a second, a twelfth of its share,
   and loses 3,576 of the next hour's 3,600. It loses as many if two logs of one hour are joined end
   to end with no wait. On a pipe with `wait 6s`, setting the clock back 10 seconds cost a source 86
   lines, although it kept to 80% of the rate.
2. **A source that replays old lines isn't limited.** noisy sends 1,000 lines a second for a minute,
   each stamped in a different past second. All 2.3MB pass, which is 38 times the rate. Indented
   lines that begin with a timestamp, as in a quoted log, do the same.
3. **A new name on every line defeats the limit.** With no teams, a source whose second word is a
   request id turned 2.5MB into 5.4MB, even with `remind 1m`. quiet, which logged last in each
   second, lost all 60 of its errors.
4. **One timestamp slows a pipe of unstamped lines for good.** With no teams and `wait 6s`, 240 JSON
   lines at half the rate all pass. With one stamped line before them, 181 are lost.
5. **A file whose timestamps have no zone gets one allowance.** Of an hour's lines like
   `2027-01-06 10:00:00 quiet ERROR x`, one a second, 29 pass. The notice names `-`, and it exits 0.
6. **A level in color counts as info.** So a service's debug lines passed while its error was lost.
   `SEVERE`, `level=error` and `ERROR,` count as info too.
7. **A quiet service's stack trace is lost to a noisy one.** quiet's error passed, but none of its
   ten trace lines did, since those count for `-`, which has no share unless it's listed.
8. **A line that can never pass takes smaller ones with it.** One 1KB warning a second cost quiet all
   of its info lines, and nothing passed at all.
9. **Held-back notices can wait for ever.** With `remind 1m`, a pipe that went quiet had reported 75
   of its 750 lost lines. SIGTERM wrote the rest, but SIGKILL and SIGQUIT lose what's held.
10. **One wrong clock undoes `remind` for everyone.** With quiet's clock two hours fast, ten minutes
    gave noisy 600 notices in place of 11.
11. **`burst` can silently do nothing.** That's so with no teams. And after one far-future line, a
    burst that a quiet minute would have paid for lost 886 of its 1,000 lines.
12. **A second logshare drops the first one's notices,** as lines of an unlisted service. With the
    same settings in both, all 60 went, and with them the counts of 4,500 lost lines.
13. **A writer that buffers past the timer loses lines within its share.** With `interval 10s` and no
    teams, 35 of 135 were lost when they came after 15 seconds.
14. **Loans aren't always even.** Of ten equal unlisted services, the same two lost every line for a
    minute. And 600-byte lines got two thirds of the bytes that 50-byte lines did, at equal weights.
15. **A very long list of services is slow.** A day's log of one line a second takes 5 seconds with
    2,000 listed. With 20,000 it was half done after 100.

## 2027-01-07, of 95b8510
A second look at the same code, where the review above didn't go. One more bug. No run had a panic
or a loss that was miscounted.

### What was tried
- Live pipes in real time with intervals of 10s and 1m, each compared with the same lines as a file.
- About 6,000 random pipes whose delays and clocks stay within the wait, on a simulated clock in a
  scratch copy. Each began with a stamped line. None held a line too long, passed other lines with
  `remind`, or cost a service within its share a stamped line.
- 2,000 random files against rule 6, including lines that are never held, and against `--shares`.
  Loans kept to the weights in the long run with lines of 60 to 200 bytes.
- A pipe that's idle, and a reader that stalls, for 11 minutes. Non-blocking and closed streams, a
  half-read file as standard input, a full disk, two signals in a row, and SIGSTOP.
- Other units, times from 500ns to 290,000 years, leap seconds, and the years 0 and 9999.
- Time and memory on logs in reverse, floods of shrinking lines, 2,000 teams, and a day's log after
  half a million names.

### Bug: a startup banner on a pipe costs a service lines that are on time and within its share
This takes up to half a minute. `at N` waits until the clock's seconds end in N.

    printf 'rate 1KB/s\ninterval 10s\n' > budget.conf
    at() { until [ $(($(date +%s) % 10)) = $1 ]; do sleep 0.1; done; }
    log() { yes "$(date -u +%FT%TZ) app ERROR $(printf %068d 0)" | head -$1; }
    (at 1; echo Starting; at 0; log 1; at 3; log 60; at 1; log 60) | logshare budget.conf

**The right answer:** all 122 lines pass. app logs 6,100 bytes in one interval and 6,000 in the next,
of 10,000 each, and sends every line as it stamps it. SPEC.md says that a service within its own
share never loses a line. NOTES.md's rules for the timer allow this loss, but README.md only warns of
lines that are late, early or buffered, and these are none of those.

**What it did:** wrote `suppressed service=app lines=20 bytes=2000 error=20`. Nothing is lost without
`echo Starting`, or if the same 122 lines are read from a file.

It also happens to a steady stream that starts late in the banner's interval, and nothing was lost in
these runs without the banner:
- **The loss goes on.** At 95% of the rate, app lost errors in eight intervals in a row, 36 in all.
- **A wait doesn't prevent it.** With `interval 1m` and `wait 30s`, at 80% of the rate, app lost 104
  errors. The notice said `late=224`, which README.md says means a short wait or a wrong clock. No
  line was late, and the clock was right.

### For the owner to decide
These go on from the list above, with the same settings unless it says otherwise. They too follow
from README.md or NOTES.md, and the worst come first.

16. **A rate by the hour or the day can pass nothing at all.** `rate 5MB/d` gives the default interval
    57 bytes. quiet's one 100-byte error a minute is 3% of that rate, and all 1,440 were lost, for
    notices that were 90% as large. `rate 100KB/h` does the same. Neither is refused or warned of.
17. **Setting a burst can halve what passes.** quiet is silent, and noisy logs 1,100 bytes a second
    for ten minutes. With no burst, 6,000 lines pass. With `burst 1MB`, 3,000 do, as quiet saves
    its share and doesn't lend it. At 1,000 bytes a second, all 6,000 pass with either.
18. **Two lines that are 2ms out of order can cost a quiet spell its savings.** With `burst 1MB` and
    no wait, ten silent minutes pay for a 100KB burst. If the burst's first line is followed by one
    from the second before, 986 of its 1,000 other lines are lost.
19. **A crash dump gets no savings from the silence before it.** This is like the first review's bug,
    but on a pipe that has had a timestamp. With `burst 1MB` and `service -`, 80 of 100 unstamped
    lines were lost after ten silent seconds. None was if its stamped lines kept coming.
20. **A stall costs lines that were within the rate.** With no teams, a reader that stalled for 12
    seconds cost an unstamped pipe at half of 100KB/s 449 of its 1,000 lines. With timestamps it lost
    none. Stopping logshare itself for 3 seconds cost a stamped pipe at 80% of 1MB/s 495 lines.
21. **Whole-second timestamps get one interval a second.** With no teams, `rate 10KB/s` and
    `interval 100ms`, a file at half the rate lost 2,400 of its 3,000 lines.
22. **`rate 1Mb/s` is read as megabytes,** which is eight times what someone who meant bits asked for.
23. **A level that's padded on the left counts as info.** So `[ INFO]` passed while `[ WARN]` was lost.
