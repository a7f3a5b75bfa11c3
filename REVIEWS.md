# Reviews

## 2027-01-07, of 5345f79
One small bug. No run had a panic, a changed or repeated line, or a loss that was miscounted.

### What was tried
- The 32 given cases, and 3,000 random files and settings, checked by a separate script against
  rules 1 to 5, 7 and 10 to 12 in NOTES.md. For files in time order, it also worked out the exact
  output with `remind` from the ticket.
- Live pipes: 1ms timers racing with half-written lines, lines that are late within the wait, pauses,
  a clock that's set back, signals, `nohup`, a FIFO, a socket and a terminal.
- Odd timestamps, levels, names and settings. A file that's cut short, replaced, growing, linked or
  appended to by the program itself. The same log twice. The program's output as its input.
- Half a million names, half a million shuffled lines, a 200MB line and 20,000 listed services.

### Bug: a pipe with no timestamps saves nothing while it's quiet
    printf 'rate 1KB/s\nburst 1MB\nteam t\nservice -\n' > budget.conf
    (echo hi; sleep 10.5; yes "$(printf %049d 0)" | head -100) | logshare budget.conf

**The right answer:** all 101 lines pass. The last 100 come to 5,000 bytes, and the nine empty
seconds before them should have saved 9,000. SPEC.md says that unused shares can be saved for bursts.
README.md says that the empty intervals before a decided one are saved, and none of its exceptions
covers this.

**What it did:** passed 40 lines, and wrote `suppressed service=- lines=61 bytes=3050 info=61`. If
the source also says `hi` twice a second in place of the silence, nothing is lost, so logging less
costs it lines. Nothing is lost either if a listed service sends the same burst with timestamps.

### For the owner to decide
These follow from README.md or NOTES.md, so they aren't counted as bugs, but each could hurt a user.
The worst come first. Unless it says otherwise, the rate is 1KB/s, and one team lists the services
`quiet` and `noisy`.
1. **One source's wrong clock can silence the others.** In a file, noisy's clock is an hour fast for
   an hour, and then it stops logging. quiet logs one 39-byte error a second, a twelfth of its share,
   and loses 3,576 of the next hour's 3,600. It loses as many if two logs of one hour are joined end
   to end with no wait. On a pipe with `wait 6s`, setting the clock back 10 seconds cost a source 86
   lines, although it kept to 80% of the rate.
2. **A source that replays old lines isn't limited.** noisy sends 1,000 lines a second for a minute,
   each stamped in a different past second. All 2.3MB pass, which is 38 times the rate. Indented
   lines that begin with a timestamp, as in a quoted log, do the same.
3. **A new name on every line defeats the limit.** With no teams, a source whose second word is a
   request id turned 2.5MB into 5.4MB, even with `remind 1m`. quiet, which logged last in each
   second, lost all 60 of its errors.
4. **One timestamp slows a pipe of unstamped lines for good.** With no teams and `wait 6s`, 240 JSON
   lines at half the rate all pass. With one stamped line before them, 181 are lost.
5. **A file whose timestamps have no zone gets one allowance.** Of an hour's lines like
   `2027-01-06 10:00:00 quiet ERROR x`, one a second, 29 pass. The notice names `-`, and it exits 0.
6. **A level in color counts as info.** So a service's debug lines passed while its error was lost.
   `SEVERE`, `level=error` and `ERROR,` count as info too.
7. **A quiet service's stack trace is lost to a noisy one.** quiet's error passed, but none of its
   ten trace lines did, since those count for `-`, which has no share unless it's listed.
8. **A line that can never pass takes smaller ones with it.** One 1KB warning a second cost quiet all
   of its info lines, and nothing passed at all.
9. **Held-back notices can wait for ever.** With `remind 1m`, a pipe that went quiet had reported 75
   of its 750 lost lines. SIGTERM wrote the rest, but SIGKILL and SIGQUIT lose what's held.
10. **One wrong clock undoes `remind` for everyone.** With quiet's clock two hours fast, ten minutes
    gave noisy 600 notices in place of 11.
11. **`burst` can silently do nothing.** That's so with no teams. And after one far-future line, a
    burst that a quiet minute would have paid for lost 886 of its 1,000 lines.
12. **A second logshare drops the first one's notices,** as lines of an unlisted service. With the
    same settings in both, all 60 went, and with them the counts of 4,500 lost lines.
13. **A writer that buffers past the timer loses lines within its share.** With `interval 10s` and no
    teams, 35 of 135 were lost when they came after 15 seconds.
14. **Loans aren't always even.** Of ten equal unlisted services, the same two lost every line for a
    minute. And 600-byte lines got two thirds of the bytes that 50-byte lines did, at equal weights.
15. **A very long list of services is slow.** A day's log of one line a second takes 5 seconds with
    2,000 listed. With 20,000 it was half done after 100.
