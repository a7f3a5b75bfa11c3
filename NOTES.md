# Notes

## Open questions
None.

## Rules that always hold
1. A service within its own share never loses a line. That goes by the lines that are counted in an
   interval, whatever they're stamped. With no teams, its share is an equal part of the allowance,
   among those that log in the interval.
2. Within an interval, a service loses its debug lines before any of its errors, in all the
   spellings below.
3. Passed lines plus reported suppressions equal the lines read, for every service, including `-`.
   Notices that `remind` holds back are written by the end of the input, however it ends.
4. No more bytes pass than the intervals so far have allowed, and no more is saved than the burst.
5. Lines come out unchanged, once, and in the order in which they came in.
6. A line isn't lost while there are bytes to lend that would pay for it, unless its service has
   lost a more severe one.
7. With no burst, a file passes at most one allowance for each distinct interval among its
   timestamps, whatever their order. A file with no timestamps gets one.
8. One line from the far future or past never stops the clock.
9. Saving empty intervals never takes the count of decided and saved ones beyond the span's length.
   The span runs from the first interval decided to the latest decided, both included.
10. If every line of a file has a timestamp, and none is more than the wait before that of any line
    above it, the same lines pass as if the file were sorted by interval, keeping its order within
    each, and filtered with no wait.
11. The wait doesn't change the output for a file that's in time order.
12. The same lines pass, in the same order, whatever `remind` is.
13. With no `remind`, no notice is held back.
14. A startup banner never makes an on-time line miss its own interval.
15. While no timestamp moves its clock, a pipe gets at most one allowance for each interval of real
    time that has begun, counting those saved.

## Other rules
- A line's size includes its line ending and any color codes. A last line with no newline is given
  one. A line that's cut short by a signal or a failed read is left out, like the input after it.
- A line with no timestamp, such as one from a stack trace, isn't charged to the line before it,
  which in a combined stream may be another service's. `service -` gives such lines a share.
- A byte-order mark may come before a timestamp. It stays in the line, and counts in its size.
- In a level, color codes are ignored anywhere, then any `[`, `]`, `:` and `,` at its ends, and then
  one leading `level=`, in either case. If nothing is left, the next word is read in its place, once
  only. A color code is the escape byte, `[`, any digits and semicolons, and `m`.
- `warning` is warn, `err` and `severe` are error, and `critical`, `crit`, `alert`, `emerg` and
  `panic` are fatal.
- A line that's too long for what's left doesn't hold back shorter ones of its level. It does hold
  back its service's less severe lines, even if it's longer than the allowance and could never pass.
- A source that makes up a new service name for every line gets a notice for every line that it
  loses, with the name in full, and those come on top of the rate, whatever `remind` is.
- A notice has the last timestamp that was read up to its place, or `-` if there was none.
- A line with no timestamp is never counted in `late=`. One that's stamped later than the interval
  that it counts in is.
- Notices that are written together have the listed services' first, in the configuration's order.
  Unlisted ones follow in the order in which their oldest unreported notices arose, which goes by
  the order in which intervals were decided, and within one, by the services' first lines.
- A notice that stands for several has the sums of their counts. So its `late=` leaves out the late
  lines of an interval in which the service lost nothing.
- An empty interval that's only saved ends no pause. One that the timer opened does when it's
  decided, even if it has no lines. Its notices then come after all the lines that have been read.
- When the input ends, even by a signal or a failed read, the open intervals are decided as usual.
  Then each service that still has notices held back gets one for them all, after all other output.
- Until a pipe has had a timestamp, its notices are never held back, and start no pause.
- Intervals are counted from the start of 1970, in UTC. Allowances and shares are rounded down.
- Savings start empty, and only listed services have them.
- A service also draws on its savings for the one line in which its share or a loan runs out.
- In an interval that fits the allowance, only the spare bytes are saved, by the services that
  didn't use their shares, in the order in which they're listed.
- A team or service whose line doesn't fit what's left to lend keeps its place in the queue, but
  isn't paid back for the loans that it missed. So long lines get less than their weight.
- With teams and no `unlisted`, the unlisted services borrow as a team of weight 1.
- What an unlisted service has borrowed is forgotten when the interval ends. So beyond their equal
  parts of `unlisted`, those that log first in each interval borrow first.
- Lines that are still held when the first timestamp comes share its interval. On a pipe, that
  timestamp starts the interval's timer afresh.
- The 10,000 longest runs of unopened intervals are always remembered. Shorter ones may count as
  opened, the earliest first if they're equally long, but no run is forgotten while it's within the
  wait of the interval that's being opened. Those that are forgotten may add nothing to rule 9's
  count, even if a pipe's clock is then followed through them.
- For rule 9, an interval that the timer opens counts like any other, and one that's opened again
  still counts once. The span and the count include the interval that's being decided. They leave
  out those that a pipe ended or saved before its first timestamp, which rule 15 limits.
- An interval's usual timer runs from its first line, for its length, plus that again or one second,
  whichever is less, plus the wait. If a timer leaves no interval open, it opens the first unopened
  one after the last line's. A regular file is filtered by its timestamps alone.
- An interval that the timer opens ends once it has been open for its length. If it's still empty
  then, it ends one length after its first line, as a pipe's first does. The first line in it that's
  stamped in a different interval from the last stamped line starts the usual timer afresh. A line
  that counts in another open interval doesn't.
- From a pipe's first line until its first timestamp, each whole interval that goes by with no line
  is saved, even while the output is being written. They're counted from the end of the last one
  that had lines, and what's left over isn't carried to the next silence.
- The timers stand still while the output is being written, so a slow reader makes no line late.
  That time does count toward the length of an interval that the timer opened, while it's empty.
- With a wait, an interval that the timer ends always has the empty ones before it saved, as far as
  rule 9 allows. With no wait, it doesn't if the timer opens an earlier one.
- After the timer, the clock goes on from the last line's timestamp. Its first step forward counts
  in the timer's interval, and each later one opens an interval, even one that was opened before.
  That stops when a line leaps to one of the two latest intervals or beyond, which shows that a
  source was only late. With a wait, a step into an interval that's still open just counts in it.
- A size is at most 1PB and a weight at most 1,000,000,000. A team needs a service, and no team or
  service may be listed twice.
