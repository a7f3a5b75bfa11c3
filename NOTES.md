# Notes

## Open questions
None.

## Rules that always hold
1. A service within its own share never loses a line. That goes by the lines that are counted in an
   interval, whatever they're stamped. With no teams, its share is an equal part of the allowance,
   among those that log in the interval.
2. Within an interval, a service loses its debug lines before any of its errors, in all the
   spellings below.
3. Passed lines plus reported suppressions equal the lines read, for every service, including `-`.
   Notices that `remind` holds back are written by the end of the input, however it ends.
4. No more bytes pass than the intervals so far have allowed, and no more is saved than the burst.
5. Lines come out unchanged, once, and in the order in which they came in.
6. A line isn't lost while there are bytes to lend that would pay for it, unless its service has
   lost a more severe one.
7. With no burst, a file passes at most one allowance for each distinct interval among its
   timestamps, whatever their order. A file with no timestamps gets one.
8. One line from the far future or past never stops the clock.
9. Saving empty intervals never takes the count of decided and saved ones beyond the span's length.
   The span runs from the first interval decided to the latest decided, both included.
10. If every line of a file has a timestamp, and none is more than the wait before that of any line
    above it, the same lines pass as if the file were sorted by interval, keeping its order within
    each, and filtered with no wait.
11. The wait doesn't change the output for a file that's in time order.
12. The same lines pass, in the same order, whatever `remind` is.
13. With no `remind`, no notice is held back.
14. A startup banner never makes an on-time line miss its own interval.
15. While no timestamp moves its clock, a pipe gets at most one allowance for each interval of real
    time that has begun, counting those saved.

## Other rules

### Reading a line
- A last line with no newline is given one. A line that's cut short by a signal or a failed read is
  left out, like the input after it.
- A byte-order mark may come before a timestamp. It stays in the line, and counts in its size.
- In a level, color codes are ignored anywhere, then any `[`, `]`, `:` and `,` at its ends, and then
  one leading `level=`, in either case. If nothing is left, the next word is read in its place, once
  only. A color code is the escape byte, `[`, any digits and semicolons, and `m`.
- `warning` is warn, `err` and `severe` are error, and `critical`, `crit`, `alert`, `emerg` and
  `panic` are fatal.

### Shares, loans and savings
- An allowance is rounded down to a byte.
- A line that's too long for what's left doesn't hold back shorter ones of its level. It does hold
  back its service's less severe lines, even if it's longer than the allowance and could never pass.
- A team or service whose line doesn't fit what's left to lend keeps its place in the queue, but
  isn't paid back for the loans that it missed. So long lines get less than their weight.
- With teams and no `unlisted`, the unlisted services borrow as a team of weight 1. What any
  unlisted service has borrowed is forgotten when the interval ends, so those that log first in each
  interval borrow first.
- Savings start empty, and only listed services have them. A service also draws on them for the one
  line in which its share or a loan runs out.
- In an interval that fits the allowance, only the spare bytes are saved, by the services that
  didn't use their shares, in the order in which they're listed.

### Which interval a line counts in
- Intervals begin at whole multiples of their length from the start of 1970, in UTC. The wait and
  `remind` are rounded up to whole intervals.
- Lines that are still held when the first timestamp comes share its interval.
- Intervals that end together are decided earliest first.
- The 10,000 longest runs of unopened intervals are always remembered. Shorter ones may count as
  opened, the earliest first if they're equally long, but no run is forgotten while it's within the
  wait of the interval that's being opened.

### Saving empty intervals
- As an interval is decided, the empty ones between it and the latest that was decided before it are
  saved, as far as rule 9 allows. They aren't if an earlier-stamped line ended it, or if there's no
  wait and the timer that ended it opens an earlier one.
- Rule 9 counts the intervals in the span that have been decided, including the one that's being
  decided, and the empty ones that have been saved, even if the savings were full. One that the
  timer opens counts like any other, and one that's opened again still counts once. A forgotten one
  may add nothing, even if a pipe's clock is then followed through it. The span and the count leave
  out those that a pipe ended or saved before its first timestamp, which rule 15 limits.
- From a pipe's first line until its first timestamp, each whole interval that goes by with no line
  is saved. They're counted from the end of the last one that had lines, and what's left over isn't
  carried to the next silence.

### A pipe's timers
- An interval's usual timer runs from its first line, for its length, plus that again or one second,
  whichever is less, plus the wait. It ends that interval and all earlier ones. A line that would
  have followed the line before it into one of those counts in the latest that's still open. If none
  is, the timer opens the first unopened one after the last timestamp's.
- An interval that the timer opens ends once it has been open for its length, whatever the wait. If
  it's still empty then, it ends one length after its first line, as a pipe's first does. Either
  kind starts the usual timer afresh at the first line in it that moves the clock. That's the pipe's
  first timestamp, or one in another interval than the last timestamp was. A line that counts in
  another open interval doesn't restart it.
- The timers stand still while the output is being written, so a slow reader makes no line late.
  That time does count toward a saved silence, and toward the length of an interval that the timer
  opened, while it's empty.
- Once the timer has opened an interval, the clock is followed from the last timestamp, in case it
  was set back. Its first step forward counts in the timer's interval, and each later one opens an
  interval, even one that was opened before. With a wait, a step into one that's still open just
  counts in it. That stops when a line leaps to one of the two latest intervals or beyond, which
  shows that a source was only late. Apart from this and the timers, a pipe's lines count as a
  file's do, and no interval opens twice.

### Notices and pauses
- An interval's notices come just after the place of its last line, or after all the lines that have
  been read if it has none. A notice has the last timestamp up to its place, or `-` if there's none.
- Notices that are written together have the listed services' first, in the configuration's order.
  Unlisted ones follow in the order in which their oldest unreported notices arose, which goes by
  the order in which intervals were decided, and within one, by the services' first lines.
- `late=` never counts a line with no timestamp, and does count one that's stamped later than the
  interval that it counts in. In a notice that stands for several, it leaves out the late lines of
  an interval in which the service lost nothing.
- Each service has its own pause, listed or not. It ends as soon as an interval is decided that's
  `remind` or more away from its notice's, earlier or later. The new notice is one of that
  interval's, and includes what the service lost there, or comes even if it logged nothing there.
  An interval that the timer opened can end a pause with no lines, but one that's only saved can't.
- Until a pipe has had a timestamp, its notices are never held back, and start no pause.
