# Notes

## Open questions
- **Do notices count against the rate?** Here they don't. Every loss has to be reported, and a
  service within its share may lose nothing, so a full interval has no bytes to pay for them with.
  They come on top: one for each service that lost lines in an interval. So a source that makes up
  a new service name for every line gets a notice for every line that it loses.
- **May an unused byte be both lent and saved?** Here it may not, since that would break the rate.
  In an overloaded interval a service fills its savings first and lends the rest. Otherwise a
  neighbor that never stops would keep it from ever saving.
- **Which interval does a line that's out of order belong to?** Here it's the one that's open when it
  arrives, since its own has been spent. Rule 1 is about the lines counted there, so if sources are
  merged with a delay, the interval should be well above that delay.

## Rules that always hold
1. A service within its own share never loses a line.
2. Within an interval, a service loses its debug lines before any of its errors.
3. Passed lines plus reported suppressions equal the lines read, for every service.
4. No more bytes pass than the intervals so far have allowed, and no more is saved than the burst.
5. Lines come out unchanged, once, and in the order in which they came in.
6. A line isn't lost while there are bytes to lend that would pay for it, unless its service has
   lost a more severe one.

## Other rules
- A line's size includes its line ending. A last line with no newline is given one. A line that's
  cut short by a signal or a failed read is left out, like the input after it.
- A line with no timestamp, such as one from a stack trace, isn't charged to the line before it,
  which in a combined stream may be another service's. `service -` gives such lines a share.
- A level may be written as `[ERROR]` or `ERROR:`. `warning` is warn, `err` is error, and `critical`,
  `crit`, `alert`, `emerg` and `panic` are fatal.
- A line that's too long for what's left doesn't hold back shorter ones of its level.
- A notice has the timestamp of the last line that had one, or `-` if none has yet.
- Intervals are counted from the start of 1970, in UTC. Allowances and shares are rounded down.
- Savings start empty, and only listed services have them. Intervals with no lines are saved too.
- A service also draws on its savings for the one line in which its share or a loan runs out.
- In an interval that fits the allowance, only the spare bytes are saved, by the services that
  didn't use their shares, in the order in which they're listed.
- Without `unlisted`, the unlisted services borrow as a team of weight 1.
- A line from an interval that the timestamps had jumped over takes the clock back to it. The jump
  then earns no savings, and the timestamps of the service that made it are taken to be that far
  ahead, until they agree with the others again.
- On a pipe, an interval also ends once it has been open for its length, plus that again or one
  second, whichever is less. The clock then goes on from the last line's timestamp. A regular file
  is filtered by its timestamps alone.
- A size is at most 1PB and a weight at most 1,000,000,000. A team needs a service, and no team or
  service may be listed twice.
