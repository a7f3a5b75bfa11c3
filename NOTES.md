# Notes

## Open questions
- **Do notices count against the rate?** Here they don't. Every loss has to be reported, and a
  service within its share may lose nothing, so a full interval has no bytes to pay for them with.
  They come on top: one for each service that lost lines in an interval.
- **May an unused byte be both lent and saved?** Here it may not, since that would break the rate.
  In an overloaded interval a service fills its savings first and lends the rest. Otherwise a
  neighbor that never stops would keep it from ever saving.

## Rules that always hold
1. A service within its own share never loses a line.
2. Within an interval, a service loses its debug lines before any of its errors.
3. Passed lines plus reported suppressions equal the lines read, for every service.
4. No more bytes pass than the intervals so far have allowed, and no more is saved than the burst.
5. Lines come out unchanged, once, and in the order in which they came in.
6. A line isn't lost while there are bytes to lend that would pay for it, unless its service has
   lost a more severe one.
