# Notes

## Open questions
- **What is "booked during that rest"?** Here it's the reduction that has to be clear of the rest.
  So a site may be asked while it rests, for a reduction that starts once the rest is over.
- **When does an acceptance "arrive"?** Here it's when this command hears of it, by this machine's
  clock. One that the service got just before the deadline, and passed on just after, is declined.
- **Should the command wait for the deadline once the target is met?** Here it ends at once, and
  declines further acceptances, so that those sites don't spend a rest for nothing.

## Rules that must always hold
1. A site is never booked during its rest, even if the target is missed or a run is killed.
2. No retry books a site twice, and nor does running the command again.
3. An acceptance that arrives after the deadline never counts.
4. A site that was asked and doesn't count is told so, or else the report says that it wasn't.
5. The report never counts on a site that isn't booked, and never hides a shortfall.
6. A reserve is asked only when the other sites can't be counted on to meet the target.
