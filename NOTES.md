# Notes

## Rules that must always hold
1. A site is never booked during its rest, even if the target is missed or a run is killed. It gets
   all of the rest that it had when it was asked, whatever a later roster says.
2. No retry books a site twice, and nor does running the command again.
3. An acceptance that arrives after the deadline never counts.
4. A site that was asked and doesn't count is told so, or else the report says that it wasn't.
5. The report never counts on a site that isn't booked, and never hides a shortfall.
6. A reserve is asked only when the other sites can't be counted on to meet the target, even with
   `--rotate`.
7. While a call is open, neither line of contacts gets two places in a row if the other is waiting.
8. A booking whose site may have been told of its release never counts again, even after a kill.
9. Releasing never takes what's committed below KW, and releases nothing if it's already below.
10. A released site that may have cut still gets all of its rest.
11. With `--rotate` from an empty history, identical sites that are always rested and accept at once
    stay within one turn of each other, through calls whose starts span up to 30 days.
12. No request or release goes out unless it was saved in the folder that the run read.
13. Running a command again, as its report advises, sooner or later tries every site that wasn't
    told. Once the booked end has been reached, that takes the ordinary form, even after a release.
14. A `--parallel` that's too high never fails a save or holds a call up.

## Other rules

### Rest
- It's the reduction that has to be clear of the rest, and it may start exactly as a rest ends. So a
  site may be asked while it rests.
- A site that accepted, and was only told after the start that it's declined, is owed its rest.
- A request that was never withdrawn keeps its site resting, and so does an untold release. Only its
  own call, run again in either form, frees it.
- A history in which a site is booked inside the rest of an earlier booking opens, and its bookings
  stand.

### Asking and telling
- An acceptance arrives when this command hears of it, by this machine's clock, and counts up to
  exactly the deadline. One that the service got just before, and passed on just after, is declined.
- If the rested regular sites can't cover the target, reserves are asked straight after them,
  without waiting for their answers.
- An open request is polled every second. A contact fails after 5 s, and may outlast the deadline or
  the grace period by that long. It's retried after 1, 2, 4 and then every 8 s. That includes a 401,
  so a wrong token shows in the log and as silence.
- A request that's being saved as the call closes still goes out, and is then withdrawn. There
  are at most 64 of those, since no contact begins while that many are being saved.
- Once a call has closed, each withdrawal is tried before any is retried. Tries go by when they
  began, even if the clock is set back, and are saved when they end. The report doesn't name one
  that can't be saved.

### Running a call again
- Each run goes by its own target, deadline, roster and `--rotate`. Turns are counted as it begins,
  so another call that's made or released between two runs can change the order.
- The roster has to list each site that the call may have booked. One that was released and told
  before the start may be left out, and then isn't in the report.
- An earlier run's open request or untold release is awaited, while it's being withdrawn, for the
  patience that a site would get as the new run begins.
- The table goes by a site's latest request in the call. So a released site that's asked afresh is
  no longer listed as released, and one that an earlier command released still is.

### Saving
- A damaged file in the history folder stops any run from starting, and so does an untold release of
  its call if the folder can't be synced. Nothing is ever removed from the folder.
- A booking that wasn't saved is withdrawn if the call is run again.
- If `--history` is led back to the folder that the run read, saves work again, though a call that
  has closed stays closed.
- A release's `--grace` counts from when all of its saves have ended. Neither a signal nor a save
  that fails stops the others, and no other booking goes in that one's place. The same command again
  finishes the job.
- If a release's save fails after replacing the file, the booking is put back. If that fails too,
  the report lists the site as committed, and the call's next run finds an untold release.

### Signals, the log and open files
- After a signal, the exit code is still the report's, or 2 if the run can't start. A second Ctrl-C
  ends the program at once.
- A signal waits for the history to be read, and `--grace` counts from then. A call then asks
  nobody, withdraws its open requests and reports, and a release goes ahead in full. It doesn't wait
  for a roster that's still coming through a pipe, so that run can't start.
- A log that isn't read doesn't hold the call up. Its lines are dropped once 100,000 are waiting, or
  2 s after the call has wound down. A hung disk does hold it up, and so may one of the runtime's
  own warnings if the log is full.
- The places that a run could use are one for each site that it may yet contact, up to `--parallel`.
  A limit on open files that's too low for one stops even a run with nobody to contact. Below 7, the
  runtime itself can't start, and exits with 101 or 102.
