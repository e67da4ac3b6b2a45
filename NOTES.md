# Notes

## Rules that must always hold
1. A site is never booked during its rest, even if the target is missed or a run is killed. It gets
   all of the rest that it had when it was asked, whatever a later roster says.
2. No retry books a site twice, and nor does running the command again.
3. An acceptance that arrives after the deadline never counts.
4. A site that was asked and doesn't count is told so, or else the report says that it wasn't.
5. The report never counts on a site that isn't booked, and never hides a shortfall.
6. A reserve is asked only when the other sites can't be counted on to meet the target, even with
   `--rotate`.
7. While a call is open, neither line of contacts gets two places in a row if the other is waiting.
8. A booking whose site may have been told of its release never counts again, even after a kill.
9. Releasing never takes what's committed below KW, and releases nothing if it's already below.
10. A released site that may have cut still gets all of its rest.
11. With `--rotate` from an empty history, identical sites that are always rested and accept at once
    stay within one turn of each other, through calls whose starts span up to 30 days.
12. No request or release goes out unless it was saved in the folder that the run read.
13. Running a command again, as its report advises, sooner or later tries every site that wasn't
    told. Once the booked end has been reached, that takes the ordinary form, even after a release.
14. A `--parallel` that's too high never fails a save or holds a call up.

## Other rules
- It's the reduction that has to be clear of the rest. So a site may be asked while it rests, for a
  reduction that starts once the rest is over.
- An acceptance arrives when this command hears of it, by this machine's clock. One that the service
  got just before the deadline, and passed on just after, is declined.
- An acceptance at exactly the deadline counts, and a reduction may start exactly as a rest ends.
- A history in which a site is already booked inside the rest of an earlier booking still opens, and
  its bookings stand.
- A site is asked for its whole capacity, so a call may commit more than its target.
- If the rested regular sites can't cover the target, reserves are asked straight after them,
  without waiting for their answers.
- A site that accepted, and was only told after the start that it's declined, is owed its rest.
- An earlier run's open request is awaited, while it's being withdrawn, for the patience that a site
  would get as the new run begins. So is an untold release.
- A request that was never withdrawn keeps its site resting, and so does an untold release. Only its
  own call, run again in either form, frees it.
- An open request is polled every second. A contact fails after 5 s, and is retried after 1, 2, 4
  and then every 8 s. That includes a 401, so a wrong token shows in the log and as silence.
- Once a call has closed, each withdrawal is tried before any is retried. Tries go by when they
  began, and keep that order if the clock is set back.
- A try is saved when it ends. If that fails, even because the folder was replaced, it's only
  logged. It doesn't close the call, and the report doesn't name it.
- A request that's being saved as the call closes still goes out, and is then withdrawn. There
  are at most 64 of those, since no contact begins while that many are being saved.
- A contact that's under way may outlast the deadline or the grace period by those 5 s.
- The places that a run could use are one for each site that it may yet contact, up to `--parallel`.
  A limit on open files that's too low for one stops any run, even one with nobody to contact. Below
  7, the runtime itself can't start, and exits with 101 or 102.
- A log that isn't read doesn't hold the call up. Its lines are dropped once 100,000 are waiting, or
  2 s after the call has wound down. A hung disk does hold it up, and so may one of the runtime's
  own warnings if the log is full.
- After a signal, the exit code is still the report's, or 2 if the run can't start. A second Ctrl-C
  ends the program at once.
- A signal waits for the history to be read, and `--grace` counts from then. It doesn't wait for a
  roster that's still coming through a pipe, so that run can't start.
- The history folder has to exist, and only one run at a time can use it. A damaged file in it
  stops any call from starting. Nothing is ever removed from it.
- A failed save of a request or an answer closes the call. A booking that wasn't saved is withdrawn
  if the call is run again.
- `--history` is checked before and after each save. If it's led back to the folder that the run
  read, saves work again, though a call that has closed stays closed.
- A call that's run again may have another target, deadline or roster, but the roster has to list
  each site that the call may have booked. One that was released and told before the start may be
  left out, and then isn't in the report.
- `--rotate` isn't saved with a call, so each run goes by its own command line. Turns are counted as
  a run begins, so another call that's made or released between two runs can change the order.
- All of a command's releases are saved before any site is told, and `--grace` counts from then. One
  that can't be saved doesn't stop the others, and nor does a signal.
- If a release can't be saved, no other booking goes in its place. The same command again finishes
  the job.
- If a release's save fails after replacing the file, the booking is put back. If that fails too,
  the report lists the site as committed, and the call's next run finds an untold release.
- A run that finds an untold release of its call can't start unless the folder can be synced.
- The table goes by a site's latest request in the call. So a released site that's asked afresh is
  no longer listed as released, and one that an earlier command released still is.
- The deadline can't be after the start. If it has already passed, nobody is asked.
- A site's id is 1 to 200 lower-case letters, digits, `-` or `_`, since it names a file.
