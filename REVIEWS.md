# Reviews

## 2027-01-06, at e19c327

I ran the built program against a stand-in service over real sockets, on four cores.

### Bugs, worst first

**1. On a large roster, a high `--parallel` loses a call that every site accepts.** README.md says,
in bold, to raise it above the number of sites that might hang when the deadline is close.

- Input: an empty history, and regular sites of 10 kW that each accept 3 s after they're asked. The
  service replies at once. `--target 1000`, so only 100 sites are needed.
- Right answer: 1,000 kW committed in about 3 s, and exit code 0. SPEC.md has the target filled from
  sites that accept before the deadline, and spare places shouldn't cost anything.
- What it did, with a core busy throughout each slow run:

| Sites | `--parallel` | Deadline | Took | Result |
|-|-|-|-|-|
| 20,000 | 16 | 20 s | 3.4 s | Right. |
| 20,000 | 10001 | 20 s | 17 s | Met, but 100 more sites were asked and then withdrawn. |
| 20,000 | 20001 | 20 s | 32 s | Nothing committed, exit 1. It declined 100 sites that accepted. |
| 20,000 | 20001 | 60 s | 38 s | Met, but 100 more sites were asked, accepted and were declined. |
| 50,000 | 16 | 60 s | 3.5 s | Right. |
| 50,000 | 50001 | 60 s | 90 s | Nothing committed, exit 3. 100 sites were NOT TOLD. |

With 5,000 sites and `--parallel 5001` it was right, in 4.2 s.

**2. If the history folder is replaced during a call, a site can be booked twice for the same hour,
and one booking is lost from the history.** It takes something like a restore or a move at the wrong
moment, so it should be rare, but nothing warns of it.

- Input: `mute`, which never answers, and then `a`, which accepts at once. Each has 100 kW and a
  rest of 60. Start call `one` for 100 kW with `--history h --patience 3s`. After 1 s, run
  `mv h h.old && cp -r h.old h`. Then run call `two` for the same hour, with `--history h` and a
  roster of just `a`.
- Right answer: one of the runs refuses or stops, and `a` is booked once. That's rule 1, and
  NOTES.md says that only one run at a time can use the folder.
- What it did: both reported `a` as committed and exited 0, and the service had both bookings.
  `h/a.json` was left with only call `one`.
- Likewise, if `--history` is a link that's pointed at another folder during a call, the call exits
  0 with its booking saved only in a folder that it never read or locked.

**3. A signal that comes while the history is being read ends the run with no report.** Nobody is
contacted and nothing is lost. Reading took about 1.5 s for 1,000 sites with a year of daily calls,
and 7 s for 5,000.

- Input: that history of 1,000 sites. Kill a call that has one booking and one open request. Run it
  again, and send SIGTERM or SIGINT after 0.5 s.
- Right answer: it withdraws the open request and reports. SPEC.md says that it winds down and
  reports on being stopped, and NOTES.md that the exit code after a signal is still the report's.
- What it did: it died of the signal, printed no report, and left the request open.

### For the owner to decide

README.md or NOTES.md names each of these. I saw each happen, and each could hurt.

- **A release can take a call below KW after a failed save.** A call reported 200 kW committed, with
  one booking unsaved and exit code 3. `--release-to 200` then declined that site, and left 100 kW.
  The warning in the first report only speaks of running the call again.
- **A call can't be called off while another is running.** The release exits 2, since the folder is
  in use. The operator has to stop the other call, or wait until it closes.
- **Running a called-off call's first command again books its sites again,** with no warning, if its
  deadline hasn't passed. A scheduler's retry would do that.
- **A wrong token leaves the sites resting.** Every contact got a 401. A call under a new name, with
  a working token, then found all three sites resting. Only the first call, run again, frees them.
- **An acceptance in the last second can be declined.** One that reached the service 0.5 s before
  the deadline wasn't polled in time, and the call fell short.
- **A willing site may never be asked.** That happened to a reserve behind 64 hanging contacts with
  20 s to go, and to a site behind a silent one whose `--patience` outlasted the deadline.
- **A mistyped long rest sticks.** A site booked with 600,000 minutes was still resting for a call
  30 days later, after the roster was corrected.

### Tried, and found right

- 350 random runs of overlapping calls, resumes and releases, with kills, SIGTERM and 503s. Checked
  against the service, no rest was broken, and no report counted or hid a booking wrongly.
- `--rotate` over 30 days of calls made out of order, with random targets. Ending a reduction early.
- Times with offsets, nanoseconds or the year 9999, the largest numbers, ids of 200 characters, odd
  names, and rosters that are empty, piped in, malformed or begin with a byte order mark.
- History files that are cut short, empty or links out of the folder, a linked folder, a roster kept
  in the folder, and two runs at once. 200 sites with ten years of daily calls took 10 s, and 5,000
  with one year took 7 s and 1 GB.
- Closed, full and shared outputs, `nohup`, repeated signals, redirects, a path in `DISPATCH_URL`,
  and 2,000 hanging contacts with `--parallel 2001`.

### What's called proved

In a scratch copy, `stet prove` still passed with all three of these slips. The committed code has
none of them, and README.md now says that these jobs are only tested.

- `Seat.new` takes an earlier run's request for this run's, so it can be sent again and count.
- `Call.has_untold_release` overlooks an untold release, so the folder isn't synced.
- `Worker.run` skips some of the withdrawals that it's given.

## 2027-01-06, at 5874868

A second look at the same code, where the review above didn't look. I ran the built program against
stand-in services over http and https. I didn't retry the three bugs above.

### Bug

**4. A reachable site behind 96 hanging ones is never told of its release, however often the command
is run again.** README.md says that withdrawals queue, but also that running the call again "tells
any site that wasn't told", and the report gives that advice. It takes a wide outage to happen.

- Input: an empty history, and a roster of 96 sites and then `mill`, each of 100 kW. Book them all
  with `--target 9700`. Then let every contact with the 96 time out, while `mill`'s still work. Run
  `--release-to 0` three times, with the default options.
- Right answer: `mill` is told, by the second run at the latest, since it can be reached throughout.
  Otherwise it cuts its use for a call that's off, and is kept resting.
- What it did: each run took 30 s, never contacted `mill`, listed it as "released, and NOT TOLD",
  said "To tell them, run this again." and exited 3. The report doesn't show that it wasn't tried.
- Likewise, kill a call while those 97 requests are open, and let `mill` accept. Three runs with a
  `--deadline` that had passed never contacted it, and the service still had it booked.
- `mill` was told with 95 hanging sites, with `--grace 40s`, or with `--parallel 97`.

### For the owner to decide

README.md names each of these. I saw each happen, and each lost a willing site.

- **With `--rotate`, silent sites can lose one call after another.** The roster had a willing `mill`
  and then 13 silent sites, each of 100 kW, and each call was for 100 kW with 60 s to go. The first
  booked `mill`. The next two never asked it, and committed nothing. Without `--rotate`, the second
  call booked it at once.
- **Resuming declines an acceptance that's in time and needed.** A site takes 10 s to accept, and
  the deadline is 20 s away. The run was killed at 5 s, and run again at 12 s. It declined the site,
  asked it afresh, ran out of time and committed nothing.
- **A `--parallel` that's too high for the limit on open files closes the call,** and isn't refused
  at the start. With a limit of 1,024, `--parallel 1100` and 1,000 willing sites, all needed, it
  declined 506 acceptances, committed nothing and exited 3. The default met the target.
- **One 503 can lose an acceptance.** A site accepted at once, but that reply was a 503. Its retry
  waited behind 64 new requests that hung, past a deadline 19 s away, and it was declined.

### Tried, and found right

- 1,200 random calls, resumes and releases against a separate model, with the roster's order, kinds,
  capacities and rests changing each time. They agreed on who's asked and in what order, with and
  without `--rotate`, who's released, the committed total and the exit code.
- https, with an untrusted certificate, 2,000 contacts at once, signals to the whole process group,
  and a terminal that's closed. Polling 500 silent sites for four minutes stayed at 5 MB.
- Replies that are chunked, HTTP/1.0, dripped, endless, compressed, empty or HTML, that have extra
  or missing fields, or that close the connection unannounced. Each was read or taken as a failure.
- Options in any order, odd paths, tokens and addresses, impossible dates, rosters with repeated
  fields, fractions or nulls, and history files of the wrong shape. Each worked or exited 2.
- A failure of each sync in a booking, a run that's suspended past its deadline, and a log that goes
  to a pipe, socket or terminal that nobody reads.
