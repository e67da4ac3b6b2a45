# drcall

Asks sites to cut their electricity use, fills refusals from reserves until a deadline, and always
honors each site's rest period.

## Try it

This runs a call against a stand-in service, in about six seconds, and then lowers it. It needs
Python 3 and GNU date.

    stet build
    python3 demo/service.py &
    sleep 1
    export DISPATCH_URL=http://127.0.0.1:8750 DISPATCH_TOKEN=demo
    mkdir tmp/history
    tmp/main demo/roster.json --history tmp/history --name heat-wave --target 650 --patience 2s \
      --deadline "$(date -Iseconds -d '5 minutes')" \
      --start "$(date -Iseconds -d '1 hour')" --end "$(date -Iseconds -d '2 hours')"
    tmp/main demo/roster.json --history tmp/history --name heat-wave --release-to 500
    kill $!

Progress goes to standard error, and the reports to standard output. Here's the first:

    Call heat-wave closed because the target was met.
    Target: 650 kW
    Committed: 650 kW
    Unanswered: 150 kW
    Shortfall: 0 kW

    mill        300 kW  committed
    quarry      250 kW  committed
    cold-store  100 kW  committed
    foundry     150 kW  unanswered, and told that the call is over
    dairy       200 kW  refused

## How a call goes

The roster is a JSON list of sites, each with an `id`, a `capacity_kw`, a `rest_minutes` and perhaps
`"reserve": true`. `--help` lists the options.

- It asks just enough rested sites to cover the target, 16 at a time (`--parallel`). Regular sites
  go first and then reserves, each in the roster's order unless you give `--rotate`.
- It asks the next site when one refuses, or has been silent for `--patience`. Without that option,
  each site gets a quarter of the time that's left to the deadline when it's asked, or two minutes
  if that's less. A silent site can still accept.
- Contacts that wait for a `--parallel` place form two lines, which take turns while the call is
  open. One has the due polls of sites whose last contact worked, longest due first. The other has
  new requests, and then retries and an earlier run's withdrawals, longest due first. If one line is
  empty, the other gets the place.
- The call closes when the target is met, the deadline passes, nobody is left to ask, or SIGINT,
  SIGTERM or SIGHUP arrives. Bookings stand. Every other open request is withdrawn, and an
  acceptance is declined from then on. It keeps trying to tell those sites for `--grace`, or 30 s.
  Sites whose last contact worked are told first, beginning with any that have accepted, unless an
  earlier run has tried to tell them.
- A signal that comes while the history is being read takes effect once it has been. The call then
  asks nobody, withdraws its open requests and reports, and a release still goes ahead.
- The history folder has a JSON file for each site. A request is saved there before it's sent, and
  a site that may have cut its use rests as if it had. Use the same folder for every call.
- A new reduction has to be clear of each one that holds the site, before or after it, by the longer
  of two rests: the one that the site had when it was asked for that one, and the one in today's
  roster. So a longer rest applies at once, and a shorter one only around reductions asked for
  since. **A mistyped long rest sticks:** once a site is booked with it, no roster or option
  shortens it. It only goes if the booking is released, and the site is told before the start.
- To resume a call after a stop, a crash or an outage, run it again with the same name, start and
  end. Its bookings and refusals stand. Its open requests are withdrawn, and those sites are asked
  afresh if they're needed and there's still time. **To tell sites without booking any more, give
  a `--deadline` that has passed.**
- A call that's run again, in either form, takes up where the last run left off. Withdrawals that no
  run has tried go first, and then those tried longest ago. So if the grace period doesn't last for
  every site, running it again sooner or later tries them all. A try that a kill or a full disk
  loses counts as not made, so while tries can't be saved, each run starts in the same place.
  Earlier versions can't read a history that has a try in it.

| Exit code | Meaning |
|-|-|
| 0 | The target was met. |
| 1 | There's a shortfall. |
| 2 | The run couldn't start. Nobody was contacted, and nothing was changed. |
| 3 | Whatever the shortfall, a site wasn't told, the history wasn't saved or the report was lost. |

### Sharing calls out among the sites

With `--rotate`, the site that has had the fewest turns is asked first, and ties go by the roster's
order. Regular sites still go before reserves, so each kind rotates by itself. The report's table
and the choice of bookings to release still go by the roster.

- A turn is a request in another call that the site is owed rest for, because it cut its use, will
  cut it or may have. Each counts once, whatever its length or kilowatts, and whether or not its
  call had `--rotate`. That includes a request that was never withdrawn, and an untold release.
- A refusal isn't a turn. Nor is an unanswered request that was withdrawn, or an acceptance that was
  declined or released if the site was told before the start.
- A turn counts if it starts no more than 30 days (720 hours) before this call's start, or at any
  later time. A call's own requests never count, so running it again gives the same order.

**A site that always refuses or stays silent keeps being asked early,** since it gains no turns, and
a silent one uses up its patience each time. A new site is asked early too, until it has caught up.

### Calling it off, lowering it or ending it early

    drcall ROSTER --history FOLDER --name NAME --release-to KW

KW is what the call still needs, so 0 calls it off. The start and end come from the history. Nobody
is asked, and any open request of the call is withdrawn. `--grace`, `--parallel` and signals act as
when a call winds down, and the exit codes are those above, with KW as the target.

    Release for call heat-wave.
    Target: 500 kW
    Committed: 550 kW
    Unanswered: 150 kW
    Shortfall: 0 kW
    Released: 100 kW

    mill        300 kW  committed
    quarry      250 kW  committed
    cold-store  100 kW  released, and told
    foundry     150 kW  unanswered, and told that the call is over
    dairy       200 kW  refused

- It goes through the bookings once: reserves first and then regular sites, each from the bottom of
  today's roster up. One is released if the others still standing add up to at least KW, by the
  kilowatts that they were booked for. The same command again releases no more.
- A release is saved, and then the site is told. Once saved, it's final. If it can't be saved, it
  isn't sent, the site stays committed, the report names it, and the exit code is 3.
- Running the call again, in either form, tells any site that wasn't told. The ordinary form can ask
  a released site afresh, but only if it was told before the start. Once the booked end has been
  reached, only that form can tell a site, though a release's report says to run the release again.
- It's refused if the history has no request of that name, if the booked end has been reached, with
  `--target`, `--deadline`, `--start`, `--end`, `--patience` or `--rotate`, or if an ordinary run
  would be.
- Earlier versions can't read a history that has a release in it.

A site is told when this command hears the service confirm it, and that decides its rest:

| The report says | Its rest |
|-|-|
| released, and NOT TOLD | It rests as if it were booked. |
| released, and told | It was told before the start, and is owed nothing for that booking. |
| released, and may have cut until told | It counts from then, or the booked end if earlier. |

In the last case, the rest before the start stays as it was.

### Moving or restoring the history

A run only saves in the folder that it read. `--history` may be a link, but once it no longer leads
to that folder, each save counts as failed and the log says why. So a call closes, a release that
isn't saved yet isn't sent, and the exit code is 3. That leaves these limits:

- **A restored copy can't know of requests made after it was taken,** and an empty folder knows of
  none. A call that uses one can book those sites again, or during their rest.
- Nor can a copy know of later answers and releases. It keeps a site resting for a request that has
  since been withdrawn, and **counts a booking that has since been released.**
- The lock stays with the old folder, so a second run can start in the new one. The first only
  notices at its next save, and until then it polls its open requests, which may still be accepted.
- A run that has nothing more to save doesn't notice at all, and a try that it can't save is only
  logged.
- Files that are changed or restored *inside* the folder during a run aren't noticed, and may be
  saved over.

So stop any run before you move or copy the folder.

### When contacts are slow

A site that's slow to *answer* takes up no place, but it's counted on for all of its patience. By
default each round of silent sites leaves at least three quarters of the time, less the second or so
that it takes to notice. So a minute is enough for eight rounds and then a reserve, but later sites
get less time to answer. A `--patience` that's given doesn't shrink, and can use up all the time.

A *contact* that hangs takes up one of the `--parallel` places for 5 s, and no reserve is asked
until every rested regular site has been. So each 16 sites whose contacts hang delay the reserves by
5 s. Polls get every other place that comes free, so one may wait 5 s, or longer behind other polls.
Slow polls delay new requests in the same way. A site whose last contact failed is retried behind
all new requests, and an acceptance that isn't fetched by the deadline doesn't count. Withdrawals
queue too, so in a wide outage it can take several runs to try every site.

For example, take 64 regular sites of 10 kW whose contacts all time out, a willing reserve of
640 kW, and a target of 640 kW. With the deadline 20 s away, the reserve is never asked, and the
report shows the whole shortfall. It's booked if there are 30 s, or with `--parallel 65`. **If the
deadline is close, set `--parallel` above the number of sites whose contacts might hang.** Places
that aren't needed cost next to nothing.

Each place takes up to three open files (`ulimit -Hn`). If the limit can't support the places that a
run could use, it uses as many as it can, and logs `places in use:` with the number. That's about
330 under a limit of 1,024, so more hanging contacts than that still delay the reserves. If it can't
support one, which takes about 23, the run can't start.

A site is only found silent when a contact with it ends. If its contacts are failing, that can be
13 s after its patience has run out, even with places to spare.

## The service

`DISPATCH_URL` is an https address, or one on this machine, and `DISPATCH_TOKEN` is sent to it as a
bearer token. A request's address is `/sites/SITE/requests/ID`.

- `PUT`, with `{"call", "kw", "start", "end", "answer_by"}`, passes the request to the site the
  first time. Repeats change nothing, so they serve as both retries and polls.
- `DELETE` withdraws it for good, and tells the site not to cut, even if it has accepted. The
  service has to remember that even if the `PUT` hasn't come yet, and then not pass that on.
- Both reply `200 {"answer": "pending" | "accepted" | "refused", "withdrawn": true | false}`.
  An answer is final, and an unknown site has refused. Any 2xx status will do. Any other reply is a
  failure, and is retried.

A site is booked if it has accepted and its request isn't withdrawn.

## What's proved, and what's tested

These go by the 14 rules in NOTES.md. A *run* is one use of the command, a site's *record* is its
history, and a *worker* makes a contact in one `--parallel` place. The tests run the real
program against a fake service, through lost and late replies, kills, power cuts and a full disk.

The rules share these gaps:
- They rely on the service doing as described above, on this machine's clock, and on nobody else
  changing the files in the history folder.
- The proofs say which contacts are handed to the pool of workers, and that a worker sends just the
  one that it's given. That each is made is only tested, and nothing is proved about how soon.
- Telling an earlier run's requests from this run's, as a call is resumed, is only tested. The
  proofs of rules 2, 3, 6 and 7 take that as done rightly.

**1. A site's rest.** It's proved that:
- In a site's record, no two reductions that it may make overlap, or are closer than the rest that
  it was owed when it was asked for the second. A file is checked for that when it's read.
- A request records the rest that the roster gives its site. No request is added whose period
  reaches into that rest, on either side of a reduction that the site may make. A file isn't checked
  for this, since earlier versions could break it.
- Only a rested site is asked. A site is rested just if its record leaves room for those rests, and
  for the one in today's roster.
- A run uses the roster and the records that it read, and never drops a request from a record. It
  only adds or updates this call's request.
- A reply only frees a site if it says that the site refused or that the request is withdrawn.
- A new request only goes out after a synced save of its site's record has succeeded, and a failed
  read is never taken for an empty history.

It's only tested that the roster's file is read rightly, that a record goes to its own site's file
and comes back the same, even after a crash, and that two runs can't use the folder at once.

**2. No second booking.** It's proved that:
- A site gets at most one new request in a run. A retry or a withdrawal carries the request that
  was first sent, and the call never gives a site to a worker while another has it.
- An open request that's recognized as an earlier run's is never sent again, and never counts.
- However many runs a call takes, a site's record never has two of its requests that it may act on.

It's only tested that a request has the same HTTP address and body each time, and that each run has
a new id.

**3. The deadline.** It's proved that:
- No booking is made by a reply that's dated after `--deadline`. Once a call has closed, that run
  makes and loses no booking.
- While a call is open and short of its target, an acceptance of this run's request counts if this
  command hears of it by the deadline. It isn't enough that the site accepted by then.
- Before each step or reply is dealt with, the call closes if the target is met, the deadline has
  passed or nobody is left, and it only gives such a reason if it's true. A failed save of a request
  or an answer closes it.
- Neither the roster nor the history is read before the program has asked to catch signals.

It's only tested that a reply is dated when it arrives, that sites are sent the right deadline, that
a signal closes the call, and that a call goes on while nobody reads its log.

**4. Telling sites.** It's proved that:
- Winding down is done exactly when no request is open or `--grace` has run out, and the pool
  isn't told to stop before that. Until then, a free worker is given any withdrawal that's due.
- Every open request's withdrawal is due from the moment that the call closes. It only waits for a
  free worker, and for any contact with that site that's under way.
- A request only becomes withdrawn or declined-and-told when the service's reply says so.

When a poll or a retry falls due is only tested. Rule 13 covers which withdrawal goes first.

**5. The report.** It's proved that:
- The committed total is the sum of the bookings, the shortfall is what they leave of `--target`,
  and the unanswered total is the sum of the requests that got no answer. The printed report begins
  with those figures, and in a release with the sum of the released requests.
- A site is only booked on the service's word, and no run withdraws a booking that it counts.
- The list that the table is made from has each site once, with its true outcome and kilowatts.
- The exit code that's chosen after the report is 0, 1 or 3 just as the table above says. A run that
  can't start (code 2) has released no booking and contacted nobody.

It's only tested that HTTP replies are read rightly, that the report is of the workers' final state,
how the table and the notes below it are worded, and that the program exits with the chosen code.

**6. Reserves.** It's proved that:
- A site is only asked while what's committed or awaited is short of the target. A site is awaited
  while its request is open and it hasn't been found silent, which takes all of its patience.
- A site's patience is set when it's asked, to `--patience` or the default above, and never changes.
- A reserve is only asked if no regular site can be, and the regular sites that have accepted, are
  awaited, or are rested and unasked fall short of the target between them.
- A site can be asked just if it's rested, and either has no request in this call, or had one in an
  earlier run that was withdrawn in time, never sent, or released and told before the start.
- Without `--rotate`, each kind is asked in the roster's order.
- While an open call is short, a free worker is given a site that can be asked, unless a poll takes
  its turn or another worker still has one of them.

The bound that `--parallel` puts on contacts, and the delays under "When contacts are slow", are
only tested. Nothing promises that a reserve is asked before the deadline.

**7. The two lines of contacts.** It's proved that:
- While a call is open, a line only gets two places in a row if nothing in the other is due. A new
  request is due if it's needed, unless a worker is still busy with a site that can be asked.
- A contact is in the line of polls just if its site was asked in this run and its last contact got
  a reply.

The order within each line is only tested, and so is that an acceptance is fetched in time.

**8. A release is final.** It's proved that:
- A booking is only released, and so only withdrawn, after a synced save of that release for its
  site has succeeded. If a run finds an untold release of its call, it syncs the folder before
  anybody is contacted.
- No reply or step makes a released booking count again, and a run that releases asks nobody.

It's only tested that a run finds its call's untold releases, that a release outlasts a kill or a
power cut, that a booking whose release wasn't saved still stands in the next run, and when a
release is refused.

**9. What a release leaves.** It's proved that:
- Whichever releases can't be saved, at least KW stays committed, or all of it if there was less.
  That goes by the bookings in the history. One that an earlier run couldn't save is withdrawn, even
  if that leaves less than KW.
- Every booking that isn't chosen to go is one that KW can't do without.

It's only tested that they're chosen in the order above, and that each one that's chosen is released
if it can be saved.

**10. A released site's rest.** It's proved that a released site is held as if it were booked until
a reply says that its request is withdrawn, and is only freed if that reply is dated before the
start. Otherwise rule 1 covers its reduction, up to that reply's date or the booked end.

**11. Rotation.** It's proved that:
- A site's turns are counted as above, from the record that was loaded for it, and don't change
  while sites are being asked.
- With `--rotate`, the site that's asked has had the fewest turns of those of its kind that can be,
  and is the highest on the roster of any that tie.
- Suppose that a new rotating call's sites are all of one kind, rested, and within one turn of each
  other. Then asking the next site never puts it two turns ahead, counting each request as a turn.

It's only tested that they stay within one turn from call to call for 30 days, that a call that's
run again keeps its order, and that `--rotate` is refused with `--release-to`.

**12. The folder that was read.** It's proved that files are only changed through an open folder,
and that a save only succeeds if `--history` was checked both before and after it. Rules 1 and 8
say that a request or a release only goes out after such a save.

It's only tested that this is the folder that was locked and read, and that the check notices when
it has been moved or replaced.

**13. Trying every site.** It's proved that:
- In choosing the next withdrawal of a closed call, a due one that this run hasn't tried is only
  passed over for another such, which no earlier run tried more recently.
- Saving a try changes no other request in the site's record, leaves its own open and holding the
  site, and never closes the call.

It's only tested that each try is saved and dated in order, how ties and retries go, the order while
a call is open, and so that running a command again does reach every site.

**14. A high `--parallel`.** It's proved that the count of supported places is the most that fit in
the limit, at three files each, beside the files that were found open and ten spare ones.

It's only tested that those are enough, that a run keeps to that count, that few requests queue for
a slow disk, and that a run's work goes by its contacts and how long it lasts, and not by its
places. Open files are counted from /dev/fd. Where that can't be listed, many that the program
inherits could still make a save fail.

**Checked at run time:** that only a site that has a request is contacted, that only a booking is
released, that a worker is given a contact, names a seat that exists and finishes, that the options
are those of one form, and that a call has closed before it's reported. It isn't proved that the
program never panics, or that it ends.

Each step of a call looks through the whole roster, though not through the sites' histories. Against
the demo service, a roster of 20,000 sites took about 20 s, and one of 50,000 took 95 s and 60 MB.
Releases are saved one at a time, before any site is told. Releasing 10,000 bookings on a roster of
20,000 took 17 s, of which 11 s went on saving them.
With 20,000 or 50,000 sites, a call took about as long with `--rotate` as without it. With 50,000, a
call that needed 100 took 3.5 s, both by default and with `--parallel 50001`. That was under a limit
of 20,000 open files, so it had 6,660 places.
