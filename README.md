# drcall

drcall is a command for a grid operator who needs customers, such as factories and cold stores, to
cut their electricity use for a while. You give it a roster of those sites, a target and a deadline.
It asks several sites at once through a web service, falls back on reserves when some refuse or stay
silent, and reports what's committed. It never books a site during the rest that it's owed between
reductions, even if the target is then missed.

## Try it

This example runs a call against a stand-in service, in about six seconds, and then lowers it. It
needs Python 3 and GNU date. `stet build` writes the program to tmp/main.

    stet build
    python3 demo/service.py &
    sleep 1
    export DISPATCH_URL=http://127.0.0.1:8750 DISPATCH_TOKEN=demo
    folder=$(mktemp -d)
    tmp/main demo/roster.json --history "$folder" --name heat-wave --target 650 --patience 2s \
      --deadline "$(date -Iseconds -d '5 minutes')" \
      --start "$(date -Iseconds -d '1 hour')" --end "$(date -Iseconds -d '2 hours')"
    tmp/main demo/roster.json --history "$folder" --name heat-wave --release-to 500
    kill $!

Progress goes to standard error, and the reports go to standard output. This is the first report:

    Call heat-wave closed because the target was met.
    Target: 650 kW
    Committed: 650 kW
    Unanswered: 150 kW
    Shortfall: 0 kW

    mill        300 kW  committed
    quarry      250 kW  committed
    cold-store  100 kW  committed
    foundry     150 kW  unanswered, and told that the call is over
    dairy       200 kW  refused

## Making a call

A *call* is one reduction that you need, and a *run* is one use of the command. Set `DISPATCH_URL`
and `DISPATCH_TOKEN` to the address and the token of [your service](#the-service), and run this:

    drcall ROSTER --history FOLDER --name NAME --target KW --deadline TIME --start TIME --end TIME

The reduction lasts from `--start` to `--end`, and sites have until `--deadline` to accept, which
can't be after the start. Times are written as in `2027-03-01T14:00:00Z`. `--help` lists the other
options.

The roster is a JSON file like this one. An id is 1 to 200 lower-case letters, digits, `-` or `_`.

    [
      {"id": "mill", "capacity_kw": 300, "rest_minutes": 240},
      {"id": "quarry", "capacity_kw": 250, "rest_minutes": 60, "reserve": true}
    ]

The history folder has a JSON file for each site, which is how its rest is remembered. Make an empty
folder before your first call, and use the same one for every call. Only one run can use it at a
time.

A call goes like this:

1. It asks just enough rested sites to cover the target. Each is asked for its whole capacity, so a
   call may commit more than its target. Regular sites go first and then reserves, each in the
   roster's order. It makes up to 16 contacts at once (`--parallel`).
2. It asks the next site when one refuses, or has been silent for `--patience`. By default that's a
   quarter of the time that's left when the site is asked, or two minutes if that's less. A silent
   site can still accept.
3. It closes when the target is met, the deadline passes, nobody is left to ask, the history can't
   be saved, or SIGINT, SIGTERM or SIGHUP arrives. Bookings stand, and later acceptances are
   declined.
4. It withdraws every open request, which tells the site not to cut. It keeps trying for 30 s
   (`--grace`), and then prints the report.

| Exit code | Meaning |
|-|-|
| 0 | The target was met. |
| 1 | There's a shortfall. |
| 2 | The run couldn't start. Nobody was contacted, and nothing was changed. |
| 3 | Whatever the shortfall, a site wasn't told, the history wasn't saved or the report was lost. |

### Running a call again

To resume a call after a stop, a crash or an outage, run it again with the same name, start and end.
Its bookings and refusals stand. Its open requests are withdrawn, and those sites are asked afresh
if they're needed and there's still time. **To tell sites without booking any more, give a
`--deadline` that has passed.**

### Calling it off, lowering it or ending it early

    drcall ROSTER --history FOLDER --name NAME --release-to KW

This form is a *release*. KW is what the call still needs, so 0 calls it off. Nobody is asked, and
any open request of the call is withdrawn. `--grace`, `--parallel` and signals act as they do once a
call has closed, and the exit codes take KW as the target. The example's second report is a
release's:

    Release for call heat-wave.
    Target: 500 kW
    Committed: 550 kW
    Unanswered: 150 kW
    Shortfall: 0 kW
    Released: 100 kW

    mill        300 kW  committed
    quarry      250 kW  committed
    cold-store  100 kW  released, and told
    foundry     150 kW  unanswered, and told that the call is over
    dairy       200 kW  refused

- It goes through the bookings once: reserves first and then regular sites, each from the bottom of
  today's roster up. One is released if the others still standing were booked for at least KW
  between them. The same command again releases no more.
- A release is saved before the site is told, and is then final. If it can't be saved, it isn't
  sent, the site stays committed, the report names it, and the exit code is 3.
- Running the call again, in either form, tells any site that wasn't told. Once the booked end has
  been reached, only the ordinary form can, though a release's report says to run the release again.
- The ordinary form can ask a released site afresh, but only if it was told before the start.
- A release is refused if the history has no request of that name, if the booked end has been
  reached, if an ordinary run would be, or if it's given `--target`, `--deadline`, `--start`,
  `--end`, `--patience` or `--rotate`.

### A site's rest

A request is saved before it's sent, and a site that may have cut its use rests as if it had. A new
reduction has to be clear of each such one, before or after it, by the longer of two rests: the one
that the site had when it was asked for that one, and the one in today's roster. So a longer rest
applies at once, and a shorter one only around reductions that were asked for since.

**A mistyped long rest sticks.** Once a site is booked with it, no roster or option shortens it. It
only goes if the booking is released, and the site is told before the start.

A released site is told when this command hears the service confirm it, and that decides its rest:

| The report says | Its rest |
|-|-|
| released, and NOT TOLD | It rests as if it were booked. |
| released, and told | It was told before the start, and is owed nothing for that booking. |
| released, and may have cut until told | It counts from then, or the booked end if earlier. |

In the last case, the rest before the start stays as it was.

### Sharing calls out among the sites

With `--rotate`, the site that has had the fewest turns is asked first, and ties go by the roster.
Regular sites still go before reserves, so each kind rotates by itself. The report's table and the
choice of bookings to release still go by the roster.

- A *turn* is a request in another call that the site is owed rest for, because it cut its use, will
  cut it or may have. That includes a request that was never withdrawn, and an untold release. Each
  counts once, whatever its length or kilowatts, and whether or not its call had `--rotate`.
- A refusal isn't a turn. Nor is an unanswered request that was withdrawn, or an acceptance that was
  declined or released if the site was told before the start.
- A turn counts if it starts no more than 30 days (720 hours) before this call's start, or at any
  later time. A call's own requests never count, so running it again gives the same order.

**A site that always refuses or stays silent keeps being asked early,** since it gains no turns, and
a silent one uses up its patience each time. A new site is asked early too, until it has caught up.

## The service

`DISPATCH_URL` is an https address, or one on this machine, and `DISPATCH_TOKEN` is sent to it as a
bearer token. A request's address is `/sites/SITE/requests/ID`.

- `PUT`, with `{"call", "kw", "start", "end", "answer_by"}`, passes the request to the site the
  first time. Repeats change nothing, so they serve as both retries and polls.
- `DELETE` withdraws it for good, and tells the site not to cut, even if it has accepted. The
  service has to remember that even if the `PUT` hasn't come yet, and then not pass that on.
- Both reply `200 {"answer": "pending" | "accepted" | "refused", "withdrawn": true | false}`.
  An answer is final, and an unknown site has refused. Any 2xx status will do. Any other reply is a
  failure, and is retried.

A site is booked if it has accepted and its request isn't withdrawn.

## What's proved, and what's tested

Stet proves the claims in the code for every input. The tests run the real program against a fake
service, through lost and late replies, kills, power cuts and a full disk. To run both, use
`stet prove` and `stet test --scripts`. The numbers below are those of the rules in NOTES.md, and
src/end_to_end/ has the tests of each rule.

1. **A site's rest.** It's proved that only a site whose history leaves room for its rest is asked,
   and only after a synced save has succeeded. No request is ever dropped from a history, a failed
   read is never taken for an empty one, and a reply only frees a site if it says that the site
   refused or that the request is withdrawn. A file is checked as it's read, but not for a booking
   inside an earlier one's longer rest, which earlier versions could make. It's only tested that the
   roster is read rightly, that each site's history comes back the same from its own file, even
   after a crash, and that two runs can't use the folder at once.
2. **No second booking.** It's proved that a site gets at most one new request in a run, that a
   retry carries the request that was first sent, and that an earlier run's open request is never
   sent again or counted. A site's history never has two requests of one call that it may act on.
   It's only tested that a request has the same HTTP address and body each time, and that each run
   has a new id.
3. **The deadline.** It's proved that a reply that's dated after the deadline books nobody, and that
   a timely acceptance of this run's request counts while the call is open and short. Before each
   step or reply, the call closes if the target is met, the deadline has passed or nobody is left,
   and that run then makes and loses no booking. Neither the roster nor the history is read before
   the program has asked to catch signals. It's only tested that a reply is dated when it arrives,
   that the deadline is written rightly in a request, that a signal closes the call, and that a call
   goes on while nobody reads its log.
4. **Telling sites.** It's proved that every open request's withdrawal is due once the call closes,
   or once any contact with its site that's under way has ended. The call never says to wait while
   one is due, and goes on until none is open or `--grace` has run out. A site only counts as told
   when the service says so. When a poll or a retry falls due is only tested.
5. **The report.** It's proved that the report begins with the true totals, that the table is made
   from each site's true outcome, and that a site is only booked on the service's word. The choice
   among the exit codes 0, 1 and 3 is proved, and so is that a run that can't start has released
   nothing and contacted nobody. It's only tested that HTTP replies are read rightly, that the
   report is of the call's final state, how the table and its notes are worded, and that the program
   exits with the chosen code.
6. **Reserves.** It's proved that a site is only asked while what's committed or awaited is short of
   the target, and that it's only found silent once all of its patience has run out. A reserve is
   only asked if no regular site can be, and they fall short between them. Without `--rotate`, each
   kind goes in the roster's order. The bound that `--parallel` sets and the delays under "When
   contacts are slow" are only tested. Nothing promises that a reserve is asked before the deadline.
7. **The two lines of contacts.** It's proved that while a call is open, a line only gets two places
   in a row if nothing in the other is due. A new request is due if it's needed, unless a contact
   with a site that can be asked is still under way. The order within each line is only tested, and
   so is that an acceptance is fetched in time.
8. **A release is final.** It's proved that a booking is only released after a synced save of that
   release, that it never counts again, and that a release asks nobody. A run that finds an untold
   release syncs the folder before it contacts anybody. It's only tested that a run finds those,
   that a release outlasts a kill or a power cut, that a booking whose release wasn't saved still
   stands in the next run, and when a release is refused.
9. **What a release leaves.** It's proved that at least KW stays committed, or all of it if there
   was less, whichever saves fail, and that KW needs every booking that isn't chosen to go. That
   goes by the history, so a booking that an earlier run couldn't save is withdrawn, even if that
   leaves less than KW. It's only tested that they're chosen in order, and that each one that's
   chosen is released if it can be saved.
10. **A released site's rest.** It's proved that a released site is held as if it were booked until
    a reply says that it was told, and is only freed if that reply is dated before the start.
    Otherwise rule 1 covers its reduction, up to that date or the booked end.
11. **Rotation.** It's proved that turns are counted as above, and that the site that's asked has
    had the fewest of those of its kind that can be. Among rested sites of one kind that begin a
    call within one turn of each other, that never puts one two ahead. It's only tested that they
    stay so from call to call for 30 days, and that a call that's run again keeps its order.
12. **The folder that was read.** It's proved that files are only changed through an open folder,
    and that a save only succeeds if `--history` was checked before and after it. It's only tested
    that this is the folder that was locked and read, and that the check notices when it has been
    moved or replaced.
13. **Trying every site.** It's proved that in choosing a closed call's next withdrawal, a due one
    that this run hasn't tried is only passed over for another such, which no earlier run tried more
    recently. Saving a try changes nothing else in the history, and never closes the call. It's only
    tested that each try is saved and dated in order, that ties, retries and an open call's
    withdrawals go as described below, and so that running a command again does reach every site.
14. **A high `--parallel`.** It's proved that the supported places are the most that fit in the
    limit on open files, at three files each, beside those found open and ten spare ones. It's only
    tested that those are enough, that a run keeps to that count, that few requests queue for a slow
    disk, and that spare places add no work.

These points apply to all of the rules:

- They rely on the service doing as described above, on this machine's clock, and on nobody else
  changing the files in the history folder.
- It's proved that whatever is sent to the service is a contact that the call chose, and that a
  worker makes the contact that it's given, unless that's a new request that can't be saved. The
  library's pool is trusted to start exactly one worker for each contact. Nothing is proved about
  how soon a contact is made.
- Telling an earlier run's requests from this run's is only tested. The proofs of rules 2, 3, 6 and
  7 take that as done rightly.
- It's checked at run time that only a site that has a request is contacted, that only a booking is
  released, that a worker names a site that exists and finishes, and that a call has closed before
  it's reported. It isn't proved that the program never panics, or that it ends.

## Limits

### When contacts are slow

A *contact* is one HTTP exchange about a site, and it takes up one of the `--parallel` *places*.
While a call is open, contacts wait for a place in two lines, which alternate unless one is empty.
One has the due polls of sites whose last contact worked, longest due first. The other has new
requests, and then retries and an earlier run's withdrawals, longest due first.

A site that's slow to answer takes up no place, but it's counted on for all of its patience. By
default each round of silent sites leaves at least three quarters of the time, less the second or so
that it takes to notice. So a minute is enough for eight rounds and then a reserve, but later sites
get less time to answer. A `--patience` that's given doesn't shrink, and can use up all the time. A
site is only found silent when a contact with it ends. If its contacts are failing, that can be 13 s
after its patience has run out, even with places to spare.

A contact that hangs keeps its place for 5 s, and no reserve is asked until every rested regular
site has been. So each 16 sites whose contacts hang delay the reserves by 5 s. A poll may wait 5 s
too, or longer behind other polls, and slow polls delay new requests in the same way. A failed
contact is retried behind all new requests, and an acceptance that isn't fetched by the deadline
doesn't count.

For example, take 64 regular sites of 10 kW whose contacts all time out, a willing reserve of
640 kW, and a target of 640 kW. With the deadline 20 s away, the reserve is never asked. It's booked
if there are 30 s, or with `--parallel 65`. **If the deadline is close, set `--parallel` above the
number of sites whose contacts might hang.** Places that aren't needed cost next to nothing.

### When the grace period isn't long enough

Withdrawals wait for places too, so in a wide outage it can take several runs to try every site. A
run, in either form, takes up where the last one left off. Withdrawals that no run has tried go
first, and then those tried longest ago. Where that leaves a tie in a closed call, sites whose last
contact worked go first, beginning with any that have accepted.

A try that a kill or a full disk loses counts as not made, so while tries can't be saved, each run
starts in the same place.

### Open files

Each place takes up to three open files (`ulimit -Hn`). If the limit can't support the places that a
run could use, it uses as many as it can, and logs `places in use:` with the number. That's about
330 under a limit of 1,024, so more hanging contacts than that still delay the reserves. If it can't
support one, which takes about 23, the run can't start. Open files are counted from /dev/fd. Where
that can't be listed, many that the program inherits could still make a save fail.

### Moving or restoring the history

Stop any run before you move or copy the folder. A run only saves in the folder that it read.
`--history` may be a link, but once it no longer leads to that folder, each save fails and the log
says why. So a call closes, a release that isn't saved yet isn't sent, and the exit code is 3. That
leaves these limits:

- **A restored copy can't know of requests made after it was taken,** and an empty folder knows of
  none. A call that uses one can book those sites again, or during their rest.
- Nor can a copy know of later answers and releases. It keeps a site resting for a request that has
  since been withdrawn, and **counts a booking that has since been released.**
- The lock stays with the old folder, so a second run can start in the new one. The first only
  notices at its next save, and until then it polls its open requests, which may still be accepted.
- A run that has nothing more to save doesn't notice at all, and a try that it can't save is only
  logged.
- Files that are changed or restored *inside* the folder during a run aren't noticed, and may be
  saved over.

Earlier versions of drcall can't read a history that has a release or a try in it.

### Large rosters

Each step of a call looks through the whole roster, though not through the sites' histories. Against
the demo service, a roster of 20,000 sites took about 20 s, and one of 50,000 took 95 s and 60 MB,
with or without `--rotate`. A call that needed only 100 of 50,000 took 3.5 s, both by default and
with 6,660 places. Releases are saved one at a time, before any site is told. Releasing 10,000
bookings on a roster of 20,000 took 17 s, of which 11 s went on saving them.
