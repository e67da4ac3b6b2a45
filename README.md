# drcall

Asks sites to cut their electricity use, fills refusals from reserves until a deadline, and always
honors each site's rest period.

## Try it

This runs a call against a stand-in service, in about six seconds. It needs Python 3 and GNU date.

    stet build
    python3 demo/service.py &
    sleep 1
    export DISPATCH_URL=http://127.0.0.1:8750 DISPATCH_TOKEN=demo
    mkdir tmp/history
    tmp/main demo/roster.json --history tmp/history --name heat-wave --target 650 --patience 2s \
      --deadline "$(date -Iseconds -d '5 minutes')" \
      --start "$(date -Iseconds -d '1 hour')" --end "$(date -Iseconds -d '2 hours')"
    kill $!

Progress goes to standard error, and the report to standard output:

    Call heat-wave closed because the target was met.
    Target: 650 kW
    Committed: 650 kW
    Unanswered: 150 kW
    Shortfall: 0 kW

    mill        300 kW  committed
    quarry      250 kW  committed
    cold-store  100 kW  committed
    foundry     150 kW  unanswered, and told that the call is over
    dairy       200 kW  refused

## How a call goes

The roster is a JSON list of sites, each with an `id`, a `capacity_kw`, a `rest_minutes` and perhaps
`"reserve": true`. `--help` lists the options.

- It asks just enough rested sites to cover the target, 16 at a time (`--parallel`). Regular sites
  go first and then reserves, each in the roster's order.
- It asks the next site when one refuses, or has been silent for `--patience`. That's two minutes,
  or a quarter of the time to the deadline if that's less. A silent site can still accept.
- The call closes when the target is met, the deadline passes, nobody is left to ask, or SIGINT,
  SIGTERM or SIGHUP arrives. Bookings stand. Every other open request is withdrawn, and an
  acceptance is declined from then on. It keeps trying to tell those sites for `--grace`, or 30 s.
- The history folder has a JSON file for each site. A request is saved there before it's sent, and
  a site that may have cut its use rests as if it had. Use the same folder for every call.
- To resume a call after a stop, a crash or an outage, run it again with the same name, start and
  end. Its bookings and refusals stand. Its open requests are withdrawn, and those sites are asked
  afresh if they're needed and there's still time.

| Exit code | Meaning |
|-|-|
| 0 | The target was met. |
| 1 | There's a shortfall. |
| 2 | The call couldn't start, and nobody was contacted. |
| 3 | Whatever the shortfall, a site wasn't told, the history wasn't saved or the report was lost. |

### When contacts are slow

A site that's slow to *answer* holds nobody up. But a *contact* that hangs takes up one of the
`--parallel` places for 5 s, and no reserve is asked until every rested regular site has been. So
each 16 sites whose contacts hang delay the reserves by 5 s, and polls and withdrawals queue in the
same way. An acceptance that isn't fetched by the deadline doesn't count.

For example, take 64 regular sites of 10 kW whose contacts all time out, a willing reserve of
640 kW, and a target of 640 kW. With the deadline 20 s away, the reserve is never asked, and the
report shows the whole shortfall. It's booked if there are 30 s, or with `--parallel 65`. **If the
deadline is close, set `--parallel` above the number of sites whose contacts might hang.**

A site is only found silent when a contact with it ends. If its contacts are failing, that can be
13 s after its patience has run out, even with places to spare.

## The service

`DISPATCH_URL` is an https address, or one on this machine, and `DISPATCH_TOKEN` is sent to it as a
bearer token. A request's address is `/sites/SITE/requests/ID`.

- `PUT`, with `{"call", "kw", "start", "end", "answer_by"}`, passes the request to the site the
  first time. Repeats change nothing, so they serve as both retries and polls.
- `DELETE` withdraws it for good, and tells the site not to cut, even if it has accepted. The
  service has to remember that even if the `PUT` hasn't come yet, and then not pass that on.
- Both reply `200 {"answer": "pending" | "accepted" | "refused", "withdrawn": true | false}`.
  An answer is final, and an unknown site has refused. Any other reply is a failure, and is retried.

A site is booked if it has accepted and its request isn't withdrawn.

## What's proved, and what's tested

Proved, of the rules in src/records.stet, src/requests.stet and src/calls.stet:
- In a site's record, no two reductions that it may make overlap, or are closer than the rest that
  it was owed when it was asked for the second. A file is checked for that when it's read.
- A site is only chosen if its record leaves room for the rest that the roster gives it.
- A reply only frees a site if it says that the site refused or that the request is withdrawn.
- No booking is made after the deadline. Once a call has closed, none is made or lost.
- While a call is open and short of its target, a timely acceptance of this run's request counts.
- A site is only chosen while what's committed or awaited is short of the target, and a reserve
  only if no regular site can be asked. Which sites are awaited, and which can be asked, is tested.

It's also proved that a worker only sends a new request after a save has succeeded.

The rest is only tested: that the right record is saved and survives a crash, that retries and
reruns don't book a site twice, that sites are told, the order of asking, the waits, signals and the
report. The tests run the real program against a fake service, through lost and late replies,
kills, power cuts and a full disk. All of it relies on the service doing as described above.

Each step of a call looks through the whole roster. Against the demo service, a roster of 20,000
sites took about 20 s, and one of 50,000 took 95 s and 60 MB.
