# rebalancer
A Stet package for a watch companion or a coaching dashboard. It fetches a runner's live splits, and
spreads the time that they've lost over the kilometres still to run. Climbs get a smaller share and
descents a larger one, no kilometre is faster than the runner's cap, and any time that can't be
recovered is reported. All times are whole milliseconds.

## Using it
Add it with `stet add DIR running/rebalancer`, and put this line below its entry in package.stet:

      may use grants.Site, Clock, tasks

Your program picks the service's address and token, and lends the package just one request:

```stet
import grants
import web
import running/rebalancer { Kilometre, Race }

const race = Race {
  course: [0, 20, 0, -20].map(climb_m => Kilometre { length_m: 1000, climb_m }),
  target_ms: 1_200_000,  // 20:00
  cap: 280_000,          // never faster than 4:40 for a kilometre
}

fn main() {
  service = web.from_env(url: "COACH_URL", bearer: "COACH_TOKEN")
  with grants.Site = grants.allow(service, [grants.get("/runs/ann/splits")]) {
    plan = rebalancer.fetch_plan(race, "ann")
    Console.print("run {plan.times_ms}, and finish {plan.shortfall_ms} ms late")
  }
}
```

After a first kilometre of 5:30, that prints `run [292000, 290000, 288000], and finish 0 ms late`.
If your program has limits, they need `may connect to $COACH_URL with COACH_TOKEN`.

| Call | What it does |
|-|-|
| `fetch_plan(race, run_id)` | Fetches the splits, and returns a `Plan`. |
| `fetch_splits(run_id)` | Only fetches them. |
| `rebalance(race, splits)` | Plans from splits that you already have, with no network. |

A fetch makes one try. For retries or another timeout, pass a `grants.SiteClient` as the last
argument, and allow the extra calls with the rule's `max_calls`. The grant above is used up by one
fetch, so to follow a race, put the `with` inside your loop, or raise `max_calls`.

A course has at least one `Kilometre`. Each is 1 to 1,000 m long, so a marathon ends with one of
195 m, and `climb_m` is its net gain in height, from -1,000 to 1,000. A value that's out of range
panics, so check outside data with `Course.of`, `Length.of`, `Climb.of`, `Millis.of` and `Pace.of`.

| In a `Plan` | Meaning |
|-|-|
| `km_done`, `elapsed_ms` | The furthest split. |
| `lost_ms` | How far the runner is behind an even pace, or negative if they're ahead. |
| `times_ms` | A time for each remaining kilometre, starting with `course[km_done]`. |
| `finish_ms` | The finish that those times lead to. |
| `shortfall_ms` | The time that can't be recovered. |

| Failure | When |
|-|-|
| `error.Error` | The call failed, or its reply was malformed. An unknown run's `cause` is `:missing`. |
| `SplitError` | The furthest split is past the course's end, another split contradicts it, or it says that a kilometre ended at 0 ms. |
| `FinishTooLate` | The finish doesn't fit in an Int. |

## The coaching service
The package calls the service named `coaching` with `GET /runs/{run_id}/splits`, and expects:

    {"splits": [{"km": 1, "elapsed_ms": 330000}, {"km": 2, "elapsed_ms": 622000}]}

`elapsed_ms` is the runner's time from the start to the end of that kilometre. Splits may be missing,
repeated or out of order, and other fields are skipped.

`run_id` is percent-encoded, and one that could be read as `.` or `..`, or is empty, fails without
being sent. A service that decodes the path before it routes it, as a static file server may, takes
`ann/` for `ann`. With such a service, refuse an id from outside that has a slash in it.

To test without a network, write `with rebalancer` in a .tests file, and `grants.Site` becomes the
fake service in rebalancer.fakes. It has `start(run_id)`, `record(…)` and `is_down`.

```stet
test "a slow first kilometre is made up" with rebalancer {
  grants.Site.record("ann", km: 1, elapsed_ms: 330_000)
  expect rebalancer.fetch_plan(race, "ann").times_ms == [292_000, 290_000, 288_000]
}
```

## How time is shared
Every kilometre starts at the even pace that meets the target. Its share of the lost time goes by its
length, less a tenth for each 1% that it climbs, or plus a tenth for each 1% that it descends. Grades
are cut to tenths of a percent, and count as 9% at most. What the cap keeps one kilometre from making
up goes to the others. A runner who is ahead gets the spare time back, and climbs get more of it.

## The demo
demo/main.stet replans a hilly marathon from halfway. Any static file server can be its service:

    python3 -m http.server 8000 --bind 127.0.0.1 -d demo/service &
    stet build demo/main.stet -o tmp/demo
    COACH_URL=http://127.0.0.1:8000 tmp/demo ann

## What's proved
For every plan that `rebalance` or `fetch_plan` returns:
- If any kilometres remain, their times add up to the target minus the elapsed time, or to the
  fastest total that the cap allows if that's longer.
- The shortfall is exact, and no other plan within the cap would recover any of it.
- No kilometre is faster than the cap.
- Of two kilometres of equal length, the one with more climb is never the faster. If their climbs
  are equal too, the earlier has the same time or a millisecond more.
- Time is shared as "How time is shared" says. One rate of making up time, or of giving it back,
  fits every kilometre: each is within a millisecond of what its share comes to at that rate,
  rounded down, or is at the cap if that would be too fast.
- Hills are never ignored. If the runner has lost at least a second for each kilometre that's left,
  then among those of 1,000 m a climb is slower than the flat, and both are slower than a descent,
  unless the two that are compared are both at the cap.
- `lost_ms` is the time behind an even pace over the metres that were run, rounded up. It's positive
  exactly when an even pace from here would miss the target.

`rebalance` starts from the furthest split that it's given. It always ends, and doesn't panic unless
memory runs out. It fails only for the reasons above, and a `SplitError` names splits that really
have that fault.

`fetch_plan` calls `fetch_splits` once, for the run that it was asked about, and returns what
`rebalance` makes of all the splits in the reply. It fails exactly when one of those two does.
`fetch_splits` asks your client once, and returns all the splits of any reply that was decoded. This
assumes that your `grants.Site` doesn't itself call back into the package.

The proofs start from the decoded reply. These are only tested:
- the request's path and method, its retries and timeout, and reading the reply's JSON
- that shares are close to those of a plain model with no rounding, and that a runner who follows a
  marathon's plan isn't given a different one
- that a failure reaches you unchanged from `fetch_splits` or `fetch_plan`
- the wording of errors, the fake and the demo

The ranges of `Course`, `Length`, `Climb`, `Millis` and `Pace` are checked at run time, where your
code makes such a value.
