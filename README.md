# rebalancer
This is a Stet package for a watch companion or a coaching dashboard. It fetches a runner's live
splits, and spreads the time that they've lost over the kilometres still to run. Climbs get a
smaller share and descents a larger one, no kilometre is faster than the runner's cap, and any time
that can't be recovered is reported. Given a runner's hill figures, it plans an even effort and not
an even pace. All times are whole milliseconds, and a plan can also be had in whole seconds, for a
watch.

## Using it
Make a program, add the package from its folder, DIR, and say what the package may use:

```sh
stet new coach tool empty
cd coach
stet add DIR running/rebalancer
echo '  may use grants.Site, Clock, tasks' >> package.stet
```

Put this in src/main.stet. Your program picks the service's address and token, and lends the package
just one request:

```stet
import grants
import web
import running/rebalancer { Kilometre, Race }

const race = Race {
  course: [0, 20, 0, -20].map(climb_m => Kilometre { length_m: 1000, climb_m }),
  target_ms: 1_200_000,  // 20:00
  cap: 280_000,          // never faster than 4:40 for a kilometre
}

fn advice(run_id: Str) -> Text {
  plan = rebalancer.fetch_plan(race, run_id)
  "run {plan.times_ms}, and finish {plan.shortfall_ms} ms late"
}

fn main() {
  service = web.from_env(url: "COACH_URL", bearer: "COACH_TOKEN")
  with grants.Site = grants.allow(service, [grants.get("/runs/ann/splits")]) {
    Console.print(advice("ann"))
  }
}
```

A file server can stand in for the coaching service. This one says that Ann's first kilometre took
5:30:

```sh
mkdir -p service/runs/ann
echo '{"splits": [{"km": 1, "elapsed_ms": 330000}]}' > service/runs/ann/splits
python3 -m http.server 8001 --bind 127.0.0.1 -d service &
```

Add `may connect to $COACH_URL with COACH_TOKEN` to the program's limits, which the first of these
commands does for you. Then run the program, and stop the server:

```sh
stet needs src/main.stet --fix
COACH_URL=http://127.0.0.1:8001 COACH_TOKEN=any stet run
kill $!
```

It prints `run [292000, 290000, 288000], and finish 0 ms late`.

| Call | What it does |
|-|-|
| `fetch_plan(race, run_id)` | Fetches the splits, and returns a `Plan`. |
| `fetch_splits(run_id)` | Only fetches them. |
| `rebalance(race, splits)` | Plans from splits that you already have, with no network. |
| `whole_seconds(race, plan)` | Rounds either kind of plan for a watch, with no network. |

A fetch makes one try. For retries or another timeout, pass a `grants.SiteClient` as the last
argument, and allow the extra calls with the rule's `max_calls`. The grant above is used up by one
fetch, so to follow a race, put the `with` inside your loop, or raise `max_calls`.

A course has at least one `Kilometre`. Each is 1 to 1,000 m long, so a marathon ends with one of
195 m, and `climb_m` is its net gain in height, from -1,000 to 1,000. A value that's out of range
panics, so check outside data with `Course.of`, `Length.of`, `Climb.of`, `Millis.of`, `Pace.of` and
`HillFigure.of`.

| In a `Plan` | Meaning |
|-|-|
| `km_done`, `elapsed_ms` | The furthest split. |
| `lost_ms` | How far the runner is behind an even pace over the metres that were run, rounded up, or with hill figures behind their first plan. It's negative if they're ahead. |
| `times_ms` | A time for each remaining kilometre, starting with `course[km_done]`. |
| `finish_ms` | The finish that those times lead to. |
| `shortfall_ms` | The time that can't be recovered. |

| Failure | When |
|-|-|
| `error.Error` | The call failed, or its reply was malformed. An unknown run's `cause` is `:missing`. |
| `SplitError` | The furthest split is past the course's end, another split contradicts it, or it says that a kilometre ended at 0 ms. |
| `FinishTooLate` | The finish doesn't fit in an Int, or with hill figures the first plan's doesn't. A `SplitError` comes first. From `whole_seconds`, the watch's finish doesn't fit. |

## The coaching service
The package calls the service named `coaching` with `GET /runs/{run_id}/splits`, and expects:

    {"splits": [{"km": 1, "elapsed_ms": 330000}, {"km": 2, "elapsed_ms": 622000}]}

`elapsed_ms` is the runner's time from the start to the end of that kilometre. Splits may be
missing, repeated or out of order, and other fields are skipped.

`run_id` is percent-encoded, and one that could be read as `.` or `..`, or is empty, fails without
being sent. A service that decodes the path before it routes it, as a static file server may, takes
`ann/` for `ann`. With such a service, refuse an id from outside that has a slash in it.

## Testing your program
To test without a network, write `with rebalancer` in a .tests file, and `grants.Site` becomes the
fake service in rebalancer.fakes. It has `start(run_id)`, `record(…)` and `is_down`.

```stet
test "a slow first kilometre is made up" with rebalancer {
  grants.Site.record("ann", km: 1, elapsed_ms: 330_000)
  expect advice("ann") == "run [292000, 290000, 288000], and finish 0 ms late"
}
```

The fake doesn't reach a function that sets its own `with grants.Site`, as `main` does above,
because the nearest `with` wins. So keep the grant in `main`, put the work in a function that it
calls, such as `advice`, and test that function.

## How time is shared
Without hill figures, every kilometre starts at the even pace that meets the target. Its share of
the lost time goes by its length, less a tenth for each 1% that it climbs, or plus a tenth for each
1% that it descends. Grades are cut to tenths of a percent, and count as 9% at most. What the cap
keeps one kilometre from making up goes to the others. A runner who is ahead gets the spare time
back, and climbs get more of it.

## Planning by effort
A `Race` may carry the runner's two hill figures in `hills`, each a whole number from 0 to 100. `up`
is how many thousandths longer a kilometre takes for each 1% of climb, and `down` is how many
thousandths shorter for each 1% of descent.

```stet
test "a runner with hill figures is planned an even effort" {
  hilly = Race {
    course: [0, 50, 0, -50].map(climb_m => Kilometre { length_m: 1000, climb_m }),
    target_ms: 1_230_000,
    cap: 260_000,
    hills: rebalancer.HillFigures { up: 40, down: 20 },
  }

  // The climb of 5% takes 1.2 times as long as the flat, and the descent 0.9 times.
  expect rebalancer.rebalance(hilly, []).times_ms == [300_000, 360_000, 300_000, 270_000]

  // The runner is 15 seconds behind that after one kilometre, and makes up most on the descent.
  plan = rebalancer.rebalance(hilly, [rebalancer.Split { km: 1, elapsed_ms: 315_000 }])
  expect plan.lost_ms == 15_000 and plan.times_ms == [357_500, 295_000, 262_500]
}
```

With any figures, even 0 and 0:
- **Effort** is 1 on the flat, and moves by the figure and the grade. Grades are cut to tenths of a
  percent. For effort, a climb counts as 30% at most, and a descent as 9% at most.
- **A climb's limit** is its time at the cap multiplied by its effort, rounded up once: 312,000 in
  the example. On the flat and downhill, the limit is the cap. No kilometre is planned faster than
  its limit, and the shortfall goes by the limits.
- **The first plan** is the one that's given before any split. It shares the target by length times
  effort. A kilometre that would beat its limit is held there, and the others share the rest. If the
  target is out of reach, all are at their limits.
- **Lost time** is the elapsed time minus the first plan's times for the kilometres that are done.
  If the first plan misses the target, a runner can be ahead of it and still have a shortfall.
- **A later plan** starts from the first plan's remaining times. The difference between their total
  and the time that's left is shared as "How time is shared" says. What a limit keeps one kilometre
  from making up goes to the others, even if a climb then makes up more than a descent.

## Whole seconds for a watch
`whole_seconds` takes a race and a plan for it, fetched or not, and returns a `WatchPlan`. That has
`times_s`, with a time for each remaining kilometre, and `finish_ms`, which is the elapsed time plus
those seconds. A finished race has no times, and its real finish.

```stet
test "a watch gets the plan in whole seconds" {
  plan = rebalancer.rebalance(race, [rebalancer.Split { km: 1, elapsed_ms: 331_000 }])
  expect plan.times_ms == [291_733, 289_667, 287_600]

  // Rounding each to the nearest second would finish a second late.
  watch = rebalancer.whole_seconds(race, plan)
  expect watch.times_s == [292, 290, 287] and watch.finish_ms == 1_200_000
}
```

- Each time is the plan's, rounded down or up. One that's already whole stays as it is.
- Together they aim at the plan's remaining total with its odd milliseconds dropped, since a race
  rounds a finish up.
- A time that would beat the cap or a climb's limit if it were rounded down is always rounded up.
- Any seconds that the total still needs go to the times with the most odd milliseconds. Of equal
  ones, they go to those with more climb, and then to the earlier.

If the limits round up too many times, the total passes its aim. The watch's finish can then be
later than the plan's, and miss a target that the plan meets. So only say that a runner is on target
if the watch's finish meets it. If it doesn't, report whichever of these two parts isn't zero.
Together they're exactly how late the watch is.
- `plan.shortfall_ms` is the time that can't be recovered.
- `watch.finish_ms - plan.finish_ms` is what whole seconds add. Don't call it lost, since a runner
  who asks again after each kilometre may still get it back.

Pass the race that the plan was made for. It panics if the plan has the wrong number of kilometres
for that race, or beats its limits. That check goes through the plan once, so your call can draw a
`slow-guard` warning. It costs less than the rounding does, so put this comment above the call:

    // allow(slow-guard): rounding goes through the whole plan anyway

## Limits
- Without hill figures, a runner who is on plan is given the same pace uphill and down.
- After the last kilometre, the plan is empty and its finish is the real one. An early finish has no
  shortfall.
- The service's API and the sizes of the shares are the ones above, and can't be set.
- The target is on the service's clock. A split for km 0 is when the runner crossed the start line,
  so a late one counts as lost.
- Splits come in any order, so two times for the furthest kilometre are a contradiction, and not a
  correction. There's no plan until the next kilometre is recorded, and none if it was the finish.
- One early split that's wrongly late, such as km 5 with a zero too many, contradicts every later
  split until the runner's time passes it, so the next split doesn't clear it: a clock that was
  reset looks the same. If you know which split is wrong, leave it out of what `fetch_splits`
  returns, and give the rest to `rebalance`.
- Each reply stands alone: an empty list, even beside an `error` field, looks just like a runner who
  hasn't started, and a reply with a `next` page is planned from its first. Neither is a failure, so
  keep your last plan if `km_done` goes down.
- One row that isn't a whole split, such as a halfway mat at km 21.0975, a finish at km 42.195 or a
  null time, fails the whole fetch as malformed, and so does a null list. A split's number counts
  the course's kilometres, so a marathon's finish is km 43.
- A split is believed however fast it is.
- A run's id may have a slash, which is sent as `%2F`. See the warning under "The coaching service".

## The demo
demo/main.stet replans a hilly marathon from halfway, with hill figures of 30 up and 15 down. It
prints whole seconds, and the finish that they lead to. That's `on target`, or else it's late by one
or both of the two parts that "Whole seconds for a watch" gives. Run it from the package's folder:

```sh
python3 -m http.server 8000 --bind 127.0.0.1 -d demo/service &
stet build demo/main.stet -o tmp/demo
COACH_URL=http://127.0.0.1:8000 tmp/demo ann
kill $!
```

It prints this, with the rows for km 24 to 41 left out here:

```text
After km 21: 2:52.453 behind
km  length  climb  time
22  1000 m   -6 m  4:44
23  1000 m    0 m  4:47
…
42  1000 m    0 m  4:47
43   195 m    0 m  0:56
Finish in 3:29:59.910: on target
```

## What's proved
A kilometre's limit is the cap, or on a climb with hill figures, the one that "Planning by effort"
gives. These are proved of every plan that `rebalance` or `fetch_plan` returns:
- It starts from the furthest split, and its `lost_ms` is as the table under "Using it" says.
- Unless the race is over, it meets the target exactly, or is the fastest that the limits allow if
  that's later. The shortfall is exact, and no kilometre is faster than its limit.
- Of two kilometres of equal length, the one with more climb is never the faster. If their climbs
  are equal too, the earlier has the same time or a millisecond more.
- Apart from rounding to milliseconds, each kilometre gets the share that "How time is shared" or
  "Planning by effort" gives it, or is held at its limit. Once a second is lost for each kilometre
  that's left, full kilometres are slower uphill than on the flat, and on the flat than downhill,
  unless both are at the cap.
- With hill figures, it never makes one kilometre faster than in the first plan and another slower,
  and a runner who is exactly on the first plan is given the rest of it.

Given such a plan and its race, `whole_seconds` is proved to round as "Whole seconds for a watch"
says, except for the ties that are named below. Its watch never beats a limit, never meets the
target if the plan has a shortfall, and when it's late, is late by exactly those two parts. Of two
kilometres of equal length, it never gives fewer seconds to the one with more climb, or to the
earlier if their climbs are equal.

Used that way, `rebalance` and `whole_seconds` always end, don't panic unless memory runs out, and
fail only as the table of failures says. A `SplitError` names splits that really have that fault.
`fetch_splits` returns all the splits that your client decoded, and `fetch_plan` returns what
`rebalance` makes of them, or fails exactly when one of the two does. This assumes that your
`grants.Site` doesn't call back into the package.

## What's only tested
- A fetch sends one GET, for the right run, follows your client's retries and timeout, reads the
  reply's JSON, and passes a failure on unchanged.
- The shares are close to those of a plain model with no rounding, and a runner who follows a
  marathon's new plan to the millisecond isn't given a different one.
- Without hill figures, a checksum pins which of two unequal kilometres gets an odd millisecond.
- A watch breaks a tie in odd milliseconds as described, when the two times' lengths or whole
  seconds differ.
- The wording of errors, the fake, the demo and this page's examples are only tested too.

The ranges of `Course`, `Length`, `Climb`, `Millis`, `Pace` and `HillFigure` are checked at run
time, where your code makes such a value.

## Working on the package
A module's code is in NAME.stet. Where it has them, the rules that its claims name are in
rules/NAME.stet, its lemmas in proofs/NAME.stet, and its own tests in NAME.tests.

| Module | Its job |
|-|-|
| rebalancer | It's what importers call. |
| course | It has the units, and one kilometre's effort and limit. |
| splits | It finds the furthest split. |
| even_pace, first_plan | They plan without and with hill figures. Each has `of`, `due_ms` and `replan`. |
| sharing | It shares lost or spare time by grade, for both planners. |
| legs, top_up | They fit times to a budget, and hand out what rounding leaves over. |
| watch | It rounds a plan to whole seconds. |
| proved | It says what must never happen to a runner. Its lemmas are in proofs/proved/. |

The tests in tests/ see only what an importer does. To check a change, run `stet prove --thorough`
and `stet test --thorough --scripts`. If you add a file with claims, run slow/must_be_proved.sh too.
