# Reviews
The owner has settled all seven questions in the two reviews below. README.md and NOTES.md say what
holds today.

## 2027-01-07, after "Whole seconds for a watch" (f9ee9d5)
I found no bug. Four cases that README.md or NOTES.md allow could still hurt a runner, and are
listed below for the owner.

### What I tried
- 60,000 drawn races against a separate model in exact fractions, with and without hill figures.
  They had many ties, stretches of 1 m, the steepest grades, targets at the limits and times near
  the largest Int. Totals, shortfalls, lost time and whole seconds all matched, and shares were
  within the rounding that NOTES.md allows.
- Following a plan, and a watch, to the finish of 300 marathons each. Splits exactly on the first
  plan. Moving one split later in small steps, which never made a planned kilometre slower.
- A course of a million kilometres, which is planned and rounded in under a second.
- The built demo against a local service: odd, doubled, cut-off and huge replies, redirects and
  errors, a reply that trickles in, and odd run ids. A bad reply always gave a failure.
- README.md's first program, built as an importer and run against that service.

### For the owner to decide
1. **A watch can miss a target that its plan meets, by most of a second for each kilometre.** This
   is the open question in NOTES.md. Take a flat marathon with a target of 11,820,000 (3:17:00), a
   cap of 280,100, no hill figures and no splits. The plan has 4:40.128 for each kilometre, and no
   shortfall. The watch gets 4:41 for each, and finishes 37 seconds late. Only its `finish_ms` shows
   that. Should the cap win here, or the target?
2. **The demo can say that time "can't be recovered" when it can.** After km 21 at 6,540,000, it
   prints `Finish in 3:30:02.000: 0:02.000 can't be recovered`, though the plan has no shortfall. A
   runner who runs the watch's next time, and asks again after each kilometre, finishes in exactly
   3:30:00. After km 21 at 7,000,000, it prints 7:34.000, and the shortfall is 7:29.680. NOTES.md
   says that the demo goes by the watch's finish, but SPEC.md uses those words for the exact
   shortfall. Should the demo report what rounding costs separately?
3. **Rounding a plan with the wrong race can beat the cap, with no warning.** Take README.md's first
   race with a cap of 280,500. After km 1 at 400,000, its plan is 280,500 three times, and its watch
   gets 281, 281, 281. Pass that plan with the same race at a cap of 280,000, and the watch gets
   281, 280, 280. README.md says to pass the plan's own race, but only some wrong ones panic. Is
   that enough?
4. **There's no slowest pace.** After km 42 at 11,000,000, the demo plans 26:40 for the last 195 m,
   as NOTES.md allows. Should a runner who is far ahead be told to wait for their target?

The limits that the owner has already settled behave as README.md says: a split is believed however
fast it is, `ann/` gets Ann's splits from a file server, and two times for the finish leave no plan.

## 2027-01-07, a second look at the same code (0338196)
I found no bug. Three more cases that README.md or NOTES.md allow could hurt a runner, and are
listed below for the owner.

### What I tried
- An importer against a local service: 300 runners fetched at once, 20 tasks sharing a grant of 5
  calls, a race followed in a loop, dropped connections, retries, longer and shorter timeouts, and
  an address with a prefix or a query. Each runner got their own plan, no reply was cached, no fetch
  sent an extra request, and a token that the service echoed stayed out of the errors.
- Replies that only resemble splits, such as a `splits` inside another field or in a string, and
  ones with nulls, fractions, a byte order mark, gzip or an unusual 2xx status.
- The fake from an importer's tests: ids that look alike, a retry through an outage, a contradiction
  and then the next split, and 50,000 runs.
- Changing one argument of 20,000 drawn races. A later target never made a kilometre faster, a
  faster cap never added shortfall, and more climb on the last kilometre never made it faster.
  Adding, doubling and shuffling earlier splits changed nothing. Reversing the remaining course
  moved a time by 1 ms at most, and cutting the last kilometre in two by 3 ms.
- 30,000 drawn races against the package as it was before whole seconds (c333c2c), and the 15,080
  with no hill figures against it before planning by effort (72e6f8c). Every plan was the same.
- Shipping it: README.md's program released with its limits, `stet prove deps` in an importer,
  `stet publish`, and slow/must_be_proved.sh. All passed. So did `Course.of` and the other checks of
  outside data, just past their ranges.

### For the owner to decide
1. **One row that isn't a whole split leaves no plan, however good the others are.** The demo fails
   with "must be a whole number" for km 21 at 6,300,000, km 21.0975 at 6,330,000 and km 22 at
   6,600,000, so a halfway mat would end the planning for that race. So does a finish that's sent as
   km 42.195. It has to be km 43, which README.md doesn't spell out. A missed mat that's sent as
   `"elapsed_ms": null` fails too, as does `{"splits": null}` for a runner who hasn't started. None
   of these is in README.md's API. Does the real service ever send them?
2. **One wrong early split can stop every later plan.** Give the demo km 5 at 15,000,000, which has
   a zero too many, and km 40 at 11,950,000. It fails with a contradiction, as rule 5 in NOTES.md
   says, and will until the runner's time passes 4:10:00. Unlike two times for one kilometre, the
   next split doesn't clear it. Should one split that far back outweigh the later ones?
3. **A reply that has lost its splits sends the runner back to the start, with no failure.** With
   README.md's first race, `{"error": "timing feed down", "splits": []}` and status 200 give four
   kilometres of 300,000 and no shortfall. So does an empty list just after a reply that reached
   km 2. A reply with a `next` page is planned from its first page, since other fields are skipped.
   Only `km_done` shows it. Should README.md tell callers to keep their plan if that goes down?
