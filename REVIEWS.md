# Reviews

## 2027-01-07, after "Whole seconds for a watch" (f9ee9d5)
I found no bug. Four cases that README.md or NOTES.md allow could still hurt a runner, and are
listed below for the owner.

### What I tried
- 60,000 drawn races against a separate model in exact fractions, with and without hill figures.
  They had many ties, stretches of 1 m, the steepest grades, targets at the limits and times near
  the largest Int. Totals, shortfalls, lost time and whole seconds all matched, and shares were
  within the rounding that NOTES.md allows.
- Following a plan, and a watch, to the finish of 300 marathons each. Splits exactly on the first
  plan. Moving one split later in small steps, which never made a planned kilometre slower.
- A course of a million kilometres, which is planned and rounded in under a second.
- The built demo against a local service: odd, doubled, cut-off and huge replies, redirects and
  errors, a reply that trickles in, and odd run ids. A bad reply always gave a failure.
- README.md's first program, built as an importer and run against that service.

### For the owner to decide
1. **A watch can miss a target that its plan meets, by most of a second for each kilometre.** This
   is the open question in NOTES.md. Take a flat marathon with a target of 11,820,000 (3:17:00), a
   cap of 280,100, no hill figures and no splits. The plan has 4:40.128 for each kilometre, and no
   shortfall. The watch gets 4:41 for each, and finishes 37 seconds late. Only its `finish_ms` shows
   that. Should the cap win here, or the target?
2. **The demo can say that time "can't be recovered" when it can.** After km 21 at 6,540,000, it
   prints `Finish in 3:30:02.000: 0:02.000 can't be recovered`, though the plan has no shortfall. A
   runner who runs the watch's next time, and asks again after each kilometre, finishes in exactly
   3:30:00. After km 21 at 7,000,000, it prints 7:34.000, and the shortfall is 7:29.680. NOTES.md
   says that the demo goes by the watch's finish, but SPEC.md uses those words for the exact
   shortfall. Should the demo report what rounding costs separately?
3. **Rounding a plan with the wrong race can beat the cap, with no warning.** Take README.md's first
   race with a cap of 280,500. After km 1 at 400,000, its plan is 280,500 three times, and its watch
   gets 281, 281, 281. Pass that plan with the same race at a cap of 280,000, and the watch gets
   281, 280, 280. README.md says to pass the plan's own race, but only some wrong ones panic. Is
   that enough?
4. **There's no slowest pace.** After km 42 at 11,000,000, the demo plans 26:40 for the last 195 m,
   as NOTES.md allows. Should a runner who is far ahead be told to wait for their target?

The limits that the owner has already settled behave as README.md says: a split is believed however
fast it is, `ann/` gets Ann's splits from a file server, and two times for the finish leave no plan.
