# Notes

## Open questions
- **What is the plan that the runner has fallen behind?** The caller gives no plan of its own, so
  it's taken to be the target finish at an even pace, and elevation only decides who gets what share
  of the difference. A runner who is exactly on plan is therefore given the same pace uphill and
  down. A first plan that already allowed for hills could put descents at the cap, and climbs would
  then have to take the larger share, which the spec rules out.
- **What if the runner has finished early?** No kilometres are left to add up to the target minus
  the elapsed time. The plan is empty, with no shortfall, and its finish is the real one.
- **What does the coaching service look like?** The spec names no API, so README.md defines one.
- **How much smaller is a climb's share?** The spec gives no figure. The one in README.md is a guess
  that a coach should look at.
- **Is the target by the gun or by the chip?** A split for km 0 is taken as the time at which the
  runner crossed the start line, so it may be more than 0, and counts as lost: crossing at 1:30
  means making up 1:30. For a chip-time target, it would be taken off every split instead.
- **Can the service correct a split?** Two times for the furthest kilometre are a contradiction, so
  there's no plan until the next kilometre is recorded, and none at all if it was the finish. If the
  service appends its corrections, the later one should win instead.
- **Should an impossible split be refused?** It's believed, however fast it is. Km 1 at 5:00 and
  km 40 a millisecond later give a marathon plan that's over three hours ahead. The cap can't be the
  test, since a runner can beat it, so refusing one needs a limit that the spec doesn't give.
- **May a run's id have a slash?** It may, as in `berlin/2027`, and it's sent as `%2F`. But a service
  that decodes the path first, as the demo's file server does, gives Ann's splits for `ann/` or
  `/ann`. Refusing slashes would stop that, and would lock out any real id that has one.

## Rules that must always hold
1. If I can still make my target, the kilometres that I have left add up to it, to the millisecond.
2. If I can't, I'm given the fastest plan that my cap allows, and told exactly how late I'll be.
3. I'm never asked to run a kilometre faster than my cap.
4. Of two kilometres of equal length, I'm never asked to run the one with more climb faster.
5. My plan starts from the furthest split that I've run. If the splits can't be fetched, or they
   contradict that one, I get a failure and not a plan that's built on a guess.
6. I'm told how far I am behind an even pace, over the metres that I've really run.
7. I make up less of my lost time on a climb, and more on a descent, as far as my cap allows.

## Other rules
- A short kilometre's time at the cap is rounded up, so rounding never breaks the cap.
- `lost_ms` is rounded up, so a runner who is behind by any fraction is told that they're behind.
- Other times are rounded down, and the fractions are shared out again, so a kilometre with a large
  share may get up to a millisecond from each of the others.
- Two kilometres with the same length and climb may differ by a millisecond, to make the total
  exact. The earlier one gets the extra millisecond.
- There's no slowest pace. A runner who is far ahead is given all of the spare time.
- The fake service grants only a GET to `coaching`, and responds to any path but a run's splits with
  404. Starting a run that it already has keeps that run's splits.
- The fake refuses the ids and the credential headers that no real grant would send. It doesn't know
  an importer's own rules, so it doesn't limit the number of calls, or check other headers.
