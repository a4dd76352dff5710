# Notes

## Open questions
None.

## Rules that must always hold
My limit for a kilometre is my cap. If I've given hill figures, my limit on a climb is its time at
my cap multiplied by its effort, and my first plan is the one that I'm given before any split. My
watch has my plan in whole seconds. Rules 1 to 9 are about my plan, and 3 and 4 about my watch too.

1. If I can still make my target, the kilometres that I have left add up to it, to the millisecond.
2. If I can't, I'm given the fastest plan that my limits allow, and told exactly how late I'll be.
3. I'm never asked to beat my cap, or my limit on a climb.
4. Of two kilometres of equal length, I'm never asked to run the one with more climb faster.
5. My plan starts from the furthest split that I've run. If the splits can't be fetched, or they
   contradict that one, I get a failure and not a plan that's built on a guess.
6. I'm told how far I am behind, over the metres that I've really run: behind my first plan if I've
   given hill figures, and behind an even pace if I haven't.
7. I make up less of my lost time on a climb, and more on a descent, as far as my limits allow.
8. With hill figures, my first plan shares my target by length times effort, as far as my limits
   allow. If its finish is too large to represent, I get no plan at any point of the race.
9. With hill figures, if my furthest split is exactly on my first plan, I've lost no time, and I'm
   given the rest of that plan, to the millisecond.
10. Each time on my watch is less than a second from that kilometre's time in my plan.
11. The finish that my watch shows is the one that I get by running its times.
12. My watch's times add up to my plan's, with the total's odd milliseconds dropped, or come as near
    to that as rules 3 and 10 allow.
13. Of two kilometres with the same length and climb, my watch never gives the earlier less time.
14. The time that I'm told can't be recovered is exactly my plan's shortfall.
15. If my watch's finish is late, I'm never told that I'm on target, and the times that I'm told add
    up to exactly how late it is.

## Other rules
- A short kilometre's time at the cap is rounded up, so rounding never breaks the cap.
- Without hill figures, `lost_ms` is rounded up, so a runner who is behind by any fraction is told
  that they're behind. With them it's exact, since the first plan is in whole milliseconds.
- Other times are rounded down, and the fractions are shared out again, so a kilometre with a large
  share may get up to a millisecond from each of the others.
- Two kilometres with the same length and climb may differ by a millisecond, to make the total
  exact. The earlier one gets the extra millisecond. If it already has one from the first plan, the
  later one catches up before it gets another.
- A grade is cut toward the flat, so a descent of 1.25% counts as 1.2%.
- A kilometre that the first plan held at its limit still gets its share of any spare time.
- There's no slowest pace. A runner who is far ahead is given all of the spare time.
- A watch goes by the limits of the race that it's given, even if its plan was made for another.
- The fake service grants only a GET to `coaching`, and responds to any path but a run's splits with
  404. Starting a run that it already has keeps that run's splits.
- The fake refuses the ids and the credential headers that no real grant would send. It doesn't know
  an importer's own rules, so it doesn't limit the number of calls, or check other headers.
