# Notes

## Rules that must always hold
These are in a runner's words. My limit for a kilometre is my cap. If I've given hill figures, my
limit on a climb is its time at my cap multiplied by its effort, and my first plan is the one that
I'm given before any split. My watch has my plan in whole seconds.

1. If I can still make my target, the kilometres that I have left add up to it, to the millisecond.
   If I can't, I'm given the fastest plan that my limits allow.
2. I'm told exactly how late I'll be. The time that I'm told can't be recovered is my plan's
   shortfall. If my watch's finish is late, I'm never told that I'm on target, and the times that
   I'm told add up to how late it is.
3. Neither my plan nor my watch ever asks me to beat my cap, or my limit on a climb.
4. Of two kilometres of equal length, neither my plan nor my watch ever gives less time to the one
   with more climb, or to the earlier if their climbs are equal.
5. My plan starts from the furthest split that I've run. If the splits can't be fetched, or they
   contradict that one, I get a failure and not a plan that's built on a guess.
6. I'm told how far I am behind, over the metres that I've really run: behind an even pace, or
   behind my first plan if I've given hill figures. If my furthest split is exactly on that first
   plan, I've lost no time, and I'm given the rest of it, to the millisecond.
7. My plan makes up less of my lost time on a climb, and more on a descent, as far as my limits
   allow.
8. With hill figures, my first plan shares my target by length times effort, as far as my limits
   allow. If its finish is too large to represent, I get no plan at any point of the race.
9. Each time on my watch is less than a second from that kilometre's time in my plan. Together they
   add up to my plan's total with its odd milliseconds dropped, or come as near to it as that and
   rule 3 allow. The finish that my watch shows is the one that I get by running them.

## Other rules
- A short kilometre's time at the cap is rounded up, so rounding never breaks the cap.
- A kilometre's share is rounded down, and the fractions are shared out again, so a kilometre with a
  large share may get up to a millisecond from each of the others.
- If the first plan gave an odd millisecond to the earlier of two equal kilometres, the later one
  catches up before the earlier gets another.
- A grade is cut toward the flat, so a descent of 1.25% counts as 1.2%.
- A kilometre that the first plan held at its limit still gets its share of any spare time.
- There's no slowest pace. A runner who is far ahead is given all of the spare time.
- A watch goes by the limits of the race that it's given, even if its plan was made for another.
- The fake service grants only a GET to `coaching`, and responds to any path but a run's splits with
  404. Starting a run that it already has keeps that run's splits.
- The fake refuses the ids and the credential headers that no real grant would send. It doesn't know
  an importer's own rules, so it doesn't limit the number of calls, or check other headers.
