# Notes

## Open questions
SPEC.md is a brief, so these were decided without the owner.

- **Which hours limits are there?** The caller gives the numbers, and their shape is that of the
  European rules. Allowances that have to be counted or paid back are never used: longer driving
  days, reduced rests, split breaks and rests, and a rest that boarding a ferry interrupts. So a plan
  may ask for relief where a manager who uses them wouldn't.
- **What have the drivers done before they join?** Each is taken to come from a weekly rest, with no
  driving in that week or the one before. Getting to the truck and home again isn't planned.
- **What if a second driver isn't enough,** as when a weekly rest falls due in a run of nightly
  shows? A relief driver takes the truck over, and the driver before doesn't come back, since the
  library doesn't know how long it would take to catch the truck up.
- **How many trucks?** The brief's inputs have no count, so a plan is for one truck. It holds for
  each truck of a convoy, and trucks whose times differ get a call each.

## Rules that must always hold
1. Every minute of a driver's timeline is exactly one of driving, other work, break or rest.
2. Loading and unloading never count as rest.
3. A driver rests only at a place that permits it, or in a ferry's cabin.
4. No driver breaks an hours limit, even to be on time.
5. A late arrival is reported, to the minute.
6. The truck really makes the tour: each leg takes its full time, each ferry is one in the
   timetable, and all of the driving is on somebody's timeline.
7. Relief is only added to keep the truck from running late, or where there's no legal way without.
