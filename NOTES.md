# Notes

## Open questions
SPEC.md is a brief, so these were decided without the owner.

- **Is a little needless relief worth the speed?** The search isn't exhaustive, so rule 7 below isn't
  always met: 1 to 2% of drawn tours get more relief than the least (README.md has the counts).
  Carrying twice as many ways between halls about halves that and doubles the time, so it isn't
  done. A late run with dozens of legs may also be later than it has to be.
- **Is a short night in a cabin a rest, straight after a rest at the port?** It isn't: two drivers'
  shorter rest has to follow a shift, so with no time for boarding that crossing is a break. Very
  rarely the search then misses a way that avoids resting first, and a show is late or refused.
  Counting the wait and the crossing as one rest would end that, but loosens a limit.
- **May a show be made late on purpose,** if that's the only legal way, as when two halls in a row
  allow no rest and are days apart? It never is. Such a tour is refused, at the later show. The
  alternative is a plan that keeps a stage crew waiting for days, so that the drivers can rest.
- **Which hours limits are there?** The caller gives the numbers, and their shape is that of the
  European rules. Allowances that have to be counted or paid back are never used: longer driving
  days, reduced rests, split breaks and rests, and a rest that boarding a ferry interrupts. So a plan
  may ask for relief where a manager who uses them wouldn't.
- **What have the drivers done before they join?** Each is taken to come from a weekly rest, with no
  driving in that week or the one before. Getting to the truck and home again isn't planned.
- **What if a second driver isn't enough,** as when a weekly rest falls due in a run of nightly
  shows? A relief driver takes the truck over, and the driver before doesn't come back, since the
  library doesn't know how long it would take to catch the truck up.
- **How many trucks?** The brief's inputs have no count, so a plan is for one truck. It holds for
  each truck of a convoy, and trucks whose times differ get a call each.

## Rules that must always hold
1. Every minute of a driver's timeline is exactly one of driving, other work, break or rest.
2. Loading and unloading never count as rest.
3. A driver rests only at a place that permits it, or in a ferry's cabin.
4. No driver breaks an hours limit, even to be on time.
5. A late arrival is reported, to the minute.
6. The truck really makes the tour: each leg takes its full time, each ferry is one in the
   timetable, and all of the driving is on somebody's timeline.
7. Relief is only added to keep the truck from running late, or where there's no legal way without.

## Other rules
- Loading starts at the load-out, or as soon as unloading ends if that's later. It's never put off
  for a driver's rest: if the driver can't legally do it, a relief driver takes over.
- Every driver who is with the truck works through all of its loading, unloading, boarding and
  landing. Boarding ends as the ferry departs, and landing starts as it arrives.
- Riding beside the other driver is a break, and never a rest. So is any wait or crossing that's too
  short for a rest, or where rest isn't allowed. Breaks in a row add up to a full break.
- A wait and a crossing don't add up to one rest. Each has to be long enough by itself.
- The truck only stops, and drivers only change seats, between legs. So a road that's longer than
  the most driving between breaks can't be planned, and has to be split at a stopping place.
- A truck has at most two drivers. Relief joins and leaves only at halls, and there's no second
  driver between two shows that have no route between them.
- A takeover replaces the whole crew. A second driver neither takes the truck over nor stays on.
- A timeline runs from the driver's first work to the last. The rest that follows isn't in it.
- The truck is already at the first hall when its crew arrives. For a depot, give a show with no
  unloading.
- A second driver may be added to a drive that one could make on time, if that makes room for the
  rest or saves the hours that keep a later show from needing more relief.
- Times run from 0 to 1,000,000,000 minutes. Each limit is at least a minute, and the driving between
  breaks is at most a week.
