# Notes

## Rules that must always hold
1. Every minute of a driver's timeline is exactly one of driving, other work, break or rest.
2. Loading and unloading never count as rest.
3. A driver rests only at a place that permits it, or in a ferry's cabin.
4. No driver breaks an hours limit, even to be on time.
5. A late arrival is reported, to the minute.
6. The truck really makes the tour: each leg takes its full time, each ferry is one in the
   timetable, and all of the driving is on somebody's timeline.
7. Relief is only added to keep the truck from running late, or where there's no legal way without.
   The owner accepts the search's few misses, which README.md counts.
8. Every minute cut from a weekly rest is paid back in time, or reported as owing. A debt is only
   left owing if its driver could still pay it in time without missing a weekly rest.
9. No driver gets more reductions or reduced weekly rests than allowed, even to be on time.
10. With a group of reductions on, a tour never fares worse than with both off, by README.md's order.
11. Debts that can wait never cost lateness or relief. They can wait if the plan for the tour without
    them would be legal with them.

## Reduced rests
- A group that's on is refused, with no show named, unless 1 ≤ reduced daily rest < daily rest and
  longer shift ≥ shift, or daily rest ≤ least length < weekly rest and weeks ≥ 1. The limits are
  checked before the tour. A group that's off may have any other numbers.
- Each rest counts only as it's marked. One of full weekly length is marked weekly, or may be a daily
  one of either kind if it pays more debts that way.
- A shift uses one reduction if it's longer than the basic limits allow, if the rest after it is
  shorter, or both. Two drivers' longer shift and shorter rest are basic limits, and use none.
- The rest after such a shift is marked reduced daily, unless it's a weekly rest of either kind. The
  shift counts even then, or if the timeline ends. Either kind of weekly rest restarts the count.
- A wait that's long enough for a reduced daily rest may be left as a break, which uses none.
- A reduced weekly rest restarts the time between weekly rests. Only a full one ends a row of them.
- The minutes cut from it are a debt, which is due as the last of the weeks for payback ends. Those
  are counted from the end of the calendar week in which the rest starts. A deadline that's too far
  off for a 64-bit number is given as the largest one.
- A later rest first takes a full weekly rest if it's marked so, and otherwise a full daily rest.
  What remains pays debts, oldest first, each whole and finished by its deadline, stopping at the
  first that doesn't fit. A reduced weekly rest pays nothing.
- Any driver's timeline may end in debt only if resting from then would pay it all in time. That can
  be by a daily rest that ends no later than the weekly rest must start, by a full weekly rest, or by
  such a daily rest with a full weekly rest straight after it. A driver who stays on may pay in any
  legal way, such as by a daily rest after a reduced weekly one.
- A tour that has no legal way on with reductions gets its plan without them.
- A tour that's refused both with and without reductions is refused at the later of those two shows.
- Each driver has separate counts and debts, so two drivers may mark the same wait differently. Plans
  are compared by the totals of all of their drivers.

## Brought debts
These hold whether the groups of reductions are on or off.
- A tour lists the debts that its regular driver brings, oldest first, each of 1 to 1,000,000,000
  minutes. A deadline is any 64-bit number. If it's earlier than the one before it, the call is
  refused, with no show named.
- A debt that's due too soon gets a takeover. If the driver couldn't leave with it even after the
  first unloading, the call is refused, with no show named. No weekly rest falls due for a driver who
  hasn't worked.
- Each is listed exactly once, as it was given, ahead of the regular driver's other debts, and with no
  rest as its cause. That's so even if the driver has no work. Relief drivers inherit none.
- Rests pay them by the rule above. So an unpaid one holds up this tour's own debts, even those that
  are due sooner. The time before the driver's first work pays nothing.
- When plans are compared, unpaid ones count as minutes left owing, and none count as minutes cut. So
  a plan may use a daily reduction just to pay one.
- A tour with no shows has no time at which a debt could be late, so it lists them all as still owed.

## Other rules
- No other allowance is used: longer driving days, split breaks and rests, or a rest that boarding a
  ferry interrupts.
- A rest that's shorter than a full daily one has to follow a shift. So a short night in a cabin,
  straight after a rest at the port and with no time for boarding, is a break.
- No show is made late on purpose. A tour with no other legal way is refused, at the later show. That can
  happen just because its halls allow no rest.
- Each driver joins from a full weekly rest, with no reductions used, no reduced weekly rests in a row,
  and no driving in that week or the one before. Only the regular driver can bring debts. Getting to
  the truck and home again isn't planned.
- Where a second driver isn't enough, a relief driver takes the truck over, and the driver before
  doesn't come back.
- A plan is for one truck. Trucks whose times differ get a call each.
- Loading starts at the load-out, or as soon as unloading ends if that's later. It's never put off
  for a driver's rest: if the driver can't legally do it, a relief driver takes over.
- Every driver who is with the truck works through all of its loading, unloading, boarding and
  landing. Boarding ends as the ferry departs, and landing starts as it arrives.
- Riding beside the other driver is a break, and never a rest. So is any wait or crossing that's too
  short for a rest, or where rest isn't allowed. Breaks in a row add up to a full break.
- A wait and a crossing don't add up to one rest. Each has to be long enough by itself.
- The truck only stops, and drivers only change seats, between legs. So a road that's longer than
  the most driving between breaks can't be planned, and has to be split at a stopping place.
- A truck has at most two drivers. Relief joins and leaves only at halls, and there's no second
  driver between two shows that have no route between them.
- A takeover replaces the whole crew. A second driver neither takes the truck over nor stays on.
- A timeline runs from the crew's first work with that driver to its last. Where there's no loading or
  unloading, it may begin or end with a break, riding beside the other driver. The rest that follows
  isn't in it.
- The truck is already at the first hall when its crew arrives. For a depot, give a show with no
  unloading.
- A second driver may be added to a drive that one could make on time, if that makes room for the
  rest or saves the hours that keep a later show from needing more relief.
- Times run from 0 to 1,000,000,000 minutes. Each basic limit is at least a minute, and the driving
  between breaks is at most a week. A group's first number can't be negative.
